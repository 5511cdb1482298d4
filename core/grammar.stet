// Sequitur with counts, on symbols that are known here only by their ids.
//
// Each phrase is a ring of doubly linked nodes, which starts and ends at its head, so any entry can
// be replaced in constant time. After each symbol, these rewrites are made until none applies:
// - Two neighbors with the same item merge into one entry.
// - A pair of entries that occurs twice is replaced by a phrase.
// - A phrase that's used once is replaced by its entries.
//
// Take twice the number of entries, less the number of phrases. A symbol adds 2 to that, each
// rewrite takes at least 1 away, and it's never negative. So n symbols need at most 2n rewrites.

import ./index { Index, scramble }

// A position in `Grammar.nodes`.
pub type NodeId = Int

// A position in `Grammar.phrases`. Once a phrase is gone, a new one may get its id.
pub type PhraseId = Int

// The top level is stored like a phrase, but no entry uses it.
pub const top: PhraseId = 0

pub type Item = symbol(Int) | phrase(PhraseId)

// An Item in half the space. A symbol is its own id, and a phrase is negative.
type Code = Int

fn phrase_code(phrase: PhraseId) -> Code { -1 - phrase }

fn decode(code: Code) -> Item {
  if code >= 0 { :symbol(code) } else { :phrase(-1 - code) }
}

// Only an entry has a count above 0, so heads and spare nodes have 0. A head's code is that of its
// own phrase.
type Node { previous: NodeId, next: NodeId, code: Code, count: Int }

// `size` is the number of symbols that it expands to, and `uses` adds up the counts of its entries
// in other phrases and at the top level.
type Phrase { head: NodeId, size: Int, uses: Int }

// A pair of adjacent entries is known by its first node. Every pair is either in `pairs`, which
// never holds two that are alike, or in `unchecked`, which is empty between calls. So a pair has to
// be forgotten before either of its entries changes, and then checked again.
pub type Grammar {
  nodes: List<Node> = [],
  phrases: List<Phrase> = [],
  spare_nodes: List<NodeId> = [],
  spare_phrases: List<PhraseId> = [],
  pairs: Index = Index.new(),
  unchecked: List<NodeId> = [],
  seed: u64 = 0,
}

pub fn Grammar.new() -> Grammar {
  var grammar = Grammar {}
  _ = grammar.add_phrase(0)
  grammar
}

// Changes which pairs collide in the index, and has no effect on the grammar.
pub fn Grammar.set_seed(edit self, seed: u64) {
  require @pairs.size == 0

  @seed = seed
}

// Adds a symbol to the end of the input.
pub fn Grammar.append(edit self, symbol: Size) {
  @add_last_entry(symbol)
  while @unchecked.pop() is some(node) { @check_pair(node) }
}

pub fn Grammar.first_entry(self, phrase: PhraseId) -> NodeId? {
  @entry_after(@phrases[phrase].head)
}

pub fn Grammar.entry_after(self, node: NodeId) -> NodeId? {
  next = @nodes[node].next
  if @is_entry(next) { next } else { none }
}

pub fn Grammar.item_at(self, entry: NodeId) -> Item { decode(@nodes[entry].code) }

pub fn Grammar.count_at(self, entry: NodeId) -> Int { @nodes[entry].count }

// The number of symbols that one copy of an item expands to.
pub fn Grammar.size_of(self, item: Item) -> Int {
  match item {
    :symbol(_) => 1
    :phrase(phrase) => @phrases[phrase].size
  }
}

pub fn Grammar.uses_of(self, phrase: PhraseId) -> Int { @phrases[phrase].uses }

fn Grammar.add_last_entry(edit self, symbol: Size) {
  head = @phrases[top].head
  @phrases[top].size += 1
  @insert_between(@nodes[head].previous, head, symbol)
}

// Puts a pair in the index, or makes the rewrite that it calls for. Since the node was queued, it
// may have been released, reused or checked, all of which are harmless.
fn Grammar.check_pair(edit self, first: NodeId) {
  if not @starts_pair(first) { return }
  pair = pair_at(@nodes, first)
  if pair.first_code == pair.second_code { return @merge(first) }

  hash = pair_hash(pair, @seed)
  twin = @pairs.find_or_add(hash, first, other => pair_at(@nodes, other) == pair) else return
  if twin != first { @fold(first, twin) }
}

// Makes one entry of two neighbors that have the same item.
fn Grammar.merge(edit self, first: NodeId) {
  before = @nodes[first].previous
  second = @nodes[first].next
  @forget_pair(before)
  @forget_pair(second)
  @nodes[first].count += @nodes[second].count
  @join(first, @nodes[second].next)
  @unchecked.push(before)
  @release_node(second)
}

// Makes two pairs that are alike share a phrase. Only the twin is in the index. They can't overlap,
// since the two items of a pair differ.
fn Grammar.fold(edit self, first: NodeId, twin: NodeId) {
  phrase = @phrase_filled_by(twin) else { @extract_phrase(twin) }
  second = @nodes[first].next
  @replace_pair(first, phrase)
  for entry in [first, second] {
    if @item_at(entry) is :phrase(inner) { @phrases[inner].uses -= @nodes[entry].count }
    @release_node(entry)
  }

  // Only the pair's own items have lost uses, and each is still used by the twin.
  for entry in [twin, @nodes[twin].next] {
    if @item_at(entry) is :phrase(inner) and @phrases[inner].uses == 1 { @dissolve(inner, entry) }
  }
}

// The phrase that has just this pair, if there is one. A pair that has a twin can't fill the top
// level, as there would be no room in the input for the twin.
fn Grammar.phrase_filled_by(self, first: NodeId) -> PhraseId? {
  before = @nodes[first].previous
  after = @nodes[@nodes[first].next].next
  if before == after and @item_at(before) is :phrase(phrase) { phrase } else { none }
}

// Moves a pair into a new phrase, which takes its place. The pair stays in the index.
fn Grammar.extract_phrase(edit self, first: NodeId) -> PhraseId {
  second = @nodes[first].next
  phrase = @add_phrase(@entry_size(first) + @entry_size(second))
  @replace_pair(first, phrase)
  @link(@phrases[phrase].head, first)
  @link(second, @phrases[phrase].head)
  phrase
}

// Puts one use of a phrase where a pair was. The pair's nodes are left to the caller.
fn Grammar.replace_pair(edit self, first: NodeId, phrase: PhraseId) {
  before = @nodes[first].previous
  second = @nodes[first].next
  @forget_pair(before)
  @forget_pair(second)
  @insert_between(before, @nodes[second].next, phrase_code(phrase))
  @phrases[phrase].uses += 1
}

// Puts a phrase's entries in place of its only use.
fn Grammar.dissolve(edit self, phrase: PhraseId, only_use: NodeId) {
  before = @nodes[only_use].previous
  head = @phrases[phrase].head
  @forget_pair(before)
  @forget_pair(only_use)
  @join(@nodes[head].previous, @nodes[only_use].next)
  @join(before, @nodes[head].next)
  @release_node(only_use)
  @release_node(head)
  @phrases[phrase].uses = 0
  @spare_phrases.push(phrase)
}

fn Grammar.insert_between(edit self, before: NodeId, after: NodeId, code: Code) {
  entry = @add_node(code, 1)
  @join(entry, after)
  @join(before, entry)
}

// Links two nodes, and queues the pair that they may make.
fn Grammar.join(edit self, first: NodeId, second: NodeId) {
  @link(first, second)
  if @starts_pair(first) { @unchecked.push(first) }
}

fn Grammar.link(edit self, first: NodeId, second: NodeId) {
  @nodes[first].next = second
  @nodes[second].previous = first
}

// Returns a phrase that has no entries or uses yet.
fn Grammar.add_phrase(edit self, size: Int) -> PhraseId {
  id = @spare_phrases.pop() else @phrases.size
  head = @add_node(phrase_code(id), 0)
  phrase = Phrase { head, size, uses: 0 }
  if id < @phrases.size { @phrases[id] = phrase } else { @phrases.push(phrase) }
  id
}

// Returns a node that's linked to itself.
fn Grammar.add_node(edit self, code: Code, count: Int) -> NodeId {
  id = @spare_nodes.pop() else @nodes.size
  node = Node { previous: id, next: id, code, count }
  if id < @nodes.size { @nodes[id] = node } else { @nodes.push(node) }
  id
}

fn Grammar.release_node(edit self, node: NodeId) {
  @nodes[node].count = 0
  @spare_nodes.push(node)
}

fn Grammar.is_entry(self, node: NodeId) -> Bool { @nodes[node].count > 0 }

fn Grammar.entry_size(self, entry: NodeId) -> Int { @size_of(@item_at(entry)) * @count_at(entry) }

type Pair { first_code: Code, first_count: Int, second_code: Code, second_count: Int }

fn Grammar.starts_pair(self, node: NodeId) -> Bool {
  @is_entry(node) and @is_entry(@nodes[node].next)
}

fn pair_at(nodes: [Node], node: NodeId) -> Pair {
  first = nodes[node]
  second = nodes[first.next]
  Pair {
    first_code: first.code,
    first_count: first.count,
    second_code: second.code,
    second_count: second.count,
  }
}

// Takes the pair that starts at a node out of the index, if it's there.
fn Grammar.forget_pair(edit self, node: NodeId) {
  if @starts_pair(node) { @pairs.remove(pair_hash(pair_at(@nodes, node), @seed), node) }
}

fn pair_hash(pair: Pair, seed: u64) -> u64 {
  first = entry_hash(pair.first_code, pair.first_count)
  scramble(first ^ seed) +% entry_hash(pair.second_code, pair.second_count)
}

fn entry_hash(code: Code, count: Int) -> u64 {
  u64.wrap(code) +% u64.wrap(count) *% 0x9e37_79b9_7f4a_7c15
}
