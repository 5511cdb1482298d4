// Compares the package with two plain versions of the algorithm. They share no code with it, so
// that one slip can't change both.
//
// First comes the rule by which they both put a split loop back together. Then comes each version,
// Model and Linked, with its tests.

import random
import sequitur { Entries, Summary }
import ./helpers { nested, repetitive_input, summarize }

type Item = symbol(Int) | phrase(Int)
type Entry { item: Item, count: Int = 1 }

// What the rule needs from a grammar. Phrase 0 is the top level.
trait Rejoinable {
  body(self, phrase: Int) -> List<Entry>
  uses(self, phrase: Int) -> Int
  size(self, phrase: Int) -> Int

  // The last two entries of the top level.
  last_pair(self) -> (Entry, Entry)?

  // Removes copies of the top level's last entry, and dissolves a phrase that's left with one use.
  remove_copies(edit self, count: Int)
  append(edit self, entry: Entry)
}

const most_entries = 32

// This is done before each symbol that differs from the last one.
fn rejoin<G: Rejoinable>(edit grammar: G) {
  var room = most_entries
  while grammar.last_pair() is some((whole, last)) and not is_new(grammar, last) {
    // A new phrase only gives up its second copy, and is then dissolved.
    is_going = is_new(grammar, whole)
    if is_going and whole.item is :phrase(id) and grammar.uses(id) > 2 { return }
    before = if is_going { Entry { item: whole.item } } else { whole }
    entries = joined(grammar, [before], last) else finished(grammar, before, last) else return
    if entries.size > room { return }
    room -= entries.size
    grammar.remove_copies(last.count)
    grammar.remove_copies(before.count)
    for entry in entries { grammar.append(entry) }
  }
}

// Whether an entry's phrase wouldn't be one without it.
fn is_new<G: Rejoinable>(grammar: G, entry: Entry) -> Bool {
  entry.item is :phrase(id) and grammar.uses(id) - entry.count < 2
}

// If some entries end with copies of the next one's item, takes them apart until those can join it.
fn joined<G: Rejoinable>(grammar: G, take entries: List<Entry>, last: Entry) -> List<Entry>? {
  var steps = 0
  while (try entries.last()).item != last.item { steps += try unfold(grammar, edit entries) }
  entries[entries.size - 1].count += last.count
  if steps <= most_entries { entries } else { none }
}

// If the last entry finishes another copy of a phrase that the one before repeats, joins that copy.
fn finished<G: Rejoinable>(grammar: G, before: Entry, last: Entry) -> List<Entry>? {
  (repeated, due) = try unfinished_copies(grammar, [Entry { item: before.item }], 0)
    .max_by(candidate => candidate.1)
  if due != size_of(grammar, last.item) * last.count { return none }

  // The two are compared from their ends, taking the longer apart wherever they differ.
  var entries: List<Entry> = [before, last], wanted: List<Entry> = [Entry { item: repeated }]
  var steps = 0
  while wanted.last() is some(next) {
    end = try entries.last()
    if end.item == next.item {
      remove_copy(edit entries)
      remove_copy(edit wanted)
    } else if size_of(grammar, end.item) >= size_of(grammar, next.item) {
      steps += try unfold(grammar, edit entries)
    } else {
      steps += try unfold(grammar, edit wanted)
    }
  }

  if steps <= most_entries { joined(grammar, entries, Entry { item: repeated }) } else { none }
}

// Each phrase that has a count anywhere in some entries, outermost first, with the symbols that
// another copy of it would still need, given that there are `later` ones after these entries.
// allow(may-not-terminate): no phrase is inside itself.
fn unfinished_copies<G: Rejoinable>(grammar: G, entries: [Entry], later: Int) -> List<(Item, Int)> {
  var found = List<(Item, Int)>()
  var after = later + entries.sum(entry => size_of(grammar, entry.item) * entry.count)
  for entry in entries {
    after -= size_of(grammar, entry.item) * entry.count
    :phrase(id) = entry.item else continue
    if grammar.size(id) <= after { continue }
    if entry.count > 1 { found.push((entry.item, grammar.size(id) - after)) }
    found.append(unfinished_copies(grammar, grammar.body(id), after))
  }

  found
}

fn size_of<G: Rejoinable>(grammar: G, item: Item) -> Int {
  if item is :phrase(id) { grammar.size(id) } else { 1 }
}

fn remove_copy(edit entries: List<Entry>) {
  entries[entries.size - 1].count -= 1
  entries.retain(entry => entry.count > 0)
}

// Writes out the last copy of the last entry, if it's a phrase, and returns its number of entries.
fn unfold<G: Rejoinable>(grammar: G, edit entries: List<Entry>) -> Int? {
  :phrase(id) = (try entries.last()).item else return none
  remove_copy(edit entries)
  body = grammar.body(id)
  entries.extend(body)
  body.size
}

// The plainest version, which searches its whole grammar for each rewrite.
//
// The first body is the top level. A phrase that's gone has an empty one.
type Model { bodies: List<List<Entry>> = [[]], latest: Char? = none }

fn Model.push(edit self, symbol: Char) {
  if replace(edit @latest, symbol) != symbol { rejoin(edit self) }
  @append(Entry { item: :symbol(Int(symbol)) })
}

Model is Rejoinable {
  fn body(self, phrase: Int) -> List<Entry> { @bodies[phrase] }
  fn uses(self, phrase: Int) -> Int { @all_uses()[phrase] }

  fn size(self, phrase: Int) -> Int {
    @bodies[phrase].sum(
      entry => entry.count * if entry.item is :phrase(id) { @size(id) } else { 1 }
    )
  }

  fn last_pair(self) -> (Entry, Entry)? {
    [before, last] = @bodies[0].last_items(2) else return none
    (before, last)
  }

  fn remove_copies(edit self, count: Int) {
    last = @bodies[0].pop() else panic("there's an entry")
    if last.count > count { @bodies[0].push(Entry { ..last, count: last.count - count }) }
    @restore_rules()
  }

  fn append(edit self, entry: Entry) {
    @bodies[0].push(entry)
    @restore_rules()
  }
}

fn Model.restore_rules(edit self) {
  while @dissolve_a_phrase() or @merge_neighbors() or @fold_a_pair() {}
}

fn Model.all_uses(self) -> List<Int> {
  var uses = List.filled(@bodies.size, 0)
  for body in @bodies {
    for entry in body {
      if entry.item is :phrase(id) { uses[id] += entry.count }
    }
  }

  uses
}

fn Model.dissolve_a_phrase(edit self) -> Bool {
  phrase = @all_uses().find(1) else return false
  @replace_all([Entry { item: :phrase(phrase) }], replace(edit @bodies[phrase], []), phrase)
  true
}

fn Model.merge_neighbors(edit self) -> Bool {
  for edit body in @bodies {
    for at in 1..body.size {
      if body[at - 1].item == body[at].item {
        second = body.remove(at)
        body[at - 1].count += second.count
        return true
      }
    }
  }

  false
}

fn Model.fold_a_pair(edit self) -> Bool {
  pair = @repeated_pair() else return false
  phrase = @bodies.find(pair) else @bodies.size
  if phrase == @bodies.size { @bodies.push(pair) }
  @replace_all(pair, [Entry { item: :phrase(phrase) }], phrase)
  true
}

fn Model.repeated_pair(self) -> List<Entry>? {
  var seen = Set<(Entry, Entry)>()
  for body in @bodies {
    for at in 1..body.size {
      if seen.has((body[at - 1], body[at])) { return copy body[at - 1..at + 1] }
      seen.add((body[at - 1], body[at]))
    }
  }

  none
}

fn Model.replace_all(edit self, before: [Entry], after: [Entry], except_in: Int) {
  for id in 0..@bodies.size {
    if id == except_in { continue }
    var rewritten = List<Entry>(), at = 0
    while at < @bodies[id].size {
      if @bodies[id][at..].first_items(before.size) == before {
        rewritten.extend(after)
        at += before.size
      } else {
        rewritten.push(@bodies[id][at])
        at += 1
      }
    }

    @bodies[id] = rewritten
  }
}

fn Model.nested(self, id: Int) -> Text {
  parts = @bodies[id].map(entry => {
    item = match entry.item {
      :symbol(symbol) => "{Char(u8(symbol))}"
      :phrase(inner) => "({@nested(inner)})"
    }

    if entry.count == 1 { item } else { "{item}{entry.count}" }
  })

  parts.join("")
}

test "it finds the same phrases as the plain version" (seed: u32) {
  set_time_limit(120s)
  input = repetitive_input(seed, 200)
  var model = Model {}
  for symbol in input { model.push(symbol) }
  summary = summarize(input)
  expect nested(summary.entries()) == model.nested(0)
}

// Only an entry has a count above 0. A head's item is its own phrase.
type Node { previous: Int, next: Int, item: Item, count: Int }

// `users` adds up the nodes that use it, so that a phrase with one use can find it.
type Phrase { head: Int, size: Int, uses: Int, users: Int = 0 }
type Pair = (Item, Int, Item, Int)

// The textbook form of the algorithm, which is quick enough for long input. Each phrase is a ring
// of doubly linked nodes, which starts and ends at its head. Every new pair is checked, and any
// rewrite may happen anywhere in the grammar.
//
// The first phrase is the top level. Each pair is known by its first node, and is either in `pairs`
// or in `unchecked`.
type Linked {
  nodes: List<Node> = [Node { previous: 0, next: 0, item: :phrase(0), count: 0 }],
  phrases: List<Phrase> = [Phrase { head: 0, size: 0, uses: 0 }],
  pairs: Map<Pair, Int> = Map(),
  unchecked: List<Int> = [],
  latest: Int? = none,
}

fn Linked.push(edit self, symbol: Int) {
  if replace(edit @latest, symbol) != symbol { rejoin(edit self) }
  @append(Entry { item: :symbol(symbol) })
}

Linked is Rejoinable {
  fn body(self, phrase: Int) -> List<Entry> {
    @entries(phrase).map(((item, count)) => Entry { item, count })
  }

  fn uses(self, phrase: Int) -> Int { @phrases[phrase].uses }
  fn size(self, phrase: Int) -> Int { @phrases[phrase].size }

  fn last_pair(self) -> (Entry, Entry)? {
    (item, count, last_item, last_count) = try @pair_at(@nodes[@nodes[0].previous].previous)
    (Entry { item, count }, Entry { item: last_item, count: last_count })
  }

  fn remove_copies(edit self, count: Int) {
    last = @nodes[0].previous
    Node { previous: before, item, count: had, .. } = @nodes[last]
    @forget_pair(before)
    @set_count(last, had - count)
    if had == count { @link(before, 0) } else { @unchecked.push(before) }
    if item is :phrase(id) and @phrases[id].uses == 1 { @dissolve(id) }
    @check_pairs()
  }

  fn append(edit self, entry: Entry) {
    @insert_between(@nodes[0].previous, 0, entry)
    @check_pairs()
  }
}

fn Linked.check_pairs(edit self) {
  while @unchecked.pop() is some(node) { @check_pair(node) }
}

fn Linked.set_count(edit self, entry: Int, count: Int) {
  had = replace(edit @nodes[entry].count, count)
  if @nodes[entry].item is :phrase(id) {
    @phrases[id].uses += count - had
    @phrases[id].users += entry * (count.sign() - had.sign())
  }
}

fn Linked.check_pair(edit self, first: Int) {
  pair = @pair_at(first) else return
  if pair.0 == pair.2 { return @merge(first) }
  twin = @pairs.get_or_insert(pair, first)
  if twin != first { @fold(first, twin) }
}

fn Linked.merge(edit self, first: Int) {
  Node { previous: before, next: second, .. } = @nodes[first]
  @forget_pair(before)
  @forget_pair(second)
  @set_count(first, @nodes[first].count + @nodes[second].count)
  @join(first, @nodes[second].next)
  @unchecked.push(before)
  @set_count(second, 0)
}

fn Linked.fold(edit self, first: Int, twin: Int) {
  phrase = @phrase_filled_by(twin) else { @extract_phrase(twin) }
  second = @nodes[first].next
  @replace_pair(first, phrase)
  for entry in [first, second] { @set_count(entry, 0) }
  for entry in [twin, @nodes[twin].next] {
    if @nodes[entry].item is :phrase(inner) and @phrases[inner].uses == 1 { @dissolve(inner) }
  }
}

fn Linked.phrase_filled_by(self, first: Int) -> Int? {
  before = @nodes[first].previous
  after = @nodes[@nodes[first].next].next
  if before == after and @nodes[before].item is :phrase(phrase) { phrase } else { none }
}

fn Linked.extract_phrase(edit self, first: Int) -> Int {
  second = @nodes[first].next
  phrase = @phrases.size
  head = @add_node(:phrase(phrase))
  @phrases.push(Phrase { head, size: @entry_size(first) + @entry_size(second), uses: 0 })
  @replace_pair(first, phrase)
  @link(head, first)
  @link(second, head)
  phrase
}

fn Linked.replace_pair(edit self, first: Int, phrase: Int) {
  Node { previous: before, next: second, .. } = @nodes[first]
  @forget_pair(before)
  @forget_pair(second)
  @insert_between(before, @nodes[second].next, Entry { item: :phrase(phrase) })
}

fn Linked.dissolve(edit self, phrase: Int) {
  only_use = @phrases[phrase].users
  before = @nodes[only_use].previous
  head = @phrases[phrase].head
  @forget_pair(before)
  @forget_pair(only_use)
  @join(@nodes[head].previous, @nodes[only_use].next)
  @join(before, @nodes[head].next)
  @set_count(only_use, 0)
}

fn Linked.insert_between(edit self, before: Int, after: Int, entry: Entry) {
  node = @add_node(entry.item)
  @set_count(node, entry.count)
  @join(node, after)
  @join(before, node)
}

fn Linked.join(edit self, first: Int, second: Int) {
  @link(first, second)
  if @pair_at(first) is not none { @unchecked.push(first) }
}

fn Linked.link(edit self, first: Int, second: Int) {
  @nodes[first].next = second
  @nodes[second].previous = first
}

fn Linked.add_node(edit self, item: Item) -> Int {
  @nodes.push(Node { previous: @nodes.size, next: @nodes.size, item, count: 0 })
  @nodes.size - 1
}

fn Linked.entry_size(self, entry: Int) -> Int {
  node = @nodes[entry]
  if node.item is :phrase(id) { @phrases[id].size * node.count } else { node.count }
}

fn Linked.pair_at(self, node: Int) -> Pair? {
  first = @nodes[node]
  second = @nodes[first.next]
  if first.count == 0 or second.count == 0 { return none }
  (first.item, first.count, second.item, second.count)
}

fn Linked.forget_pair(edit self, node: Int) {
  if @pair_at(node) is some(pair) and @pairs.get(pair) == node { _ = @pairs.swap_remove(pair) }
}

fn Linked.entries(self, phrase: Int) -> List<(Item, Int)> {
  var entries = List<(Item, Int)>(), node = @nodes[@nodes[@phrases[phrase].head].next]
  while node.count > 0 {
    entries.push((node.item, node.count))
    node = @nodes[node.next]
  }

  entries
}

// All that a caller can see of a phrase. Entries name a phrase by its position in the listing.
type Listed { entries: List<(Item, Int)>, size: Int, uses: Int, occurrences: Int }

// The top level, and then each phrase once all its uses have been listed.
fn Linked.listing(self, input_size: Int) -> List<Listed> {
  var order: List<Int> = [0], positions = List.filled(@phrases.size, 0), at = 0
  var uses = List.filled(@phrases.size, 0), occurrences = List.filled(@phrases.size, 0)
  occurrences[0] = 1
  while order.get(at) is some(outer) {
    positions[outer] = at
    at += 1
    for (item, count) in @entries(outer) {
      :phrase(inner) = item else continue
      uses[inner] += count
      occurrences[inner] += count * occurrences[outer]
      if uses[inner] == @phrases[inner].uses { order.push(inner) }
    }
  }

  order.map(id => Listed {
    entries: @entries(id).map(((item, count)) => {
      (if item is :phrase(inner) { Item.phrase(positions[inner]) } else { item }, count)
    }),
    size: if id == 0 { input_size } else { @phrases[id].size },
    uses: uses[id],
    occurrences: occurrences[id],
  })
}

fn listing(summary: Summary<Char>) -> List<Listed> {
  phrases = summary.phrases()
  var positions = Map<Int, Int>()
  for at, counted in phrases { positions[counted.phrase.id()] = at + 1 }

  entries = listed_entries(summary.entries(), positions)
  top = Listed { entries, size: summary.size(), uses: 0, occurrences: 1 }
  [top] + phrases.map(counted => Listed {
    entries: listed_entries(counted.phrase.entries(), positions),
    size: counted.phrase.size(),
    uses: counted.phrase.uses(),
    occurrences: counted.occurrences,
  })
}

fn listed_entries(entries: Entries<Char>, positions: Map<Int, Int>) -> List<(Item, Int)> {
  (copy entries).map(entry => match entry.item {
    :symbol(symbol) => (Item.symbol(Int(symbol)), entry.count)
    :phrase(phrase) => (Item.phrase(positions[phrase.id()]), entry.count)
  })
}

fn expect_same_answers(input: [Char]) {
  var linked = Linked {}
  for symbol in input { linked.push(Int(symbol)) }
  summary = summarize(input)
  expect listing(summary) == linked.listing(input.size)
  expect summary.expand().list() == input
}

test "it agrees with the linked version on repetitive input" (seed: u32) {
  set_time_limit(120s)
  expect_same_answers(repetitive_input(seed, 600))
}

test "it agrees with the linked version on random input" (seed: u32) {
  set_time_limit(120s)
  var rng = random.new(seed)
  letters = 2 + rng.below(6)
  expect_same_answers(List.filled_by(400, _ => Char(u8(rng.below(letters)))))
}

test "it agrees with the linked version on long input" {
  set_time_limit(120s)
  expect_same_answers(repetitive_input(u32(each(0..4)), 70_000))
}

test "it agrees with the linked version on a grammar that's large enough to look ahead in" {
  set_time_limit(120s)
  var rng = random.new(1)
  words = List.filled_by(90_000, _ => Char(256 + rng.below(1 + rng.below(1 + rng.below(9000)))))
  expect_same_answers(words + repetitive_input(1, 3000) + words[..3000])
}

const readme: [u8] = embed "../README.md"
const notes: [u8] = embed "../NOTES.md"
const brief: [u8] = embed "../SPEC.md"

test "it agrees with the linked version on English" {
  expect_same_answers(concat([readme, notes, brief]).utf8_lossy().char_list())
}
