// The textbook form of the algorithm, which is quick enough for long input.
//
// Each phrase is a ring of doubly linked nodes, which starts and ends at its head. Every new pair
// is checked, and any rewrite may happen anywhere in the grammar.

part of plain

// Only an entry has a count above 0. A head's item is its own phrase.
type Node { previous: Int, next: Int, item: Item, count: Int }

// `users` adds up the nodes that use it, so that a phrase with one use can find it.
type Phrase { head: Int, size: Int, uses: Int, users: Int = 0 }
type Pair = (Item, Int, Item, Int)

// The first phrase is the top level. Each pair is known by its first node, and is either in `pairs`
// or in `unchecked`.
type Linked {
  nodes: List<Node> = [Node { previous: 0, next: 0, item: :phrase(0), count: 0 }],
  phrases: List<Phrase> = [Phrase { head: 0, size: 0, uses: 0 }],
  pairs: Map<Pair, Int> = Map(),
  unchecked: List<Int> = [],
  latest: Int? = none,
}

fn Linked.push(edit self, symbol: Int) {
  if replace(edit @latest, symbol) != symbol { rejoin(edit self) }
  @append(Entry { item: :symbol(symbol) })
}

Linked is Rejoinable {
  fn body(self, phrase: Int) -> List<Entry> {
    @entries(phrase).map(((item, count)) => Entry { item, count })
  }

  fn uses(self, phrase: Int) -> Int { @phrases[phrase].uses }
  fn size(self, phrase: Int) -> Int { @phrases[phrase].size }

  fn last_pair(self) -> (Entry, Entry)? {
    (item, count, last_item, last_count) = try @pair_at(@nodes[@nodes[0].previous].previous)
    (Entry { item, count }, Entry { item: last_item, count: last_count })
  }

  fn remove_copies(edit self, count: Int) {
    last = @nodes[0].previous
    Node { previous: before, item, count: had, .. } = @nodes[last]
    @forget_pair(before)
    @set_count(last, had - count)
    if had == count { @link(before, 0) } else { @unchecked.push(before) }
    if item is :phrase(id) and @phrases[id].uses == 1 { @dissolve(id) }
    @check_pairs()
  }

  fn append(edit self, entry: Entry) {
    @insert_between(@nodes[0].previous, 0, entry)
    @check_pairs()
  }
}

fn Linked.check_pairs(edit self) {
  while @unchecked.pop() is some(node) { @check_pair(node) }
}

fn Linked.set_count(edit self, entry: Int, count: Int) {
  had = replace(edit @nodes[entry].count, count)
  if @nodes[entry].item is :phrase(id) {
    @phrases[id].uses += count - had
    @phrases[id].users += entry * (count.sign() - had.sign())
  }
}

fn Linked.check_pair(edit self, first: Int) {
  pair = @pair_at(first) else return
  if pair.0 == pair.2 { return @merge(first) }
  twin = @pairs.get_or_insert(pair, first)
  if twin != first { @fold(first, twin) }
}

fn Linked.merge(edit self, first: Int) {
  Node { previous: before, next: second, .. } = @nodes[first]
  @forget_pair(before)
  @forget_pair(second)
  @set_count(first, @nodes[first].count + @nodes[second].count)
  @join(first, @nodes[second].next)
  @unchecked.push(before)
  @set_count(second, 0)
}

fn Linked.fold(edit self, first: Int, twin: Int) {
  phrase = @phrase_filled_by(twin) else { @extract_phrase(twin) }
  second = @nodes[first].next
  @replace_pair(first, phrase)
  for entry in [first, second] { @set_count(entry, 0) }
  for entry in [twin, @nodes[twin].next] {
    if @nodes[entry].item is :phrase(inner) and @phrases[inner].uses == 1 { @dissolve(inner) }
  }
}

fn Linked.phrase_filled_by(self, first: Int) -> Int? {
  before = @nodes[first].previous
  after = @nodes[@nodes[first].next].next
  if before == after and @nodes[before].item is :phrase(phrase) { phrase } else { none }
}

fn Linked.extract_phrase(edit self, first: Int) -> Int {
  second = @nodes[first].next
  phrase = @phrases.size
  head = @add_node(:phrase(phrase))
  @phrases.push(Phrase { head, size: @entry_size(first) + @entry_size(second), uses: 0 })
  @replace_pair(first, phrase)
  @link(head, first)
  @link(second, head)
  phrase
}

fn Linked.replace_pair(edit self, first: Int, phrase: Int) {
  Node { previous: before, next: second, .. } = @nodes[first]
  @forget_pair(before)
  @forget_pair(second)
  @insert_between(before, @nodes[second].next, Entry { item: :phrase(phrase) })
}

fn Linked.dissolve(edit self, phrase: Int) {
  only_use = @phrases[phrase].users
  before = @nodes[only_use].previous
  head = @phrases[phrase].head
  @forget_pair(before)
  @forget_pair(only_use)
  @join(@nodes[head].previous, @nodes[only_use].next)
  @join(before, @nodes[head].next)
  @set_count(only_use, 0)
}

fn Linked.insert_between(edit self, before: Int, after: Int, entry: Entry) {
  node = @add_node(entry.item)
  @set_count(node, entry.count)
  @join(node, after)
  @join(before, node)
}

fn Linked.join(edit self, first: Int, second: Int) {
  @link(first, second)
  if @pair_at(first) is not none { @unchecked.push(first) }
}

fn Linked.link(edit self, first: Int, second: Int) {
  @nodes[first].next = second
  @nodes[second].previous = first
}

fn Linked.add_node(edit self, item: Item) -> Int {
  @nodes.push(Node { previous: @nodes.size, next: @nodes.size, item, count: 0 })
  @nodes.size - 1
}

fn Linked.entry_size(self, entry: Int) -> Int {
  node = @nodes[entry]
  if node.item is :phrase(id) { @phrases[id].size * node.count } else { node.count }
}

fn Linked.pair_at(self, node: Int) -> Pair? {
  first = @nodes[node]
  second = @nodes[first.next]
  if first.count == 0 or second.count == 0 { return none }
  (first.item, first.count, second.item, second.count)
}

fn Linked.forget_pair(edit self, node: Int) {
  if @pair_at(node) is some(pair) and @pairs.get(pair) == node { _ = @pairs.swap_remove(pair) }
}

fn Linked.entries(self, phrase: Int) -> List<(Item, Int)> {
  var entries = List<(Item, Int)>(), node = @nodes[@nodes[@phrases[phrase].head].next]
  while node.count > 0 {
    entries.push((node.item, node.count))
    node = @nodes[node.next]
  }

  entries
}
