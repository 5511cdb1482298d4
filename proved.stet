// The package's promises, as claims about the calls that a user would make. Each holds for any
// hash function.

import ./core/layout
import ./sequitur { Count, Entries, Entry, Position, Summary }

fn same(a: Int, b: Int) -> Bool { a == b }

// Feeds in two batches with a single symbol between them.
fn summarize(first: [Int], middle: Int, last: [Int], hash: fn(Int) -> u64) -> Summary<Int> {
  claim result.input() == first + [middle] + last, result.keeps_each_once(same, hash)

  var summary = Summary<Int>.new()
  summary.extend(first, same, hash)
  summary.push(middle, same, hash)
  summary.extend(last, same, hash)
  summary
}

// Expanding gives exactly the input, however it was divided between calls.
pub fn round_trip(first: [Int], middle: Int, last: [Int], hash: fn(Int) -> u64) -> List<Int> {
  claim result == first + [middle] + last

  summary = summarize(first, middle, last, hash)
  summary.expand().list()
}

// So does reading in pieces of any size, after skipping any number of symbols.
pub fn read_in_pieces(
  input: [Int],
  skipped: Count,
  limit: Count,
  hash: fn(Int) -> u64,
) -> List<Int> {
  spec rest = input[min(skipped, input.size)..]

  require limit > 0
  claim result == rest

  var summary = Summary<Int>.new(), output = List<Int>()
  summary.extend(input, same, hash)
  var expansion = summary.expand()
  expansion.skip(skipped)
  while expansion.symbols_left() > 0 {
    invariant output + expansion.remaining() == rest
    decreases expansion.remaining().size

    output.append(expansion.next_piece(limit))
  }

  output
}

// A run comes back as exactly that many copies, between what was fed before it and after it. This
// returns the size and the symbol at any position, since the input may be too long for a list.
pub fn read_around_run(
  first: [Int],
  symbol: Int,
  count: Count,
  last: [Int],
  position: Position,
  hash: fn(Int) -> u64,
) -> (Int, Int?) {
  spec end = first.size + count

  claim result.0 == end + last.size, (result.1 is none) == (position >= result.0)
  claim if position < first.size { result.1 == first[position] }
  claim if first.size <= position < end { result.1 == symbol }
  claim if end <= position < end + last.size { result.1 == last[position - end] }

  var summary = Summary<Int>.new()
  summary.extend(first, same, hash)
  summary.push_run(symbol, count, same, hash)
  summary.extend(last, same, hash)
  (summary.size(), summary.locator().expand_from(position).next())
}

spec fn appears(pattern: [Int], input: [Int], position: Int) -> Bool {
  pattern.size > 0
    and 0 <= position <= input.size - pattern.size
    and every at, symbol in pattern { input[position + at] == symbol }
}

// A search gives the positions that a scan would find, each once and in order, and counts them.
pub fn search(input: [Int], pattern: [Int], hash: fn(Int) -> u64) -> (Int, List<Int>) {
  spec positions = result.1

  claim result.0 == positions.size
  claim every at in 1..positions.size { positions[at - 1] < positions[at] }
  claim every position in positions { appears(pattern, input, position) }
  claim every position in 0..input.size {
    if appears(pattern, input, position) { positions.has(position) }
  }

  var summary = Summary<Int>.new()
  summary.extend(input, same, hash)
  prove every symbol in pattern { summary.can_look_up(symbol, same, hash) }
  places = summary.search(pattern, same, hash)
  prove places.all().filter(position => position >= 0) == places.all()
  (places.count(), places.positions().list())
}

// Consecutive copies of an item are one entry, anywhere in the grammar.
pub fn neighbors_differ(entries: Entries<Int>, _hash: fn(Int) -> u64) -> Bool {
  claim if entries.summary.keeps_each_once(same, _hash) { result }

  var rest = copy entries
  first = rest.next() else return true
  proof layout.pairs_differ(rest.summary.layout(), rest.range.phrase, rest.range.at, 0, 0)
  second = rest.next() else return true
  not have_same_item(first, second)
}

// No adjacent pair of entries, counts included, occurs at two places in the grammar.
pub fn pair_occurs_once(here: Entries<Int>, there: Entries<Int>, _hash: fn(Int) -> u64) -> Bool {
  claim if identical(here.summary, there.summary) and here.summary.keeps_each_once(same, _hash) {
    result
  }

  var a = copy here, b = copy there
  first = a.next() else return true
  other_first = b.next() else return true
  if a.range == b.range { return true }

  proof layout.pairs_differ(
    a.summary.layout(),
    a.range.phrase,
    a.range.at,
    b.range.phrase,
    b.range.at,
  )
  second = a.next() else return true
  other_second = b.next() else return true
  not (are_same(first, other_first) and are_same(second, other_second))
}

fn are_same(a: Entry<Int>, b: Entry<Int>) -> Bool { have_same_item(a, b) and a.count == b.count }

fn have_same_item(a: Entry<Int>, b: Entry<Int>) -> Bool {
  match a.item {
    :symbol(symbol) => b.item is :symbol(other) and symbol == other
    :phrase(phrase) => b.item is :phrase(other) and phrase.id() == other.id()
  }
}
