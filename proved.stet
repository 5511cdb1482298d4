// The package's promises, as claims about the calls that a user would make. Each holds for any
// hash function.

import ./sequitur { Summary }

fn same(a: Int, b: Int) -> Bool { a == b }

// Feeds in two batches with a single symbol between them.
fn summarize(first: [Int], middle: Int, last: [Int], hash: fn(Int) -> u64) -> Summary<Int> {
  claim result.input() == first + [middle] + last, result.keeps_each_once(same, hash)

  var summary = Summary<Int>.new()
  summary.extend(first, same, hash)
  summary.push(middle, same, hash)
  summary.extend(last, same, hash)
  summary
}

// Expanding gives exactly the input, however it was divided between calls.
pub fn round_trip(first: [Int], middle: Int, last: [Int], hash: fn(Int) -> u64) -> List<Int> {
  claim result == first + [middle] + last

  summary = summarize(first, middle, last, hash)
  summary.expand().list()
}

// So does reading in pieces of any size, after skipping any number of symbols.
pub fn read_in_pieces(input: [Int], skipped: Size, limit: Size, hash: fn(Int) -> u64) -> List<Int> {
  spec rest = input[min(skipped, input.size)..]

  require limit > 0
  claim result == rest

  var summary = Summary<Int>.new(), output = List<Int>()
  summary.extend(input, same, hash)
  var expansion = summary.expand()
  expansion.skip(skipped)
  while expansion.symbols_left() > 0 {
    invariant output + expansion.remaining() == rest
    decreases expansion.remaining().size

    output.append(expansion.next_piece(limit))
  }

  output
}
