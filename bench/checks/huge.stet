// Feeds in a stream that's too long to keep, and checks what the summary gives back. The arguments
// are a shape's name and the number of symbols, in millions.

import sequitur { Entries, Summary }
import ../common/keys { hash, same }

// A run and a loop have noise at each end, so there are phrases on both sides of a widening.
type Shape = run | loop_of_eight | noise

const block_size = 1000
const noisy_size = 4 * block_size

type Stream { shape: Shape, size: Int }

fn Stream.symbol(self, at: Int) -> u64 {
  if @shape is :noise { return scrambled(at) >> 48 }
  if at < noisy_size or at >= @size - noisy_size { return scrambled(at) >> 62 }
  if @shape is :run { 7 } else { u64(at & 7) }
}

fn scrambled(at: Int) -> u64 {
  mixed = u64(at) *% 0x9e37_79b9_7f4a_7c15
  (mixed ^ (mixed >> 32)) *% 0xbf58_476d_1ce4_e5b9
}

fn Stream.block(self, start: Int) -> List<u64> {
  List.filled_by(min(block_size, @size - start), at => @symbol(start + at))
}

fn expands_to_input(summary: Summary<u64>, stream: Stream) -> Bool {
  var expansion = summary.expand()
  for start in 0..stream.size by block_size {
    if expansion.next_piece(block_size) != stream.block(start) { return false }
  }

  expansion.next() is none
}

fn skips_to_input(summary: Summary<u64>, stream: Stream) -> Bool {
  [stream.size / 2, stream.size - noisy_size - 500, stream.size - block_size].all(start => {
    var expansion = summary.expand()
    expansion.skip(start)
    stream.block(start).all(symbol => expansion.next() == symbol)
  })
}

// Every symbol of the input is an entry's item, in some occurrence of some phrase.
fn counts_add_up(summary: Summary<u64>, stream: Stream) -> Bool {
  in_phrases = summary.phrases()
    .sum(counted => { counted.occurrences * own_symbols(counted.phrase.entries()) })

  summary.size() == stream.size and own_symbols(summary.entries()) + in_phrases == stream.size
}

fn own_symbols(take entries: Entries<u64>) -> Int {
  var total = 0
  for entry in take entries {
    if entry.item is :symbol(_) { total += entry.count }
  }

  total
}

// The noise repeats no block, so each has one place, and the symbol in the middle has many.
fn answers_agree(summary: Summary<u64>, stream: Stream) -> Bool {
  locator = summary.locator()
  is_located = [0, stream.size - noisy_size - 500, stream.size - block_size].all(start => {
    block = stream.block(start)
    locator.expand_from(start).next_piece(block_size) == block
      and locator.covering(start).last()?.start == start
      and summary.search(block, same, hash).positions().list() == [start]
  })

  middle = stream.size / 2
  places = summary.search([stream.symbol(middle)], same, hash)
  is_located and places.positions(middle).first() == middle and match stream.shape {
    :run => places.count() == stream.size - 2 * noisy_size
    :loop_of_eight | :noise => places.count() == places.positions().count()
  }
}

fn main() -> u8 {
  args = Env.args()
  size = (args.get(1)?.to_int() else 0) * 1_000_000
  shape = Shape.all.first_where(known => size > 0 and args[0] == known.name) else {
    Log.line("usage: huge run|loop_of_eight|noise MILLIONS")
    return 2
  }

  stream = Stream { shape, size }
  var summary = Summary<u64>.new()
  for start in 0..size by block_size { summary.extend(stream.block(start), same, hash) }

  checks = [
    expands_to_input(summary, stream),
    skips_to_input(summary, stream),
    counts_add_up(summary, stream),
    answers_agree(summary, stream),
  ]
  Console.print("{shape.name}: {summary.entries().count()} entries at the top, checks {checks}")
  if checks.has(false) { 1 } else { 0 }
}
