// Streams that are hard for the package in different ways.

import random
import ../../core/items { symbol_item }
import ../../core/pairs { seeded_hash }

pub type Shape =
  | one_run
  | nested_loops
  | fibonacci
  | growing_prefixes
  | spaced_prefixes
  | coin_flips
  | random_bytes
  | all_different
  | broken_pairs
  | uneven_runs
  | crowded_pairs

pub fn stream(shape: Shape, size: Size) -> List<u64> {
  var rng = random.new(1), symbols = List<u64>()
  while symbols.size < size {
    match shape {
      :one_run => symbols.push(0)
      :nested_loops => {
        symbols.extend([0, 1, 2])
        for _ in 0..1 + rng.below(8) { symbols.extend([3, 4, 4, 4, 5, 6]) }
      }
      :fibonacci => symbols = if symbols.is_empty() { [0] } else { symbols.flat_map(grown) }
      // Each prefix is a phrase inside the next, so these nest thousands deep.
      :growing_prefixes => for symbol in 0..=(2 * symbols.size).isqrt() + 1 {
        symbols.push(u64(symbol))
      }
      // So do these, and a match that starts in the run before one has to look at how it opens.
      :spaced_prefixes => {
        length = symbols.size.isqrt() + 1
        symbols.grow_by(length, 0)
        for symbol in 1..=length { symbols.push(u64(symbol)) }
      }
      :coin_flips => symbols.push(u64(rng.below(2)))
      :random_bytes => symbols.push(u64(rng.below(256)))
      // These look like the addresses of pages, and each is its own hash.
      :all_different => symbols.push(u64(symbols.size) * 4096)
      // The pair 0 1 is made again and again, and each time a new phrase takes away its 0.
      :broken_pairs => {
        fresh = u64(symbols.size) + 2
        symbols.extend([fresh, 0, 1, fresh + 1, fresh, 0, fresh + 2])
      }
      // Thousands of pairs differ only in their counts.
      :uneven_runs => for symbol in 0..2 { symbols.grow_by(1 + rng.below(60), u64(symbol)) }
      :crowded_pairs => symbols.push(crowding_symbol(symbols, edit rng))
    }
  }

  symbols.truncate(size)
  symbols
}

// One step of the Fibonacci word, which repeats at every scale but never settles into a loop.
fn grown(symbol: u64) -> List<u64> {
  if symbol == 0 { [0, 1] } else { [0] }
}

// Adding this to an id stands in for a keyed hash, since each symbol is its own hash.
const secret: u64 = 0x5851_f42d_4c95_7f2d
const crowd_size = 4096

// An attacker knows the ids, and picks pairs that would all start in a sixteenth of the table if it
// had no seed. They're harmless as long as the table is seeded from the caller's hash.
fn crowding_symbol(earlier: [u64], edit rng: random.Rng) -> u64 {
  if earlier.size < crowd_size { return secret + u64(earlier.size) }
  left = symbol_item(Size(earlier[earlier.size - 1] - secret))
  loop {
    id = rng.below(crowd_size)
    if (seeded_hash<u32>(0, left, 1, symbol_item(id), 1) & 0xf00) == 0 { return secret + u64(id) }
  }
}
