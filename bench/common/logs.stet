// Logs of runs that are hard for the package in different ways.

import random

pub data Run { symbol: u64, count: Int = 1 }

pub type Shape =
  | all_different
  | steady_loop
  | random_lengths
  | shrinking
  | aligned_counts
  | growing
  | growing_unevenly
  | growing_with_dips
  | growing_then_random

// Returns a log with at least that many long runs. Most have about `length` copies.
pub fn make_log(shape: Shape, runs: Size, length: Int) -> List<Run> {
  var rng = random.new(1), log = List<Run>()
  for at in 0..runs {
    fresh = u64(at) + 2
    log.append(match shape {
      :all_different => [Run { symbol: fresh, count: length }]
      :steady_loop => [Run { symbol: u64(at % 5), count: length }]
      :random_lengths => after_a_call(1 + rng.below(length))
      // Each run makes a new pair with the same entry.
      :shrinking => after_a_call(length + runs - at)
      // Each pair's counts have the same sum, once the second is rotated by 32 bits.
      :aligned_counts => {
        if at % 2 == 1 { continue }
        (side, unit) = ((runs / 2).isqrt() + 1, min(length, 1 << 32))
        (row, column) = (at / 2 / side, at / 2 % side)
        first = Run { symbol: 0, count: row * unit + side - column }
        [Run { symbol: fresh }, first, Run { symbol: 1, count: column * unit + side - row }]
      }
      // Each run passes the length of every earlier one, and so is split and then rejoined.
      :growing => after_a_call(length + at)
      :growing_unevenly => after_a_call(length + 3 * at + rng.below(8))
      // A shorter run repeats an earlier pair, and a new phrase then breaks that.
      :growing_with_dips => {
        dip = [Run { symbol: 0, count: 2 }, Run { symbol: fresh }]
        after_a_call(length + 5 * at) + after_a_call(length + 5 * (at / 4)) + dip + dip
      }
      :growing_then_random => after_a_call(
        length + if at < runs / 2 { at } else { rng.below(runs / 2) }
      ) + [Run { symbol: u64(2 + rng.below(runs / 10)) }]
    })
  }

  log
}

fn after_a_call(count: Int) -> List<Run> { [Run { symbol: 1 }, Run { symbol: 0, count }] }
