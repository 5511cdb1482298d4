// The ways of feeding and reading a stream whose work test/work.py counts.

import sequitur { Summary }
import ../common/keys { entry_count, hash, same }
import ../common/shapes { Shape, stream }

// Every job first makes the input, and those that read a summary first do what `extend` does.
pub type Job =
  | nothing
  | push
  | extend
  | push_nans
  | extend_nans
  | next
  | next_piece
  | skip
  | skip_far
  | browse
  | describe

pub fn run(job: Job, shape: Shape, size: Size) -> Int {
  input = stream(shape, size)
  var summary = Summary<u64>.new()
  match job {
    :nothing => return input.size
    :push => for symbol in input { summary.push(symbol, same, hash) }
    :push_nans => for symbol in input { summary.push(symbol, same_if_odd, hash) }
    :extend_nans => summary.extend(input, same_if_odd, hash)
    else => summary.extend(input, same, hash)
  }

  var expansion = summary.expand()
  match job {
    :nothing | :push | :extend | :push_nans | :extend_nans => {}
    :next => while expansion.next() is not none {}
    :next_piece => while not expansion.next_piece(100).is_empty() {}
    :skip => while expansion.symbols_left() > 0 { expansion.skip(7) }
    // The fewer entries there are to pass, the more often it skips, so the total stays linear only
    // if a skip takes a step for each entry.
    :skip_far => for _ in 0..size / summary.entries().count() {
      expansion = summary.expand()
      expansion.skip(size)
    }
    :describe => return summary.describe(_ => "x").size
    :browse => return entry_count(summary)
  }

  summary.size()
}

// An even symbol is like a NaN, and isn't equal to itself.
fn same_if_odd(a: u64, b: u64) -> Bool { a == b and a % 2 == 1 }
