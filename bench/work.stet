// The jobs whose work test/work.py counts.

import sequitur { Summary }
import ./shapes { Shape, stream }

// Every job first makes the input, and those that read a summary first do what `extend` does.
pub type Job = nothing | push | extend | push_nans | extend_nans | next | next_piece | skip | browse

pub fn run(job: Job, shape: Shape, size: Size) -> Int {
  input = stream(shape, size)
  var summary = Summary<u64>.new()
  match job {
    :nothing => return input.size
    :push => for symbol in input { summary.push(symbol, (a, b) => a == b, key => key) }
    :push_nans => for symbol in input { summary.push(symbol, same_if_odd, key => key) }
    :extend_nans => summary.extend(input, same_if_odd, key => key)
    else => summary.extend(input, (a, b) => a == b, key => key)
  }

  var expansion = summary.expand()
  match job {
    :nothing | :push | :extend | :push_nans | :extend_nans => {}
    :next => while expansion.next() is not none {}
    :next_piece => while not expansion.next_piece(100).is_empty() {}
    :skip => while expansion.symbols_left() > 0 { expansion.skip(7) }
    :browse => {
      return summary.entries().count()
        + summary.phrases().sum(each => each.phrase.entries().count())
    }
  }

  summary.size()
}

// An even symbol is like a NaN, and isn't equal to itself.
fn same_if_odd(a: u64, b: u64) -> Bool { a == b and a % 2 == 1 }
