// Times the package on streams of several shapes, and checks that each expands to its input. The
// argument is the number of symbols in each stream.

import ../common/keys { entry_count, summarize }
import ../common/shapes { Shape, stream }

fn measure(shape: Shape, size: Size) -> Bool {
  input = stream(shape, size)
  started = Clock.monotonic()
  summary = summarize(input)
  pushed = Clock.monotonic()
  output = summary.expand().list()
  expanded = Clock.monotonic()

  phrases = summary.phrases()
  entries = entry_count(summary)
  push_time = (pushed - started).micros() * 1000 / size
  expand_time = (expanded - pushed).micros() * 1000 / size
  Console.print(
    "{shape.name}: {push_time} ns a push, {expand_time} ns to expand a symbol, {phrases.size} phrases, {entries} entries"
  )
  output == input
}

fn main() -> u8 {
  size = Env.args().first()?.to_int() else 0
  if size < 1 {
    Log.line("usage: shapes SYMBOLS")
    return 2
  }

  for shape in Shape.all {
    if not measure(shape, size) {
      Log.line("{shape.name} didn't expand to its input")
      return 1
    }
  }

  0
}
