// Times logs of long runs, and checks what the summary gives back. The argument is the number of
// runs in each log.

import sequitur { Summary }
import ../common/keys { hash, same }
import ../common/logs { Run, Shape, make_log }

fn summarize(log: [Run]) -> Summary<u64> {
  var summary = Summary<u64>.new()
  for run in log { summary.push_run(run.symbol, run.count, same, hash) }
  summary
}

// The runs are short enough here to push each copy.
fn agrees_with_pushes(shape: Shape) -> Bool {
  log = make_log(shape, 1500, 20)
  var pushed = Summary<u64>.new()
  for run in log {
    for _ in 0..run.count { pushed.push(run.symbol, same, hash) }
  }

  summarize(log).describe(key => "{key}") == pushed.describe(key => "{key}")
}

// Reads both ends of some of the runs, since each read may go through every level of nesting.
fn reads_back(summary: Summary<u64>, log: [Run]) -> Bool {
  locator = summary.locator()
  var start = 0
  for at, run in log {
    ends = [start, start + run.count - 1]
    if at % 997 == 0 and ends.any(end => locator.expand_from(end).next() != run.symbol) {
      return false
    }

    start += run.count
  }

  zeros = log.sum(run => if run.symbol == 0 { run.count } else { 0 })
  summary.size() == start and summary.search([0], same, hash).count() == zeros
}

fn main() -> u8 {
  runs = Env.args().first()?.to_int() else 0
  if runs < 10 {
    Log.line("usage: runs RUNS")
    return 2
  }

  for shape in Shape.all {
    log = make_log(shape, runs, 10_000_000_000)
    started = Clock.monotonic()
    summary = summarize(log)
    time = Clock.monotonic() - started
    Console.print(
      "{shape.name}: {log.size} calls in {time.ms()} ms, {summary.phrases().size} phrases"
    )
    if not (reads_back(summary, log) and agrees_with_pushes(shape)) {
      Log.line("{shape.name} gave a wrong answer")
      return 1
    }
  }

  0
}
