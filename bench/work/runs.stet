// The logs whose work test/work.py counts.

import sequitur { Summary }
import ../common/keys { hash, same }
import ../common/logs { Shape, make_log }

// Every job first makes a log.
pub type Job = nothing | short_runs | long_runs

// Returns the number of calls.
pub fn feed(job: Job, shape: Shape, runs: Size) -> Int {
  log = make_log(shape, runs, if job is :short_runs { 100 } else { 10_000_000_000 })
  if job is :nothing { return log.size }

  var summary = Summary<u64>.new()
  for run in log { summary.push_run(run.symbol, run.count, same, hash) }

  log.size
}
