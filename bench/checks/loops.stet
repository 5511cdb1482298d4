// Feeds a steady loop of uneven waits as runs, and checks that it settles. The arguments are the
// steps in a pass, the longest wait, and the number of passes.

import sequitur { Entries, Entry, Summary }
import ../common/keys { entry_count, hash, same }

type Run = (u64, Int)

fn make_pass(steps: Int, longest: Int) -> List<Run> {
  var r = 1, pass = List<Run>()
  for _ in 0..steps {
    r = r * 48_271 % 2_147_483_647
    pass.extend([(1, 1), (0, 1 + r % longest)])
  }

  pass
}

// An entry as two numbers. A phrase's item is negative.
fn numbers(entry: Entry<u64>) -> (Int, Int) {
  match entry.item {
    :symbol(symbol) => (Int(symbol), entry.count)
    :phrase(phrase) => (-phrase.id(), entry.count)
  }
}

// The entries of the top level, and then those of each phrase.
fn bodies(summary: Summary<u64>) -> List<List<(Int, Int)>> {
  [summary.entries().map(numbers)]
    + summary.phrases().map(counted => counted.phrase.entries().map(numbers))
}

fn keeps_rules(summary: Summary<u64>) -> Bool {
  var uses = Map<Int, Int>(), pairs = Set<((Int, Int), (Int, Int))>()
  for body in bodies(summary) {
    for at, entry in body {
      if entry.0 < 0 { uses.get_or_insert(entry.0, 0) += entry.1 }
      next = body.get(at + 1) else continue
      if entry.0 == next.0 or pairs.has((entry, next)) { return false }
      pairs.add((entry, next))
    }
  }

  uses.all((_, count) => count >= 2)
}

// allow(may-not-terminate): no phrase is inside itself.
fn add_runs(edit runs: List<Run>, entries: Entries<u64>) {
  for entry in copy entries {
    match entry.item {
      :phrase(phrase) => for _ in 0..entry.count { add_runs(edit runs, phrase.entries()) }
      :symbol(symbol) => {
        if runs.last()?.0 != symbol { runs.push((symbol, 0)) }
        runs[runs.size - 1].1 += entry.count
      }
    }
  }
}

fn expands_to(summary: Summary<u64>, pass: [Run], passes: Int) -> Bool {
  var runs = List<Run>()
  add_runs(edit runs, summary.entries())
  runs.size == pass.size * passes and runs.chunks(pass.size).all(part => part == pass)
}

fn main() -> u8 {
  [steps, longest, passes] = Env.args().filter_map(arg => arg.to_int()) else {
    Log.line("usage: loops STEPS LONGEST PASSES")
    return 2
  }

  pass = make_pass(steps, longest)
  size = pass.sum(run => run.1)
  var summary = Summary<u64>.new(), settled = 0
  for done in 1..=passes {
    for (symbol, count) in pass { summary.push_run(symbol, count, same, hash) }
    if done < 10 { continue }
    entries = entry_count(summary)
    if done == 10 { settled = entries }
    has_loop = summary.entries().any(entry => {
      entry.item is :phrase(phrase) and phrase.size() == size and entry.count >= done - 10
    })

    if entries != settled or entries > 5 * steps or not has_loop {
      Log.line("it hasn't settled after {done} passes, and has {entries} entries")
      return 1
    }
  }

  if not (keeps_rules(summary) and expands_to(summary, pass, passes)) {
    Log.line("the grammar is wrong")
    return 1
  }

  Log.line("{settled} entries")
  Console.print("{size}")
  0
}
