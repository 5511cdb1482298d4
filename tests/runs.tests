import random
import sequitur { Summary }
import ./helpers { hash_char, same_char, summary_of }

fn push(edit summary: Summary<Char>, symbols: Str) {
  for symbol in symbols.chars { summary.push(symbol, same_char, hash_char) }
}

fn push_run(edit summary: Summary<Char>, symbol: Char, count: Int) {
  summary.push_run(symbol, count, same_char, hash_char)
}

fn grammar_of(summary: Summary<Char>) -> Text { summary.describe(symbol => "{symbol}") }

fn count_of(summary: Summary<Char>, pattern: Str) -> Int {
  summary.search(pattern.char_list(), same_char, hash_char).count()
}

test "a run is an entry with a count" {
  var summary = summary_of("x")
  push_run(edit summary, 'a', 4)
  push(edit summary, "y")
  expect grammar_of(summary) == "top = x a^4 y"
  expect summary.expand().list() == "xaaaay".char_list()
}

test "a run joins its neighbors, and an empty one changes nothing" {
  var summary = Summary<Char>.new()
  push_run(edit summary, 'a', 0)
  expect summary.size() == 0 and summary.entries().count() == 0

  push(edit summary, "aa")
  push_run(edit summary, 'a', 3)
  push_run(edit summary, 'b', 0)
  push_run(edit summary, 'a', 1)
  push(edit summary, "a")
  expect grammar_of(summary) == "top = a^7" and count_of(summary, "b") == 0
}

fn same_letter(a: Char, b: Char) -> Bool { a.lower_ascii() == b.lower_ascii() }

test "the symbol of an empty run doesn't stand for one that's fed later" {
  var summary = Summary<Char>.new()
  summary.push_run('B', 0, same_letter, _ => 7)
  summary.push('a', same_letter, _ => 7)
  summary.push_run('A', 3, same_letter, _ => 7)
  summary.push_run('b', 2, same_letter, _ => 7)
  expect summary.expand().list() == "aaaabb".char_list()
}

test "a run of NaN is stored copy by copy" {
  var summary = Summary<F64>.new()
  summary.push_run(0.0 / 0.0, 3, (a, b) => a == b, x => x.bits())
  summary.push_run(1.0, 2, (a, b) => a == b, x => x.bits())
  expect summary.size() == 5
  expect summary.describe(x => "{x}") == "top = NaN NaN NaN 1^2"
}

test "the start of a run can finish a phrase, as it does when it's pushed" {
  var summary = summary_of("abxa")
  push_run(edit summary, 'b', 4)
  expect grammar_of(summary) == "top = #1 x #1 b^3\n#1 = a b"
}

type Run { symbol: Char, count: Int }

// Makes a log that repeats stretches of itself, often with longer or shorter runs.
fn repetitive_log(edit rng: random.Rng, size: Int) -> List<Run> {
  letters = "abcd".char_list()[..2 + rng.below(3)].list()
  (longest_run, longest_copy) = (1 + rng.below(30), 2 + rng.below(8))
  var log = List<Run>()
  while log.size < size {
    if log.is_empty() or rng.chance(0.2) {
      count = if rng.chance(0.5) { 1 } else { rng.below(longest_run) }
      log.push(Run { symbol: letters[rng.below(letters.size)], count })
      continue
    }

    stretch = copy log.last_items(1 + rng.below(1 + rng.below(log.size))).first_items(longest_copy)
    for run in stretch {
      change = if run.count > 1 and rng.chance(0.5) { rng.below(6) - 2 } else { 0 }
      log.push(Run { ..run, count: run.count + change })
    }
  }

  log
}

// Feeds some of the log as runs, which may be split, and pushes the rest.
fn expect_same_as_pushes(log: [Run], edit rng: random.Rng) {
  var mixed = Summary<Char>.new(), pushed = Summary<Char>.new(), input = List<Char>()
  var is_pushing = false
  for run in log {
    copies = List.filled(run.count, run.symbol)
    input.extend(copies)
    pushed.extend(copies, same_char, hash_char)

    if rng.chance(if is_pushing { 0.1 } else { 0.03 }) { is_pushing = not is_pushing }
    first = if rng.chance(0.2) { rng.below(run.count + 1) } else { 0 }
    push_run(edit mixed, run.symbol, first)
    if is_pushing {
      mixed.extend(copies[first..], same_char, hash_char)
    } else {
      push_run(edit mixed, run.symbol, run.count - first)
    }
  }

  expect mixed.expand().list() == input
  expect grammar_of(mixed) == grammar_of(pushed)
}

test "runs give the same grammar as pushes, however the two are mixed" (seed: u32) {
  set_time_limit(120s)
  var rng = random.new(seed)
  log = repetitive_log(edit rng, 300)
  expect_same_as_pushes(log, edit rng)
}
