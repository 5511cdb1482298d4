import random
import sequitur { Summary }
import sim
import tasks
import ./helpers {
  count_of, grammar_of, hash_char, push, push_run, same_char, same_letter, summary_of,
}

test "a run is an entry with a count" {
  var summary = summary_of("x")
  push_run(edit summary, 'a', 4)
  push(edit summary, "y")
  expect grammar_of(summary) == "top = x a^4 y"
  expect summary.expand().list() == "xaaaay".char_list()
}

test "a run joins its neighbors, and an empty one changes nothing" {
  var summary = Summary<Char>.new()
  push_run(edit summary, 'a', 0)
  expect summary.size() == 0 and summary.entries().count() == 0

  push(edit summary, "aa")
  push_run(edit summary, 'a', 3)
  push_run(edit summary, 'b', 0)
  push_run(edit summary, 'a', 1)
  push(edit summary, "a")
  expect grammar_of(summary) == "top = a^7" and count_of(summary, "b") == 0
}

const trillion = 1_000_000_000_000

test "a trillion copies go in at once, and can be asked about" {
  var summary = summary_of("x")
  push_run(edit summary, 'a', trillion)
  push(edit summary, "y")
  expect summary.size() == trillion + 2 and count_of(summary, "aa") == trillion - 1
  expect summary.search(['a', 'y'], same_char, hash_char).positions().list() == [trillion]

  locator = summary.locator()
  [cover] = locator.covering(500_000_000_000) else panic("there's one cover")
  expect cover.item is :symbol('a') and cover.count == trillion
  expect cover.copy_number == 499_999_999_999 and cover.start == 500_000_000_000
  expect locator.expand_from(trillion - 1).list() == "aay".char_list()
}

test "long runs are folded into phrases" {
  var summary = Summary<Char>.new()
  for _ in 0..3 {
    push_run(edit summary, 'a', 5_000_000_000)
    push(edit summary, "b")
  }

  expect grammar_of(summary) == "top = #1^3\n#1 = a^5000000000 b"
  [counted] = summary.phrases() else panic("there's one phrase")
  expect counted.phrase.uses() == 3 and counted.occurrences == 3
  expect counted.phrase.places().positions().list() == [0, 5_000_000_001, 10_000_000_002]
}

test "a log of 100,000 long runs fits" {
  set_time_limit(120s)
  var summary = Summary<u64>.new()
  for key in 0..100_000 {
    summary.push_run(u64(key), 10_000_000_000, (a, b) => a == b, n => n)
  }

  expect summary.size() == 1000 * trillion
  expect summary.entries().count() == 100_000 and summary.phrases().is_empty()
  expect summary.search([7, 8], (a, b) => a == b, n => n).positions().list() == [79_999_999_999]
  expect summary.locator().expand_from(1000 * trillion - 1).list() == [99_999]
}

// The limit that README.md gives.
const limit = 72_057_594_037_927_936

test "a summary that's full gives true answers" {
  half = limit / 2
  var summary = Summary<Char>.new()
  for _ in 0..2 {
    push_run(edit summary, 'a', half - 1)
    push(edit summary, "b")
  }

  expect summary.size() == limit and grammar_of(summary) == "top = #1^2\n#1 = a^{half - 1} b"
  expect count_of(summary, "a") == limit - 2 and count_of(summary, "aaa") == limit - 6
  expect summary.search(['a'], same_char, hash_char).positions(limit - 2).list() == [limit - 2]
  expect summary.phrases()[0].phrase.places().positions().list() == [0, half]
  expect summary.locator().covering(limit - 1).map(cover => cover.start) == [half, limit - 1]

  var expansion = summary.expand()
  expansion.skip(limit - 20)
  expect expansion.next_piece(limit) == List.filled(19, 'a') + ['b']
}

type Feeding = pushes | batch | run

// The size after feeding more symbols to a summary of some size, or none if that panics.
fn size_after(size: Int, feeding: Feeding, count: Int) -> Int? {
  sim.allow_panics(1)
  tasks.isolated(() => {
    var summary = Summary<Char>.new()
    push_run(edit summary, 'a', size)
    match feeding {
      :pushes => push(edit summary, "a".repeat(count))
      :batch => summary.extend("b".repeat(count).char_list(), same_char, hash_char)
      :run => push_run(edit summary, 'a', count)
    }

    summary.size()
  }) catch _ {
    return none
  }
}

test "each way of feeding goes up to the limit, and panics past it" {
  (feeding, count) = (each(Feeding.all), each(1, 2, 40))
  expect size_after(limit - count, feeding, count) == limit
  expect size_after(limit - count + 1, feeding, count) is none
}

test "a count that's negative or far too large panics" {
  expect size_after(5, :run, each(-1, Int.min_value(), Int.max_value())) is none
}

test "the symbol of an empty run doesn't stand for one that's fed later" {
  var summary = Summary<Char>.new()
  summary.push_run('B', 0, same_letter, _ => 7)
  summary.push('a', same_letter, _ => 7)
  summary.push_run('A', 3, same_letter, _ => 7)
  summary.push_run('b', 2, same_letter, _ => 7)
  expect summary.expand().list() == "aaaabb".char_list()
}

test "the start of a run can finish a phrase, as it does when it's pushed" {
  var summary = summary_of("abxa")
  push_run(edit summary, 'b', 4)
  expect grammar_of(summary) == "top = #1 x #1 b^3\n#1 = a b"
}

test "a copy of a summary rejoins a split run, and the original goes on as it was" {
  var summary = Summary<Char>.new()
  for count in [5_000_000_000, 7_000_000_000] {
    push(edit summary, "x")
    push_run(edit summary, 'a', count)
  }

  var other = copy summary
  push(edit other, "y")
  expect grammar_of(other) == "top = x a^5000000000 x a^7000000000 y"
  expect grammar_of(summary) == "top = #1^2 a^2000000000\n#1 = x a^5000000000"

  push_run(edit summary, 'a', 3_000_000_000)
  expect grammar_of(summary) == "top = #1^2 a^5000000000\n#1 = x a^5000000000"
}

type Run { symbol: Char, count: Int }

// Makes a log that repeats stretches of itself, often with longer or shorter runs.
fn repetitive_log(edit rng: random.Rng, size: Int) -> List<Run> {
  letters = "abcd".char_list()[..2 + rng.below(3)].list()
  (longest_run, longest_copy) = (1 + rng.below(30), 2 + rng.below(8))
  var log = List<Run>()
  while log.size < size {
    if log.is_empty() or rng.chance(0.2) {
      count = if rng.chance(0.5) { 1 } else { rng.below(longest_run) }
      log.push(Run { symbol: letters[rng.below(letters.size)], count })
      continue
    }

    stretch = copy log.last_items(1 + rng.below(1 + rng.below(log.size))).first_items(longest_copy)
    for run in stretch {
      change = if run.count > 1 and rng.chance(0.5) { rng.below(6) - 2 } else { 0 }
      log.push(Run { ..run, count: run.count + change })
    }
  }

  log
}

// Feeds some of the log as runs, which may be split, and pushes the rest.
fn expect_same_as_pushes(log: [Run], edit rng: random.Rng) {
  var mixed = Summary<Char>.new(), pushed = Summary<Char>.new(), input = List<Char>()
  var is_pushing = false
  for run in log {
    copies = List.filled(run.count, run.symbol)
    input.extend(copies)
    pushed.extend(copies, same_char, hash_char)

    if rng.chance(if is_pushing { 0.1 } else { 0.03 }) { is_pushing = not is_pushing }
    first = if rng.chance(0.2) { rng.below(run.count + 1) } else { 0 }
    push_run(edit mixed, run.symbol, first)
    if is_pushing {
      mixed.extend(copies[first..], same_char, hash_char)
    } else {
      push_run(edit mixed, run.symbol, run.count - first)
    }
  }

  expect mixed.expand().list() == input
  expect grammar_of(mixed) == grammar_of(pushed)
}

test "runs give the same grammar as pushes, however the two are mixed" (seed: u32) {
  set_time_limit(120s)
  var rng = random.new(seed)
  log = repetitive_log(edit rng, 300)
  expect_same_as_pushes(log, edit rng)
}

// Makes a log of runs that mostly follow an x and mostly grow, so that each is split and rejoined.
// What's around them varies, to make pairs with those runs and to break them.
fn growing_log(edit rng: random.Rng, size: Int) -> List<Run> {
  (growth, disorder, noise) = (rng.float() / 2, rng.float() / 2, rng.float() * 0.7)
  var log = List<Run>(), longest = 2
  while log.size < size {
    if rng.chance(growth) { longest += 1 + rng.below(4) }
    count = if rng.chance(disorder) { 1 + rng.below(longest) } else { longest }
    log.extend([Run { symbol: 'x', count: 1 }, Run { symbol: 'a', count }])
    while rng.chance(noise) {
      log.push(Run { symbol: ['a', 'b', 'c'][rng.below(3)], count: 1 + rng.below(2) })
    }

    if rng.chance(noise) { log.push(Run { symbol: Char(256 + log.size), count: 1 }) }
  }

  log
}

test "runs that keep growing give the same grammar as pushes" (seed: u32) {
  set_time_limit(120s)
  var rng = random.new(seed)
  log = growing_log(edit rng, 400)
  expect_same_as_pushes(log, edit rng)
}
