// A pass that repeats exactly, with inner loops of uneven length, settles within ten passes.

import random
import sequitur { Summary }
import ./helpers {
  count_of, entry_count, grammar_of, hash_char, push_run, repetitive_input, same_char, summarize,
  summary_of,
}
import ./rules { expect_rules }

// Makes a pass. Each step is given a number that looks random, and the length of its inner loop.
fn make_pass(steps: Int, longest: Int, step: fn(Int, Int) -> Text) -> List<Char> {
  var r = 1, pass = ""
  for _ in 0..steps {
    r = r * 48_271 % 2_147_483_647
    pass.add(step(r, 1 + r % longest))
  }

  pass.char_list()
}

fn expect_settled(pass: [Char], passes: Int, most_entries: Int) {
  var summary = Summary<Char>.new(), input = List<Char>(), settled = 0
  for done in 1..=passes {
    summary.extend(pass, same_char, hash_char)
    input.extend(pass)
    if done == 10 { settled = entry_count(summary) }
    if done < 10 { continue }
    expect entry_count(summary) == settled and settled <= most_entries
    expect summary.entries().any(entry => {
      entry.item is :phrase(phrase) and phrase.size() == pass.size and entry.count >= done - 10
    })
  }

  expect_rules(summary, input)
}

fn waits() -> List<Char> { make_pass(100, 100, (_, length) => "x" + "a".repeat(length)) }

test "a loop of uneven waits settles" {
  expect waits().size == 5482
  expect_settled(waits(), 30, 500)
}

test "pushes, batches and runs make the same grammar of it" {
  var pushed = Summary<Char>.new(), counted = Summary<Char>.new(), input = List<Char>()
  for _ in 0..30 { input.extend(waits()) }
  for symbol in input { pushed.push(symbol, same_char, hash_char) }
  for run in input.chunks_by(symbol => symbol) { push_run(edit counted, run[0], run.size) }

  expect grammar_of(summarize(input)) == grammar_of(pushed)
  expect grammar_of(counted) == grammar_of(pushed)
}

test "a loop that has settled can be asked about" {
  var summary = Summary<Char>.new()
  for _ in 0..30 {
    for run in waits().chunks_by(symbol => symbol) { push_run(edit summary, run[0], run.size) }
  }

  outermost = summary.locator().covering(100_000)[0]
  expect (outermost.copy_number, outermost.count, outermost.start) == (18, 30, 98_676)
  expect count_of(summary, "x") == 3000 and count_of(summary, "ax") == 2999
}

test "it settles if the inner loop repeats several symbols" {
  set_time_limit(120s)
  expect_settled(make_pass(300, 300, (_, length) => "x" + "abc".repeat(length)), 30, 1500)
}

test "it settles if the calls differ, and each step ends alike" {
  set_time_limit(120s)
  pass = make_pass(300, 100, (r, length) => "{r / 7 % 10}{"a".repeat(length)}y")
  expect_settled(pass, 30, 1500)
}

// Makes a pass whose steps each draw a call, the body of an inner loop and its length. A body is
// any few of the first letters, and may have a run of its own.
fn any_pass(edit rng: random.Rng, steps: Int, calls: [Char]) -> List<Char> {
  (letters, longest) = ("abcdef".char_list(), 10 + rng.below(20))
  bodies = List.filled_by(1 + rng.below(4), _ => {
    List.filled_by(1 + rng.below(4), _ => letters[rng.below(letters.size)])
  })

  var pass = List<Char>()
  for _ in 0..steps {
    pass.push(calls[rng.below(calls.size)])
    body = bodies[rng.below(bodies.size)]
    for _ in 0..=rng.below(longest) { pass.extend(body) }
  }

  pass
}

test "any loop of uneven inner loops settles" (seed: u32) {
  set_time_limit(120s)
  var rng = random.new(seed)
  (steps, calls) = (20 + rng.below(30), "xyz".char_list()[..1 + rng.below(3)].list())
  expect_settled(any_pass(edit rng, steps, calls), 13, 8 * steps)
}

test "it settles if the calls are in the inner loops too" {
  set_time_limit(120s)
  var rng = random.new(u32(each(0..40)))
  expect_settled(any_pass(edit rng, 60, "abcx".char_list()), 13, 8 * 60)
}

test "a loop's grammar stops growing, whatever comes before it" (seed: u32, start: u8, size: u8) {
  input = repetitive_input(seed, 100)
  body = input[Int(start) % 50..][..1 + Int(size) % 30]
  var summary = summarize(input), sizes = List<Int>()
  for _ in 0..2 {
    for _ in 0..60 { summary.extend(body, same_char, hash_char) }
    sizes.push(entry_count(summary))
  }

  expect sizes[1] <= sizes[0]
}

test "a split loop is only rejoined if that writes out at most 32 entries" {
  (size, top, ending) = each((31, "#1 a^2 y #1 a^5 z", ""), (32, "#1 y #1 a^3 z", " a^2"))
  letters = "ABCDEFGHIJKLMNOPQRSTUVWXYZ012345"[..size]
  spaced = letters.char_list().map(letter => "{letter}").join(" ")
  expect grammar_of(summary_of("{letters}aay{letters}aaaaaz"))
    == "top = {top}\n#1 = {spaced}{ending}"
}
