import random
import sequitur { Summary }
import ./helpers {
  count_of, demo_trace, expect_places, grammar_of, hash_char, hash_word, repetitive_input,
  same_char, same_letter, same_word, summarize, summary_of,
}

fn search(summary: Summary<Char>, pattern: Str, start: Int = 0) -> List<Int> {
  summary.search(pattern.char_list(), same_char, hash_char).positions(start).list()
}

// The count, and the positions from a start.
fn found(input: Str, pattern: Str, start: Int) -> (Int, List<Int>) {
  summary = summary_of(input)
  (count_of(summary, pattern), search(summary, pattern, start))
}

test found {
  "abababcabababc", "aba", 0               => (4, [0, 2, 7, 9])
  "abababcabababc", "aba", 3               => (4, [7, 9])
  "abababcabababc", "aba", 10              => (4, [])
  "abababcabababc", "aba", Int.max_value() => (4, [])
  "abababcabababc", "ca", 0                => (1, [6])
  "abababcabababc", "abababcabababc", 0    => (1, [0])
  "abababcabababc", "cc", 0                => (0, [])
  "abababcabababc", "az", 0                => (0, [])
  "abababcabababc", "", 0                  => (0, [])
  "abababcabababc", "abababcabababca", 0   => (0, [])
  "CDECCDEC", "CDEC", 0                    => (2, [0, 4])
  "", "a", 0                               => (0, [])
}

test "a search after more feeding sees all of it" {
  var summary = summary_of("xaaaa")
  expect search(summary, "aaa") == [1, 2]
  summary.extend("ay".char_list(), same_char, hash_char)
  expect search(summary, "aaa") == [1, 2, 3] and search(summary, "aay") == [4]
  expect summary.locator().covering(4).map(cover => (cover.count, cover.copy_number, cover.start))
    == [(5, 3, 4)]
  expect grammar_of(summary) == grammar_of(summary_of("xaaaaay"))
}

test "calls are found across the ends of loops, and inside runs" {
  calls = demo_trace()
  across = calls.search(["write", "close", "open"], same_word, hash_word)
  expect across.count() == 199
  expect across.positions().first() == 251 and across.positions().last() == 50_147

  inside = calls.search(["parse", "parse"], same_word, hash_word)
  expect inside.count() == 20_000 and inside.positions().list()[..3] == [3, 4, 8]
}

test "symbols match by the caller's equality, even under a constant hash" {
  var summary = Summary<Char>.new()
  summary.extend("aBAbxab".char_list(), same_letter, _ => 7)
  expect summary.search("AB".char_list(), same_letter, _ => 7).positions().list() == [0, 2, 5]
}

fn scan(input: [Char], pattern: [Char]) -> List<Int> {
  List
    .filled_by(input.size, at => at)
    .filter(at => input[at..].first_items(pattern.size) == pattern)
}

fn expect_search(summary: Summary<Char>, input: [Char], pattern: [Char]) {
  expect_places(summary.search(pattern, same_char, hash_char), scan(input, pattern), input.size)
}

fn strings_of(letters: Str, size: Int) -> List<List<Char>> {
  if size == 0 { return [[]] }
  strings_of(letters, size - 1)
    .flat_map(start => letters.char_list().map(letter => start + [letter]))
}

test "a search agrees with a scan, for every short input and pattern" {
  set_time_limit(120s)
  (letters, size, longest) = each(("ab", 10, 5), ("abc", 6, 3))
  patterns = List.filled_by(longest, at => at + 1).flat_map(each => strings_of(letters, each))
  for input in strings_of(letters, size) {
    summary = summarize(input)
    for pattern in patterns { expect_search(summary, input, pattern) }
  }
}

test "a search agrees with a scan, for stretches of repetitive input and near misses" (seed: u32) {
  set_time_limit(120s)
  input = repetitive_input(seed, 300)
  summary = summarize(input)
  var rng = random.new(seed)
  for longest in [1, 3, 6, 12, 25, 50, 100, 300] {
    var pattern = copy input[rng.below(input.size)..].first_items(1 + rng.below(longest))
    expect_search(summary, input, pattern)
    pattern[rng.below(pattern.size)] = input[rng.below(input.size)]
    expect_search(summary, input, pattern)
  }
}

// Loops within loops, with counts that differ, so that long patterns overlap themselves.
fn looping_input(edit rng: random.Rng) -> List<Char> {
  var parts = ["a", "b"].map(letter => letter.char_list()).list()
  while parts[parts.size - 1].size < 150 {
    var joined = List<Char>()
    for _ in 0..2 + rng.below(2) {
      body = parts[rng.below(parts.size)]
      for _ in 0..1 + rng.below(5) { joined.extend(body) }
    }

    parts.push(joined)
  }

  copy parts[parts.size - 1].first_items(600)
}

test "a search agrees with a scan, for stretches of nested loops" (seed: u32) {
  set_time_limit(120s)
  var rng = random.new(seed)
  input = looping_input(edit rng)
  summary = summarize(input)
  for longest in [2, 5, 10, 20, 40, 80, 160] {
    expect_search(
      summary,
      input,
      input[rng.below(input.size)..].first_items(1 + rng.below(longest)),
    )
  }
}

test "a hash that tells equal symbols apart invents no appearance" (
  seed: u32,
  start: u8,
  size: u8,
) {
  var rng = random.new(seed), summary = Summary<Char>.new()
  input = repetitive_input(seed, 300)
  summary.extend(input, same_char, _ => u64(rng.below(2)))
  pattern = input[start..][..1 + Int(size) % 4]
  places = summary.search(pattern, same_char, _ => u64(rng.below(2)))
  positions = places.positions().list()
  expect positions == scan(input, pattern).filter(position => positions.has(position))
  expect places.count() == positions.size
}

test "asking between pushes gives fresh answers, and leaves the grammar as it would be" (
  seed: u32,
) {
  input = repetitive_input(seed, 120)
  var summary = Summary<Char>.new()
  for at, symbol in input {
    summary.push(symbol, same_char, hash_char)
    pattern = input[..=at].last_items(1 + at % 7)
    expect summary.search(pattern, same_char, hash_char).positions().list()
      == scan(input[..=at], pattern)

    // This symbol may be yet to come, and mustn't be kept ahead of its turn.
    _ = summary.search(input[at..].first_items(3), same_char, hash_char)
    expect summary.phrases().all(counted => counted.phrase.places().count() == counted.occurrences)
    locator = summary.locator()
    expect locator.covering(at).last()?.start == at and locator.expand_from(at).list() == [symbol]
  }

  expect grammar_of(summary) == grammar_of(summarize(input))
}

test "a symbol that was only searched for doesn't stand for one that's fed later" {
  var summary = Summary<Char>.new()
  expect summary.search(['A'], same_letter, _ => 7).count() == 0
  summary.push('a', same_letter, _ => 7)
  expect summary.expand().list() == ['a']
}
