// Checks the rules in NOTES.md through the public interface, without trusting any size or number of
// uses that the package keeps.

import random
import sequitur { Entries, Summary }
import ./helpers { PlainItem, hash_char, repetitive_input, same_char, same_letter, summarize }

type PlainEntry { item: PlainItem, count: Int }

// A copy of a grammar in plain lists, with what each phrase says about itself.
type PlainGrammar { top: List<PlainEntry> = [], phrases: Map<Int, PlainPhrase> = Map() }
type PlainPhrase { entries: List<PlainEntry>, size: Int, uses: Int }

fn plain_grammar(summary: Summary<Char>) -> PlainGrammar {
  var phrases = Map<Int, PlainPhrase>()
  top = plain_entries(summary.entries(), edit phrases)
  PlainGrammar { top, phrases }
}

fn plain_entries(entries: Entries<Char>, edit phrases: Map<Int, PlainPhrase>) -> List<PlainEntry> {
  (copy entries).map(entry => match entry.item {
    :symbol(symbol) => PlainEntry { item: :symbol(symbol), count: entry.count }
    :phrase(phrase) => {
      if not phrases.has(phrase.id()) {
        body = plain_entries(phrase.entries(), edit phrases)
        phrases[phrase.id()] = PlainPhrase {
          entries: body,
          size: phrase.size(),
          uses: phrase.uses(),
        }
      }

      PlainEntry { item: :phrase(phrase.id()), count: entry.count }
    }
  })
}

fn PlainGrammar.expand(self, entries: [PlainEntry]) -> List<Char> {
  var symbols = List<Char>()
  for entry in entries {
    once: List<Char> = match entry.item {
      :symbol(symbol) => [symbol]
      :phrase(id) => @expand(@phrases[id].entries)
    }

    for _ in 0..entry.count { symbols.extend(once) }
  }

  symbols
}

pub fn expect_rules(summary: Summary<Char>, input: [Char]) {
  plain = plain_grammar(summary)
  expect plain.expand(plain.top) == input
  expect summary.expand().list() == input and summary.size() == input.size

  var uses = Map<Int, Int>(), pairs = Set<(PlainEntry, PlainEntry)>()
  for entries in [plain.top] + plain.phrases.map((_, phrase) => phrase.entries) {
    for at, entry in entries {
      expect entry.count >= 1
      if entry.item is :phrase(id) { uses.get_or_insert(id, 0) += entry.count }
      next = entries.get(at + 1) else continue
      expect entry.item != next.item
      expect not pairs.has((entry, next))
      pairs.add((entry, next))
    }
  }

  for id, phrase in plain.phrases {
    expect uses[id] >= 2 and phrase.uses == uses[id]
    expect phrase.entries.size >= 2 and phrase.size == plain.expand(phrase.entries).size
  }
}

fn expect_rules_of_continuations(summary: Summary<Char>, input: [Char], letters: Str, size: Int) {
  expect_rules(summary, input)
  if input.size == size { return }
  for letter in letters.chars {
    var longer = copy summary
    longer.push(letter, same_char, hash_char)
    expect_rules_of_continuations(longer, input + [letter], letters, size)
  }
}

test "the rules hold for every short input" {
  set_time_limit(120s)
  (letters, size) = each(("ab", 13), ("abc", 8))
  expect_rules_of_continuations(Summary.new(), [], letters, size)
}

test "the rules hold after each symbol of repetitive input" (seed: u32) {
  set_time_limit(120s)
  input = repetitive_input(seed, 150)
  var summary = Summary<Char>.new()
  for at, symbol in input {
    summary.push(symbol, same_char, hash_char)
    expect_rules(summary, input[..at + 1])
  }
}

test "the rules hold for long input" {
  input = repetitive_input(u32(each(0..8)), 20_000)
  expect_rules(summarize(input), input)
}

test "the rules hold for any symbols" (input: List<Char>) { expect_rules(summarize(input), input) }

test "the grammar is the same however the input is divided" (seed: u32, sizes: List<u8>) {
  input = repetitive_input(seed, 400)
  var summary = Summary<Char>.new(), at = 0
  for size in sizes {
    piece = input[at..].first_items(Int(size) % 32)
    summary.extend(piece, same_char, hash_char)
    at += piece.size
    expect summary.expand().list() == input[..at]
  }

  for symbol in input[at..] { summary.push(symbol, same_char, hash_char) }
  expect plain_grammar(summary) == plain_grammar(summarize(input))
}

test "large batches give the same grammar as single pushes" {
  set_time_limit(120s)
  input = repetitive_input(7, 30_000)
  size = each(31, 32, 1000, 1025)
  var pushed = Summary<Char>.new(), extended = Summary<Char>.new()
  for symbol in input { pushed.push(symbol, same_char, hash_char) }
  for batch in input.chunks(size) { extended.extend(batch, same_char, hash_char) }
  expect plain_grammar(pushed) == plain_grammar(extended)
}

test "batches of any size agree with pushes, in a grammar that's large enough to look ahead in" {
  set_time_limit(120s)
  var rng = random.new(1)
  input = List.filled_by(90_000, _ => Char(256 + rng.below(400)))
  var extended = summarize(input[..70_000])
  expect extended.entries().count() > 50_000

  var pushed = copy extended
  for size in List.filled_by(150, at => at) + [1023, 1024, 1025, 2049] {
    batch = input[extended.size()..][..size]
    extended.extend(batch, same_char, hash_char)
    for symbol in batch { pushed.push(symbol, same_char, hash_char) }
  }

  expect plain_grammar(extended) == plain_grammar(pushed)
  expect_rules(extended, input[..extended.size()])
}

fn PlainGrammar.count_occurrences(self, entries: [PlainEntry], edit counts: Map<Int, Int>) {
  for entry in entries {
    :phrase(id) = entry.item else continue
    for _ in 0..entry.count {
      counts.increment(id)
      @count_occurrences(@phrases[id].entries, edit counts)
    }
  }
}

test "each phrase is listed once, outermost first, with its occurrences" (seed: u32) {
  summary = summarize(repetitive_input(seed, 400))
  plain = plain_grammar(summary)
  var expected = Map<Int, Int>(), listed = Map<Int, Int>()
  plain.count_occurrences(plain.top, edit expected)

  for counted in summary.phrases() {
    id = counted.phrase.id()
    expect not listed.has(id)
    listed[id] = counted.occurrences
    entries = plain.phrases[id].entries
    expect not entries.any(entry => entry.item is :phrase(inner) and listed.has(inner))
    expect counted.phrase.expand().list() == plain.expand(entries)
  }

  expect listed == expected
}

test "a constant hash gives the same grammar" (seed: u32) {
  input = repetitive_input(seed, 200)
  var summary = Summary<Char>.new()
  summary.extend(input, same_char, _ => 7)
  expect plain_grammar(summary) == plain_grammar(summarize(input))
}

test "a hash that changes between calls loses no input" (seed: u32) {
  input = repetitive_input(seed, 200)
  var summary = Summary<Char>.new()
  for at, symbol in input { summary.push(symbol, same_char, _ => u64(at % 3)) }
  expect summary.expand().list() == input
}

test "the first of the symbols that are equal stands for them all" {
  var summary = Summary<Char>.new()
  letters = "AbaB".char_list()
  summary.extend(letters, same_letter, c => hash_char(c.lower_ascii()))
  expect summary.expand().list() == "AbAb".char_list()
}
