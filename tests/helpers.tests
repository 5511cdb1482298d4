import random
import sequitur { Entries, Item, Places, Summary }

pub fn same_char(a: Char, b: Char) -> Bool { a == b }

pub fn hash_char(c: Char) -> u64 { u64(Int(c)) }

pub fn same_letter(a: Char, b: Char) -> Bool { a.lower_ascii() == b.lower_ascii() }

pub fn summarize(input: [Char]) -> Summary<Char> {
  var summary = Summary<Char>.new()
  summary.extend(input, same_char, hash_char)
  summary
}

pub fn summary_of(input: Str) -> Summary<Char> { summarize(input.char_list()) }

pub fn push(edit summary: Summary<Char>, symbols: Str) {
  for symbol in symbols.chars { summary.push(symbol, same_char, hash_char) }
}

pub fn push_run(edit summary: Summary<Char>, symbol: Char, count: Int) {
  summary.push_run(symbol, count, same_char, hash_char)
}

pub fn count_of(summary: Summary<Char>, pattern: Str) -> Int {
  summary.search(pattern.char_list(), same_char, hash_char).count()
}

pub fn grammar_of(summary: Summary<Char>) -> Text { summary.describe(symbol => "{symbol}") }

// The number of entries at the top level and in all the phrases.
pub fn entry_count(summary: Summary<Char>) -> Int {
  summary.entries().count() + summary.phrases().sum(counted => counted.phrase.entries().count())
}

// An item that can be compared, and that doesn't borrow its summary.
pub type PlainItem = symbol(Char) | phrase(Int)

pub fn plain_item(item: Item<Char>) -> PlainItem {
  match item {
    :symbol(symbol) => :symbol(symbol)
    :phrase(phrase) => :phrase(phrase.id())
  }
}

// Writes each phrase in place, in parentheses.
pub fn nested(entries: Entries<Char>) -> Text {
  parts = (copy entries).map(entry => {
    item = match entry.item {
      :symbol(symbol) => "{symbol}"
      :phrase(phrase) => "({nested(phrase.entries())})"
    }

    if entry.count == 1 { item } else { "{item}{entry.count}" }
  })

  parts.join("")
}

// The demo's trace of 50,402 calls.
pub fn demo_trace() -> Summary<Str> {
  var calls = Summary<Str>.new()
  calls.push("start", same_word, hash_word)
  for _ in 0..200 {
    calls.push("open", same_word, hash_word)
    for _ in 0..50 {
      calls.extend(["read", "parse", "parse", "parse", "write"], same_word, hash_word)
    }

    calls.push("close", same_word, hash_word)
  }

  calls.push("exit", same_word, hash_word)
  calls
}

pub fn same_word(a: Str, b: Str) -> Bool { a == b }

pub fn hash_word(word: Str) -> u64 { u64(word.size) }

// Makes input that's rich in runs, loops and near repeats, by copying stretches of itself.
pub fn repetitive_input(seed: u32, size: Size) -> List<Char> {
  var rng = random.new(seed), input = List<Char>()
  letters = "abcde".char_list()[..2 + rng.below(4)].list()
  longest_copy = 1 + rng.below(40)
  while input.size < size {
    if input.is_empty() or rng.chance(0.3) {
      input.grow_by(1 + rng.below(3), letters[rng.below(letters.size)])
    } else {
      stretch = copy input[rng.below(input.size)..].first_items(1 + rng.below(longest_copy))
      copies = if rng.chance(0.3) { 2 + rng.below(3) } else { 1 }
      for _ in 0..copies { input.extend(stretch) }
    }
  }

  input.truncate(size)
  input
}

// Checks the count, and the positions from every start.
pub fn expect_places<T: Copy>(places: Places<T>, expected: [Int], input_size: Int) {
  expect places.count() == expected.size and places.positions().list() == expected
  for start in 1..=input_size + 1 {
    expect places.positions(start).list() == expected.filter(position => position >= start)
  }
}
