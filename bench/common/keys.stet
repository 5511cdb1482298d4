// Summaries of numbers, each of which is its own hash.

import sequitur { Summary }

pub fn same(a: u64, b: u64) -> Bool { a == b }

pub fn hash(key: u64) -> u64 { key }

pub fn summarize(input: [u64]) -> Summary<u64> {
  var summary = Summary<u64>.new()
  summary.extend(input, same, hash)
  summary
}

// The number of entries at the top level and in all the phrases.
pub fn entry_count(summary: Summary<u64>) -> Int {
  summary.entries().count() + summary.phrases().sum(counted => counted.phrase.entries().count())
}
