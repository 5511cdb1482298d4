// Says where something is in the input.

part of sequitur

// The positions at which something starts. It borrows the summary, so it can't be used after a
// push.
pub type Places<T: Copy> { summary: read Summary<T>, marks: Marks, all: Group }

// Finds every appearance of a pattern, however the grammar groups it, including those that overlap.
// An empty pattern appears nowhere. Pass the `equal` and `hash` that the symbols were pushed with.
//
// The time is at most in proportion to the grammar times the pattern, and to the input plus the
// pattern.
pub fn Summary.search(
  self,
  pattern: [T],
  equal: fn(T, T) -> Bool,
  hash: fn(T) -> u64,
) -> Places<T> {
  from self

  ids = pattern.filter_map(symbol => @alphabet.find(symbol, hash(symbol), equal))
  if ids.is_empty() or ids.size < pattern.size {
    return Places { summary: self, marks: Marks.new(), all: no_positions() }
  }

  (marks, all) = find_pattern(@grammar, Pattern.new(ids))
  Places { summary: self, marks, all }
}

// Finds the copies that the phrase's occurrences count, in time that's in proportion to the
// grammar.
pub fn Phrase.places(self) -> Places<T> {
  (marks, all) = find_copies(@summary.grammar, @id)
  Places { summary: @summary, marks, all }
}

// The number of positions, which is known without going through them.
pub fn Places.count(self) -> Int { @all.count }

// The positions that are at least `start`, in rising order. Those before it aren't gone through.
pub fn Places.positions(self, start: Position = 0) -> Positions {
  Positions { walk: @marks.walk(@all, start) }
}

// Gives each position in amortized constant time.
pub type Positions { walk: Walk }

pub Positions is Iterator {
  fn next(edit self) -> Int? { @walk.next() }
}
