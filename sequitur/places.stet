// Says where something is in the input.

part of sequitur

// The positions at which something starts. It borrows the summary, so it can't be used after a
// push.
pub type Places<T: Copy> { summary: read Summary<T>, marks: Marks, all: Group }

// Finds the copies that the phrase's occurrences count, in time that's in proportion to the
// grammar.
pub fn Phrase.places(self) -> Places<T> {
  (marks, all) = find_copies(@summary.grammar, @id)
  Places { summary: @summary, marks, all }
}

// The number of positions, which is known without going through them.
pub fn Places.count(self) -> Int { @all.count }

// The positions that are at least `start`, in rising order. Those before it aren't gone through.
pub fn Places.positions(self, start: Position = 0) -> Positions {
  Positions { walk: @marks.walk(@all, start) }
}

// Gives each position in amortized constant time.
pub type Positions { walk: Walk }

pub Positions is Iterator {
  fn next(edit self) -> Int? { @walk.next() }
}
