// Goes straight to a position in the input.

part of sequitur

// An index of a summary's positions. It borrows the summary, so it can't be used after a push.
pub type Locator<T: Copy> { summary: read Summary<T>, offsets: Offsets }

// Prepares for any number of questions about positions, in time and memory that are in proportion
// to the grammar.
pub fn Summary.locator(self) -> Locator<T> {
  Locator { summary: self, offsets: @grammar.offsets() }
}

// The input from a position on, which is nothing if that's at or past the end.
pub fn Locator.expand_from(self, position: Position) -> Expansion<T> {
  Expansion { summary: @summary, cursor: @summary.grammar.cursor_at(@offsets, position) }
}
