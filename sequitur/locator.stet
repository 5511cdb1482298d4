// Goes straight to a position in the input.

part of sequitur

// An index of a summary's positions. It borrows the summary, so it can't be used after a push.
pub type Locator<T: Copy> {
  internal readonly summary: read Summary<T>,
  offsets: Offsets,
  outline: Outline,
}
  claim @offsets.fits(@summary.layout())

// Prepares for any number of questions about positions, in time and memory that are in proportion
// to the grammar.
pub fn Summary.locator(self) -> Locator<T> {
  claim identical(result.summary, self)

  Locator { summary: self, offsets: @grammar.offsets(), outline: @grammar.outline() }
}

// The input from a position on, which is nothing if that's at or past the end.
pub fn Locator.expand_from(self, position: Position) -> Expansion<T> {
  spec input = @summary.input()

  claim identical(result.remaining(), input[min(position, input.size)..])

  Expansion { summary: @summary, cursor: @summary.grammar.cursor_at(@offsets, position) }
}

// An entry that's around a position. The position is in one of its copies, which are numbered from
// 0, and `start` is where that copy starts in the input.
pub data Cover<T: Copy> { item: Item<T>, count: Int, copy_number: Int, start: Int }

// The entries around a position, from the top level down to the symbol itself. There are none at or
// past the end.
pub fn Locator.covering(self, position: Position) -> List<Cover<T>> {
  var covers = List<Cover<T>>(), outer = top, start = 0
  if position >= @summary.size() { return covers }
  loop {
    whole = @summary.grammar.range_of(outer)
    var range = Range { ..whole, at: @outline.entry_at(@offsets, whole, position - start) }
    start += @offsets.between(whole.at, range.at)
    (code, count) = @summary.grammar.next_entry(edit range) else panic("an entry starts there")

    size = @summary.grammar.size_of(code)
    copy_number = (position - start) / size
    start += copy_number * size
    covers.push(Cover { item: @summary.item_of(code), count, copy_number, start })
    if not is_phrase(code) { return covers }
    outer = id_of(code)
  }
}
