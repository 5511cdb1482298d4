// Goes straight to a position in the input.

part of sequitur

// An index of a summary's positions. It borrows the summary, so it can't be used after a push.
pub type Locator<T: Copy> {
  internal readonly summary: read Summary<T>,
  offsets: Offsets,
  outline: Outline,
}
  claim @offsets.fits(@summary.layout()), @outline.fits(@summary.layout())

// Prepares for any number of questions about positions, in time and memory that are in proportion
// to the grammar.
pub fn Summary.locator(self) -> Locator<T> {
  claim identical(result.summary, self)

  Locator { summary: self, offsets: @grammar.offsets(), outline: @grammar.outline() }
}

// The input from a position on, which is nothing if that's at or past the end.
pub fn Locator.expand_from(self, position: Position) -> Expansion<T> {
  spec input = @summary.input()

  claim identical(result.remaining(), input[min(position, input.size)..])

  Expansion { summary: @summary, cursor: @summary.grammar.cursor_at(@offsets, position) }
}

// An entry that's around a position. The position is in one of its copies, which are numbered from
// 0, and `start` is where that copy starts in the input.
pub data Cover<T: Copy> { item: Item<T>, count: Int, copy_number: Int, start: Int }

// The symbols that one copy of an item stands for.
pub spec fn Item.symbols(self) -> [T] {
  match self {
    :symbol(symbol) => [symbol]
    :phrase(phrase) => phrase.symbols()
  }
}

// Whether the copy holds a position, and reading from its start gives its item.
pub spec fn Cover.is_around(self, input: [T], position: Int) -> Bool {
  opaque

  end = @start + @item.symbols().size
  0 <= @copy_number < @count
    and 0 <= @start <= position < end <= input.size
    and identical(input[@start..end], @item.symbols())
}

// Whether a cover is a copy of one of a phrase's entries, in the copy of that phrase at `start`.
spec fn Summary.has_cover(self, outer: Int, start: Int, cover: Cover<T>) -> Bool {
  opaque

  model = @layout()
  any at in 0..model.cells.size {
    stored = model.entry_at(outer, at)
    model.has_entry(outer, at)
      and @has_entry(Entry { item: cover.item, count: cover.count }, stored)
      and cover.start
        == start
          + model.stretch(model.start_of_range(outer), at).size
          + cover.copy_number * model.text_of(stored.0).size
  }
}

// Whether the first cover is of the top level, and each of the others is of the one before.
pub spec fn Summary.has_chain(self, covers: [Cover<T>]) -> Bool {
  every n, cover in covers {
    if n == 0 {
      @has_cover(top, 0, cover)
    } else {
      covers[n - 1].item is :phrase(outer) and @has_cover(outer.id, covers[n - 1].start, cover)
    }
  }
}

// The entries around a position, from the top level down to the symbol itself. There are none at or
// past the end.
pub fn Locator.covering(self, position: Position) -> List<Cover<T>> {
  spec input = @summary.input()

  claim result.is_empty() == (position >= input.size)
  claim every cover in result { cover.is_around(input, position) }
  claim @summary.has_chain(result), result.is_empty() or result[result.size - 1].item is :symbol(_)

  var covers = List<Cover<T>>(), outer = top, start = 0
  if position >= @summary.size() { return covers }
  loop {
    // The input has a copy of `outer` at `start`, and that holds the position.
    invariant @summary.layout().has_copy(outer, start, position)
    invariant @summary.has_chain(covers)
    invariant if covers.last() is some(last) {
      last.item is :phrase(phrase) and phrase.id == outer and last.start == start
    } else {
      outer == top and start == 0
    }

    cover = @cover_in(outer, start, position)
    covers.push(cover)
    :phrase(phrase) = cover.item else return covers
    (outer, start) = (phrase.id, cover.start)
  }
}

// The entry of a phrase that's around a position, in the copy of that phrase at `start`.
fn Locator.cover_in(self, outer: PhraseId, start: Int, position: Int) -> Cover<T> {
  spec model = @summary.layout()

  proved require model.has_copy(outer, start, position)
  claim result.is_around(@summary.input(), position), @summary.has_cover(outer, start, result)
  claim if result.item is :phrase(phrase) { model.has_copy(phrase.id, result.start, position) }

  whole = @summary.grammar.range_of(outer)
  proof layout.describe_range(model, outer)
  at = @outline.entry_at(@offsets, whole, position - start, proof_only(model))
  proof layout.find_entry_copy(model, outer, at, start, position)
  var range = Range { ..whole, at }
  (code, count) = @summary.grammar.next_entry(edit range) else panic("an entry starts there")

  entry_start = start + @offsets.between(whole.at, at)
  size = @summary.grammar.size_of(code)
  copy_number = (position - entry_start) / size
  Cover {
    item: @summary.item_of(code),
    count,
    copy_number,
    start: entry_start + copy_number * size,
  }
}
