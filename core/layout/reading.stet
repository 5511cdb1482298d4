// What a reader of a finished layout relies on.

part of layout

pub spec fn Layout.has_item(self, item: Int) -> Bool {
  item >= 1 and (item % 2 == 1 or item / 2 < @phrases.size)
}

// The range of a phrase, or if that's 0, of the top level.
pub spec fn Layout.start_of_range(self, id: Int) -> Int {
  if 1 <= id < @phrases.size { @phrases[id].start } else { 1 }
}

pub spec fn Layout.end_of_range(self, id: Int) -> Int {
  if 1 <= id < @phrases.size { @phrases[id].end } else { @cells.size }
}

pub spec fn Layout.text_of_range(self, id: Int) -> [Int] {
  if 1 <= id < @phrases.size { @phrases[id].text } else { @input }
}

pub proof fn describe_range(layout: Layout, id: Int) {
  spec start = layout.start_of_range(id)
  spec end = layout.end_of_range(id)

  require layout.is_finished()

  claim 1 <= start <= end <= layout.cells.size,
    layout.stretch(start, end) == layout.text_of_range(id)
  claim any at in 0..=layout.input.size {
    at + layout.text_of_range(id).size <= layout.input.size
      and layout.text_of_range(id) == layout.input[at..at + layout.text_of_range(id).size]
  }
}

// A cell expands to copies of its item. If that's a phrase, it's written out earlier.
pub proof fn describe_cell(layout: Layout, at: Int) {
  require layout.is_finished(), 1 <= at < layout.cells.size

  spec cell = layout.cells[at]

  claim layout.has_item(cell.item),
    cell.count >= 1,
    cell.item % 2 == 1 or layout.end_of_range(cell.item / 2) <= at
  claim layout.stretch(at, at + 1) == copies(layout.text_of(cell.item), cell.count)
}

pub proof fn split_stretch(layout: Layout, start: Int, middle: Int, end: Int) {
  require layout.is_finished(), 1 <= start <= middle <= end <= layout.cells.size
  claim layout.stretch(start, end) == layout.stretch(start, middle) + layout.stretch(middle, end)
  claim layout.stretch(end, end).is_empty()
}

pub proof fn phrase_has_symbols(layout: Layout, id: Int) {
  require layout.is_finished(), 1 <= id < layout.phrases.size
  claim layout.text_of_range(id).size > 0
}

pub proof fn measure_stretch(layout: Layout, start: Int, end: Int) {
  require layout.is_finished(), 1 <= start <= end <= layout.cells.size
  claim layout.offsets.size == layout.cells.size + 1, layout.offsets[1] == 0
  claim layout.stretch(start, end).size == layout.offsets[end] - layout.offsets[start]
}

// The largest phrase that starts at a cell and is inside the phrase `outer`, or else 0.
pub spec fn Layout.first_use_at(self, outer: Int, at: Int) -> Int {
  innermost = @edge_of(0, at).opens
  if innermost == outer or not (1 <= innermost < @phrases.size) { return 0 }
  if 1 <= outer < @phrases.size and @phrases[outer].start == at {
    @phrases[outer].inner
  } else {
    @phrases[innermost].inner
  }
}

pub spec fn Layout.is_written_in(self, id: Int, start: Int, end: Int) -> Bool {
  1 <= id < @phrases.size and @phrases[id].start == start and @phrases[id].stop() <= end
}

pub proof fn describe_first_use(layout: Layout, outer: Int, at: Int) {
  spec id = layout.first_use_at(outer, at)
  spec end = layout.end_of_range(outer)

  claim if layout.is_finished()
      and 0 <= outer < layout.phrases.size
      and layout.start_of_range(outer) <= at < end {
    1 <= at < layout.cells.size
      and 0 <= layout.cells[at].edge.opens < layout.phrases.size
      and (not layout.is_repeat(at) or layout.cells[at].edge.opens == 0)
      and (id == 0 or layout.is_written_in(id, at, end))
  }

  unfold layout.is_finished()
}

pub proof fn describe_inner_phrase(layout: Layout, id: Int, start: Int, end: Int) {
  claim if layout.is_finished() and layout.is_written_in(id, start, end) {
    phrase = layout.phrases[id]
    1 <= start < phrase.end < layout.cells.size
      and not layout.is_repeat(start)
      and phrase.text == layout.stretch(start, phrase.end)
      and (layout.cells[start].edge.opens == id or layout.is_written_in(phrase.inner, start, end))
  }
}

// Whether an entry of the phrase `outer` starts at a cell, or else the phrase ends there.
pub spec fn Layout.is_at_entry(self, outer: Int, at: Int) -> Bool {
  opaque

  (start, end) = (@start_of_range(outer), @end_of_range(outer))
  at == end or every id in 1..@phrases.size {
    phrase = @phrases[id]
    at <= phrase.start
      or phrase.stop() <= at
      or (outer != 0 and phrase.start <= start and end <= phrase.end)
  }
}

// The item and the count of that entry.
pub spec fn Layout.entry_at(self, outer: Int, at: Int) -> (Int, Int) {
  @entry(@first_use_at(outer, at), at)
}

pub spec fn Layout.after_entry(self, outer: Int, at: Int) -> Int {
  id = @first_use_at(outer, at)
  if 1 <= id < @phrases.size { @phrases[id].stop() } else { at + 1 }
}

pub proof fn range_starts_with_an_entry(layout: Layout, outer: Int) {
  require layout.is_finished()
  claim if 0 <= outer < layout.phrases.size {
    layout.is_at_entry(outer, layout.start_of_range(outer))
  }
}

pub spec fn Layout.has_entry(self, outer: Int, at: Int) -> Bool {
  0 <= outer < @phrases.size
    and @start_of_range(outer) <= at < @end_of_range(outer)
    and @is_at_entry(outer, at)
}

// No phrase inside `outer` is around the entry, so the next one starts where it stops.
proof fn entry_is_outermost(layout: Layout, outer: Int, at: Int) {
  spec id = layout.first_use_at(outer, at)
  spec next = layout.after_entry(outer, at)
  spec start = layout.start_of_range(outer)
  spec end = layout.end_of_range(outer)

  require layout.has_homes(), layout.is_nested(), layout.is_linked(), layout.has_entry(outer, at)

  claim 0 <= id < layout.phrases.size, at < next <= end, not layout.is_repeat(at)
  claim id == 0 or layout.phrases[id].start == at
  claim layout.is_at_entry(outer, next), outer == 0 or at != start or next < end
  claim at == start or layout.edge_of(id, at).opens == 0
  claim next == end or (layout.edge_of(id, at).closes == 0 and not layout.is_repeat(next))

  prove layout.edge_of(id, at).opens == if at == start { outer } else { 0 }
  prove every other in 1..layout.phrases.size {
    phrase = layout.phrases[other]
    phrase.start != at
      or phrase.stop() <= next
      or (outer != 0 and at == start and end <= phrase.end)
  }
}

// Going through a phrase's entries expands it, and meets the pairs at its seams.
pub proof fn describe_entry(layout: Layout, outer: Int, at: Int) {
  spec entry = layout.entry_at(outer, at)
  spec next = layout.after_entry(outer, at)
  spec id = layout.first_use_at(outer, at)

  require layout.is_finished(), layout.has_entry(outer, at)

  claim layout.has_homes(), 0 <= id < layout.phrases.size
  claim 1 <= at < next <= layout.end_of_range(outer) <= layout.cells.size,
    layout.is_at_entry(outer, next)
  claim layout.has_item(entry.0), entry.1 >= 1
  claim outer == 0 or at != layout.start_of_range(outer) or next < layout.end_of_range(outer)
  claim layout.stretch(at, next) == copies(layout.text_of(entry.0), entry.1)
  claim at == layout.start_of_range(outer) or layout.pair_at(at).right == entry
  claim next == layout.end_of_range(outer) or layout.pair_at(next).left == entry

  entry_is_outermost(layout, outer, at)
  if id != 0 { first_use_spells(layout, id) }
  if at != layout.start_of_range(outer) {
    pair_is_unbroken(layout, layout.twin_at(at))
    prove layout.twin_at(at).right == id
  }

  if next != layout.end_of_range(outer) {
    pair_is_unbroken(layout, layout.twin_at(next))
    prove layout.twin_at(next).left == id
    unfold layout.pair_at(next)
  }
}

// An entry adds its copies to the part of its phrase that comes before it.
pub proof fn pass_entry(layout: Layout, outer: Int, at: Int) {
  spec start = layout.start_of_range(outer)
  spec end = layout.end_of_range(outer)
  spec entry = layout.entry_at(outer, at)
  spec next = layout.after_entry(outer, at)
  spec text = copies(layout.text_of(entry.0), entry.1)

  require layout.is_finished(), layout.has_entry(outer, at)

  claim layout.has_item(entry.0), entry.1 >= 1, at < next <= end, layout.is_at_entry(outer, next)
  claim layout.stretch(start, next) == layout.stretch(start, at) + text
  claim layout.stretch(at, end) == text + layout.stretch(next, end)
  claim layout.text_of_range(outer) == layout.stretch(start, next) + layout.stretch(next, end)

  describe_range(layout, outer)
  describe_entry(layout, outer, at)
  split_stretch(layout, start, at, next)
  split_stretch(layout, at, next, end)
}

// Whether the input has a copy of a phrase, or of the top level, that starts there and holds a
// position.
pub spec fn Layout.has_copy(self, id: Int, start: Int, position: Int) -> Bool {
  0 <= id < @phrases.size and @has_text(@text_of_range(id), start, position)
}

pub spec fn Layout.has_text(self, text: [Int], start: Int, position: Int) -> Bool {
  0 <= start <= position < start + text.size <= @input.size
    and @input[start..start + text.size] == text
}

// If an entry of a copy of a phrase holds a position, so does a copy of that entry's item.
pub proof fn find_entry_copy(layout: Layout, outer: Int, at: Int, start: Int, position: Int) {
  spec first = layout.start_of_range(outer)
  spec next = layout.after_entry(outer, at)
  spec entry = layout.entry_at(outer, at)
  spec text = layout.text_of(entry.0)
  spec entry_start = start + layout.stretch(first, at).size

  require layout.is_finished(), layout.has_entry(outer, at), layout.has_copy(outer, start, position)
  require layout.offsets[at] <= layout.offsets[first] + position - start < layout.offsets[next]

  claim layout.has_item(entry.0), text.size > 0, 1 <= first
  claim entry_start == start + layout.offsets[at] - layout.offsets[first], entry_start <= position
  claim 0 <= (position - entry_start) / text.size < entry.1
  claim layout.has_text(
    text,
    entry_start + (position - entry_start) / text.size * text.size,
    position,
  )

  describe_range(layout, outer)
  describe_entry(layout, outer, at)
  measure_stretch(layout, first, at)
  split_stretch(layout, at, next, layout.end_of_range(outer))
  read_copy(text, entry.1, (position - entry_start) / text.size)
}

// Whether a cell is between two entries of a phrase.
pub spec fn Layout.is_between_entries(self, outer: Int, at: Int) -> Bool {
  @has_entry(outer, at) and at != @start_of_range(outer)
}

// Neighbors have different items, and no two places have the same pair.
pub proof fn pairs_differ(layout: Layout, outer: Int, at: Int, other_outer: Int, other_at: Int) {
  require layout.is_finished()
  claim if layout.is_between_entries(outer, at) {
    layout.pair_at(at).left.0 != layout.pair_at(at).right.0
  }

  claim if layout.is_between_entries(outer, at)
      and layout.is_between_entries(other_outer, other_at) {
    (outer == other_outer and at == other_at) or layout.pair_at(at) != layout.pair_at(other_at)
  }

  if layout.is_between_entries(outer, at) { prove layout.is_seam(at) }
  if layout.is_between_entries(other_outer, other_at) { prove layout.is_seam(other_at) }
}

pub proof fn phrase_is_used_again(layout: Layout, id: Int) {
  spec last = layout.cells.size - 1

  require layout.is_finished()

  claim if 1 <= id < layout.phrases.size {
    layout.uses_before(last + 1, id) >= 1 and layout.cells[0].item == 0
  }

  if id >= 1 { uses_start_at_home(layout, last + 1, id) }
}
