// What a reader of a finished layout relies on.

part of layout

pub spec fn Layout.has_item(self, item: Int) -> Bool {
  item >= 1 and (item % 2 == 1 or item / 2 < @phrases.size)
}

// The range of a phrase, or if that's 0, of the top level.
pub spec fn Layout.start_of_range(self, id: Int) -> Int {
  if 1 <= id < @phrases.size { @phrases[id].start } else { 1 }
}

pub spec fn Layout.end_of_range(self, id: Int) -> Int {
  if 1 <= id < @phrases.size { @phrases[id].end } else { @cells.size }
}

pub spec fn Layout.text_of_range(self, id: Int) -> [Int] {
  if 1 <= id < @phrases.size { @phrases[id].text } else { @input }
}

pub proof fn describe_range(layout: Layout, id: Int) {
  spec start = layout.start_of_range(id)
  spec end = layout.end_of_range(id)

  require layout.is_finished()

  claim 1 <= start <= end <= layout.cells.size,
    layout.stretch(start, end) == layout.text_of_range(id)
  claim any at in 0..=layout.input.size {
    at + layout.text_of_range(id).size <= layout.input.size
      and layout.text_of_range(id) == layout.input[at..at + layout.text_of_range(id).size]
  }

  unfold layout.is_finished()
  stretch_is_input(layout, start, end)
}

// A cell expands to copies of its item. If that's a phrase, it's written out earlier.
pub proof fn describe_cell(layout: Layout, at: Int) {
  require layout.is_finished(), 1 <= at < layout.cells.size

  spec cell = layout.cells[at]

  claim layout.has_item(cell.item),
    cell.count >= 1,
    cell.item % 2 == 1 or layout.end_of_range(cell.item / 2) <= at
  claim layout.stretch(at, at + 1) == copies(layout.text_of(cell.item), cell.count)

  unfold layout.is_finished()
}

pub proof fn split_stretch(layout: Layout, start: Int, middle: Int, end: Int) {
  require layout.is_finished(), 1 <= start <= middle <= end <= layout.cells.size
  claim layout.stretch(start, end) == layout.stretch(start, middle) + layout.stretch(middle, end)
  claim layout.stretch(end, end).is_empty()

  unfold layout.is_finished()
  stretches_join(layout, start, middle, end)
  stretch_is_input(layout, end, end)
}

// The largest phrase that starts at a cell and is inside the phrase `outer`, or else 0.
pub spec fn Layout.first_use_at(self, outer: Int, at: Int) -> Int {
  innermost = @edge_of(0, at).opens
  if innermost == outer or not (1 <= innermost < @phrases.size) { return 0 }
  if 1 <= outer < @phrases.size and @phrases[outer].start == at {
    @phrases[outer].inner
  } else {
    @phrases[innermost].inner
  }
}

pub spec fn Layout.is_written_in(self, id: Int, start: Int, end: Int) -> Bool {
  1 <= id < @phrases.size and @phrases[id].start == start and @phrases[id].stop() <= end
}

pub proof fn describe_first_use(layout: Layout, outer: Int, at: Int) {
  spec id = layout.first_use_at(outer, at)
  spec end = layout.end_of_range(outer)

  claim if layout.is_finished()
      and 0 <= outer < layout.phrases.size
      and layout.start_of_range(outer) <= at < end {
    1 <= at < layout.cells.size
      and 0 <= layout.cells[at].edge.opens < layout.phrases.size
      and (not layout.is_repeat(at) or layout.cells[at].edge.opens == 0)
      and (id == 0 or layout.is_written_in(id, at, end))
  }

  unfold layout.is_finished()
}

pub proof fn describe_inner_phrase(layout: Layout, id: Int, start: Int, end: Int) {
  claim if layout.is_finished() and layout.is_written_in(id, start, end) {
    phrase = layout.phrases[id]
    1 <= start < phrase.end < layout.cells.size
      and not layout.is_repeat(start)
      and phrase.text == layout.stretch(start, phrase.end)
      and (layout.cells[start].edge.opens == id or layout.is_written_in(phrase.inner, start, end))
  }

  unfold layout.is_finished()
}
