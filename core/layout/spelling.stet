// Each rewrite leaves the cells expanding to the input.

part of layout

pub proof fn copies_join(text: [Int], first: Int, second: Int) {
  require first >= 0, second >= 0
  claim copies(text, first) + copies(text, second) == copies(text, first + second)

  if first > 0 { copies_join(text, first - 1, second) }
}

// The copy of a text that holds an offset.
pub proof fn find_copy(text: [Int], count: Int, offset: Int) {
  require 0 <= offset < copies(text, count).size

  claim text.size > 0
  claim 0 <= offset / text.size < count
  claim offset / text.size * text.size <= offset < offset / text.size * text.size + text.size
}

proof fn read_copy(text: [Int], count: Int, number: Int) {
  require 0 <= number < count
  claim 0 <= number * text.size, number * text.size + text.size <= copies(text, count).size
  claim copies(text, count)[number * text.size..number * text.size + text.size] == text

  copies_join(text, number, count - number)
}

proof fn stretches_join(layout: Layout, start: Int, middle: Int, end: Int) {
  require layout.has_offsets(), 1 <= start <= middle <= end <= layout.cells.size
  claim layout.stretch(start, middle) + layout.stretch(middle, end) == layout.stretch(start, end)
}

// A first use covers as many copies of its phrase as its count says.
proof fn first_use_spells(layout: Layout, id: Int) {
  require layout.has_homes(), layout.spells_input(), 1 <= id < layout.phrases.size

  spec phrase = layout.phrases[id]

  claim layout.stretch(phrase.start, phrase.stop()) == copies(phrase.text, layout.first_count(id))

  stretches_join(layout, phrase.start, phrase.end, phrase.stop())
}

proof fn twin_spells_last_cells(layout: Layout, twin: Twin) {
  require layout.has_homes(), layout.spells_input(), layout.repeats(twin)

  spec size = layout.cells.size
  spec start = layout.start_of(twin)
  spec end = layout.end_of(twin)

  claim layout.stretch(start, end) == layout.stretch(size - 2, size)

  if twin.left != 0 { first_use_spells(layout, twin.left) }
  prove layout.stretch(twin.at, end) == layout.stretch(size - 1, size)
}

proof fn rewrite_keeps_stretches(layout: Layout, next: Layout) {
  require layout.has_offsets(), layout.cells.size >= 3, next.cells.size == layout.cells.size - 1
  require next == layout.rewritten(next.cells, next.phrases, next.seams)

  spec last = next.cells.size - 1

  claim next.has_offsets()
  claim next.stretch(last, last + 1) == layout.stretch(last, last + 2)
  claim every end in 1..=last {
    every start in 1..=end { next.stretch(start, end) == layout.stretch(start, end) }
  }
}

proof fn entry_keeps_spelling(layout: Layout, item: Int, count: Int) {
  require layout.has_homes(), layout.spells_input(), layout.has_item(item), count >= 1

  spec next = layout.with_entry(item, count)

  claim next.spells_input()
}

proof fn merging_keeps_spelling(layout: Layout) {
  require layout.has_homes(), layout.spells_input(), layout.can_merge()

  spec next = layout.merged()
  spec size = layout.cells.size

  claim next.spells_input()

  (before, last) = (layout.cells[size - 2], layout.cells[size - 1])
  rewrite_keeps_stretches(layout, next)
  copies_join(layout.text_of(last.item), before.count, last.count)
}

proof fn reusing_keeps_spelling(layout: Layout, twin: Twin) {
  require layout.is_valid(), layout.repeats(twin), layout.is_whole(twin)

  spec next = layout.reusing(twin)

  claim next.spells_input()

  whole_twin_is_a_phrase(layout, twin)
  twin_spells_last_cells(layout, twin)
  rewrite_keeps_stretches(layout, next)
}

proof fn new_phrase_keeps_spelling(layout: Layout, twin: Twin) {
  require layout.is_valid(), layout.repeats(twin)

  spec next = layout.with_phrase(twin)

  claim next.spells_input()

  twin_is_earlier(layout, twin)
  twin_spells_last_cells(layout, twin)
  rewrite_keeps_stretches(layout, next)
}

proof fn lengthening_keeps_spelling(layout: Layout, twin: Twin) {
  require layout.is_valid(), layout.repeats(twin), layout.loses_a_use(twin)

  spec next = layout.lengthened(twin)

  claim next.spells_input()

  twin_is_earlier(layout, twin)
  twin_spells_last_cells(layout, twin)
  rewrite_keeps_stretches(layout, next)
}

proof fn dissolving_keeps_spelling(layout: Layout, twin: Twin) {
  require layout.is_valid(), layout.repeats(twin), layout.is_whole(twin), layout.loses_a_use(twin)

  spec next = layout.dissolved(twin)

  claim next.spells_input()

  twin_is_earlier(layout, twin)
  whole_twin_is_a_phrase(layout, twin)
  twin_spells_last_cells(layout, twin)
  rewrite_keeps_stretches(layout, next)
}
