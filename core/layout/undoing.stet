// Without its last cell, a layout is the finished one that it was made from.

part of layout

// Whether the layout keeps the rules without its last cell, and without the one before, and so on.
spec fn Layout.has_past(self) -> Bool {
  opaque

  decreases @cells.size

  @cells.size <= 1 or (@without_last_cell().keeps_rules() and @without_last_cell().has_past())
}

pub spec fn Layout.ends_with_home(self) -> Bool {
  @phrases.size >= 2 and @phrases[@phrases.size - 1].home == @cells.size - 1
}

// The layout without its last cell, or the symbols that it covers, or the phrase that it made.
pub spec fn Layout.without_last_cell(self) -> Layout {
  opaque

  require @cells.size >= 1
  claim result.cells.size == @cells.size - 1

  last = @cells.size - 1
  shorter = Layout {
    cells: @cells[..last],
    phrases: @phrases,
    input: @input[..min(max(@offset(last), 0), @input.size)],
    offsets: @offsets[..max(@offsets.size - 1, 0)],
    seams: @seams[..max(@seams.size - 1, 0)],
  }

  if not @ends_with_home() { return shorter }
  id = @phrases.size - 1
  Phrase { start, end, edge, inner, .. } = @phrases[id]
  closer = @phrases[id].last
  opener = @opener(id)
  owner = if edge.opens != 0 { edge.opens } else { @edge_of(0, start).opens }
  first = Mark { first_use: opener, at: start, edge: Edge { opens: edge.opens } }
  second = Mark { first_use: closer, at: end - 1, edge: Edge { closes: edge.closes } }
  Layout {
    ..shorter,
    cells: @cells_after(last, first, second),
    phrases: @phrases_after(id, first, second, (owner, inner), (edge.closes, closer)),
    seams: @seams_after(
      (if edge.opens == 0 { start } else { 0 }, opener),
      (if edge.closes == 0 { end } else { 0 }, closer),
      (0, 0),
    ),
  }
}

// The first use that's a phrase's first entry, or 0 if that's a cell.
spec fn Layout.opener(self, id: Int) -> Int {
  require 0 <= id < @phrases.size

  if @edge_of(0, @phrases[id].start).opens == id { 0 } else { @phrases[id].inner }
}

pub proof fn describe_last_cell(layout: Layout) {
  spec last = layout.cells.size - 1
  spec item = layout.entry(0, last).0

  require layout.is_finished()

  claim layout.ends_with_home()
    == (item % 2 == 0 and item > 0 and layout.uses_before(last, item / 2) == 0)

  if item % 2 == 0 and item > 0 { uses_start_at_home(layout, last, item / 2) }
}

proof fn entry_keeps_past(layout: Layout, item: Int, count: Int) {
  require layout.keeps_rules(), layout.has_past()

  spec next = layout.with_entry(item, count)

  claim next.has_past()
}

// Whether a rewrite of the last two cells goes away with the cell that it leaves.
spec fn is_undone(layout: Layout, next: Layout) -> Bool {
  layout.cells.size >= 3
    and next.cells.size == layout.cells.size - 1
    and next.without_last_cell() == layout.without_last_cell().without_last_cell()
}

proof fn rewrite_keeps_past(layout: Layout, next: Layout) {
  require layout.has_past(), is_undone(layout, next)
  claim next.has_past()
}

proof fn merging_is_undone(layout: Layout) {
  require layout.has_homes(), layout.has_offsets(), layout.can_merge()
  require layout.seams.size == layout.cells.size
  claim is_undone(layout, layout.merged())
}

proof fn reusing_is_undone(layout: Layout, twin: Twin) {
  require layout.is_valid(), layout.repeats(twin), layout.is_whole(twin)
  require not layout.loses_a_use(twin)
  claim is_undone(layout, layout.reusing(twin))

  twin_is_earlier(layout, twin)
}

proof fn dissolving_is_undone(layout: Layout, twin: Twin) {
  require layout.is_valid(), layout.repeats(twin), layout.is_whole(twin), layout.loses_a_use(twin)
  claim is_undone(layout, layout.dissolved(twin))

  twin_is_earlier(layout, twin)
  (now, was) =
    (layout.dissolved(twin).without_last_cell(), layout.without_last_cell().without_last_cell())
  prove now.cells == was.cells
  prove now.phrases == was.phrases
  prove now.seams == was.seams
}

// The links that a rewrite replaces can be worked out again from the twin.
proof fn twin_is_linked(layout: Layout, twin: Twin) {
  require layout.has_homes(), layout.is_nested(), layout.is_linked(), layout.is_pair(twin)

  spec owner = layout.ring_owner(twin)
  spec closed = layout.right_edge(twin).closes

  claim twin.left == 0
    or (1 <= owner < layout.phrases.size and layout.phrases[owner].inner == twin.left)
  claim closed == 0
    or (1 <= closed < layout.phrases.size and layout.phrases[closed].closer == twin.right)

  edges_are_unique(layout)
}

proof fn new_phrase_is_undone(layout: Layout, twin: Twin) {
  require layout.is_valid(), layout.repeats(twin), not layout.is_whole(twin)
  require not layout.loses_a_use(twin)

  spec next = layout.with_phrase(twin)

  claim is_undone(layout, next)

  twin_is_earlier(layout, twin)
  pair_is_at_its_seam(layout, twin)
  pair_has_neighbors(layout, twin)
  twin_is_linked(layout, twin)
  (now, was) = (next.without_last_cell(), layout.without_last_cell().without_last_cell())
  prove next.opener(layout.phrases.size) == twin.left
  prove was.phrases == layout.phrases, now.phrases.size == was.phrases.size
  prove now.cells == was.cells
  prove every id in 0..now.phrases.size { now.phrases[id].edge == was.phrases[id].edge }
  prove every id in 0..now.phrases.size { now.phrases[id].inner == was.phrases[id].inner }
  prove every id in 0..now.phrases.size { now.phrases[id] == was.phrases[id] }
  prove every at in 0..now.seams.size { now.seams[at] == was.seams[at] }
}

proof fn lengthening_is_undone(layout: Layout, twin: Twin) {
  require layout.is_valid(), layout.repeats(twin), not layout.is_whole(twin)
  require layout.loses_a_use(twin)

  spec next = layout.lengthened(twin)

  claim is_undone(layout, next)

  twin_is_earlier(layout, twin)
  pair_is_at_its_seam(layout, twin)
  pair_has_neighbors(layout, twin)
  twin_is_linked(layout, twin)
  (now, was) = (next.without_last_cell(), layout.without_last_cell().without_last_cell())
  prove next.opener(twin.left) == layout.without_last_cell().opener(twin.left)
  prove now.phrases.size == was.phrases.size == twin.left
  prove now.cells == was.cells
  prove every id in 0..now.phrases.size { now.phrases[id].edge == was.phrases[id].edge }
  prove every id in 0..now.phrases.size { now.phrases[id].inner == was.phrases[id].inner }
  prove every id in 0..now.phrases.size { now.phrases[id].closer == was.phrases[id].closer }
  prove every id in 0..now.phrases.size { now.phrases[id] == was.phrases[id] }
  prove every at in 0..now.seams.size { now.seams[at] == was.seams[at] }
}

proof fn folding_is_undone(layout: Layout, twin: Twin) {
  require layout.is_valid(), layout.repeats(twin)
  claim is_undone(layout, layout.folded(twin))

  if layout.is_whole(twin) {
    if layout.loses_a_use(twin) {
      dissolving_is_undone(layout, twin)
    } else {
      reusing_is_undone(layout, twin)
    }
  } else {
    if layout.loses_a_use(twin) {
      lengthening_is_undone(layout, twin)
    } else {
      new_phrase_is_undone(layout, twin)
    }
  }
}

// All that the code needs to know to remove the last cell.
pub proof fn remove_last_cell(layout: Layout) {
  require layout.is_finished(), layout.cells.size >= 3

  spec next = layout.without_last_cell()
  spec last = layout.cells.size - 1

  claim next.is_finished(), next.keeps_cells(layout, last)
  claim next.phrases.size == layout.phrases.size - Int(layout.ends_with_home())
  claim every id in 1..next.phrases.size { next.phrases[id].text == layout.phrases[id].text }
  claim layout.input == next.input + layout.spelled([layout.entry(0, last)])
  claim layout.input.size == next.input.size + layout.size_at(last),
    layout.has_item(layout.cells[last].item)

  prove next.keeps_rules(), next.has_past()
  same_cells_have_same_uses(layout, next, last)
  same_cells_have_same_uses(layout, next, last - 1)
}

// One more than the id of the last phrase, unless the last cell has just made or lengthened that.
pub spec fn Layout.lasting_phrases(self) -> Int {
  @phrases.size - Int(@ends_with_home() and @entry(0, @cells.size - 1).1 == 1)
}

// Whether those phrases stand for what they did in an earlier layout.
pub spec fn Layout.keeps_texts(self, earlier: Layout) -> Bool {
  @lasting_phrases() <= earlier.phrases.size
    and every id in 1..@lasting_phrases() { @phrases[id].text == earlier.phrases[id].text }
}

proof fn folding_keeps_texts(layout: Layout, twin: Twin) {
  require layout.has_homes(), layout.repeats(twin)
  claim layout.folded(twin).keeps_texts(layout)
}

// The symbols that some entries stand for.
pub spec fn Layout.spelled(self, entries: [(Int, Int)]) -> [Int] {
  opaque

  (item, count) = entries.last() else return []
  @spelled(entries[..entries.size - 1]) + copies(@text_of(item), count)
}

pub proof fn spellings_join(layout: Layout, first: [(Int, Int)], second: [(Int, Int)]) {
  claim layout.spelled(first + second) == layout.spelled(first) + layout.spelled(second)

  if second.size > 0 { spellings_join(layout, first, second[..second.size - 1]) }
}

pub proof fn pending_phrases_last(layout: Layout) {
  require layout.is_pending()
  claim layout.lasting_phrases() == layout.phrases.size
}

// The phrases and cells that removing the newest phrase edits are there, and are different ones.
pub proof fn describe_newest_phrase(layout: Layout) {
  require layout.is_finished(), layout.ends_with_home()

  spec id = layout.phrases.size - 1
  spec phrase = layout.phrases[id]
  spec innermost = layout.edge_of(0, phrase.start).opens

  claim 1 <= phrase.start < phrase.end - 1, phrase.end < layout.cells.size
  claim 0 <= phrase.last < id, 0 <= phrase.edge.opens < id, 0 <= phrase.edge.closes < id
  claim 1 <= innermost <= id, not layout.is_repeat(phrase.start)
  claim innermost == id or (1 <= phrase.inner < id and phrase.inner != phrase.last)
  claim if phrase.last == 0 {
    layout.edge_of(0, phrase.end - 1).closes == id and not layout.is_repeat(phrase.end - 1)
  }
}

pub proof fn spell_one_more(layout: Layout, entries: [(Int, Int)], entry: (Int, Int)) {
  spec text = copies(layout.text_of(entry.0), entry.1)

  claim layout.spelled(entries + [entry]) == layout.spelled(entries) + text
  claim layout.spelled([entry]) == text, layout.spelled([]).is_empty()
}

// The copies of the last entry can be spelled in two parts.
pub proof fn spell_in_parts(
  layout: Layout,
  entries: [(Int, Int)],
  item: Int,
  first: Int,
  second: Int,
) {
  require first >= 0, second >= 0

  spec start = if first == 0 { entries } else { entries + [(item, first)] }

  claim layout.spelled(entries + [(item, first + second)])
    == layout.spelled(start) + layout.spelled([(item, second)])

  copies_join(layout.text_of(item), first, second)
}

pub proof fn remove_last_cells(layout: Layout) {
  require layout.is_finished(), layout.cells.size >= 4

  spec last = layout.cells.size - 1
  spec next = layout.without_last_cell().without_last_cell()

  claim layout.input
    == next.input + layout.spelled([layout.entry(0, last - 1), layout.entry(0, last)])
  claim next.phrases.size <= layout.phrases.size
  claim every id in 1..next.phrases.size { next.phrases[id].text == layout.phrases[id].text }

  remove_last_cell(layout)
  remove_last_cell(layout.without_last_cell())
  spell_one_more(layout, [], layout.entry(0, last - 1))
}

// A first use has the same item as its phrase's home.
pub proof fn entry_is_in_a_cell(layout: Layout, outer: Int, at: Int) {
  require layout.is_finished(), layout.has_entry(outer, at)
  claim any cell in 0..layout.cells.size { layout.cells[cell].item == layout.entry_at(outer, at).0 }
}
