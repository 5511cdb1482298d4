// The steps of a push, each with all that the code's proof needs to know of it.

part of layout

pub spec fn empty_layout() -> Layout {
  claim result.is_finished()

  phrase = Phrase {
    start: 1,
    end: 0,
    edge: Edge {},
    inner: 0,
    last: 0,
    home: 0,
    closer: 0,
    text: [],
  }

  Layout {
    cells: [Cell { item: 0, count: 0 }],
    phrases: [phrase],
    input: [],
    offsets: [0, 0],
    seams: [Seam {}],
  }
}

// The rewrite that removes a repeated pair.
pub spec fn Layout.folded(self, twin: Twin) -> Layout {
  require @cells.size >= 2

  if @is_whole(twin) {
    if @loses_a_use(twin) { @dissolved(twin) } else { @reusing(twin) }
  } else {
    if @loses_a_use(twin) { @lengthened(twin) } else { @with_phrase(twin) }
  }
}

// Whether the cells before `limit` are those of an earlier layout, apart from their edges.
pub spec fn Layout.keeps_cells(self, earlier: Layout, limit: Int) -> Bool {
  0 <= limit <= min(@cells.size, earlier.cells.size)
    and (every at in 0..limit {
      @entry(0, at) == earlier.entry(0, at) and @is_repeat(at) == earlier.is_repeat(at)
    })
    and every id in 1..@phrases.size {
      @uses_before(limit, id) == earlier.uses_before(limit, id)
        and @uses_before(limit - 1, id) == earlier.uses_before(limit - 1, id)
    }
}

pub proof fn pending_is_valid(layout: Layout) {
  require layout.is_pending()
  claim layout.has_homes(),
    layout.is_nested(),
    layout.is_linked(),
    layout.has_seams(),
    layout.is_open()
}

pub proof fn add_entry(layout: Layout, item: Int, count: Int) {
  require layout.is_finished(), layout.has_item(item), count >= 1

  spec next = layout.with_entry(item, count)

  claim next.is_pending(), next.keeps_cells(layout, layout.cells.size)

  // As in each step, the conditions are kept one at a time.
  entry_keeps_nesting(layout, item, count)
  entry_keeps_spelling(layout, item, count)
  entry_keeps_seams(layout, item, count)
  entry_keeps_past(layout, item, count)
  entry_keeps_uniqueness(layout, item, count)
  entry_wants_no_more(layout, item, count)
  same_cells_have_same_uses(layout, next, layout.cells.size)
  same_cells_have_same_uses(layout, next, layout.cells.size - 1)
  prove next.wants_last_cells(layout.cells.size)
}

pub proof fn merge(layout: Layout) {
  require layout.is_pending(), layout.can_merge()

  spec next = layout.merged()
  spec before = layout.cells.size - 2

  claim if layout.is_repeat(before) { next.is_finished() } else { next.is_pending() }
  claim next.keeps_cells(layout, before), next.keeps_texts(layout)

  merging_keeps_nesting(layout)
  merging_keeps_spelling(layout)
  merging_keeps_seams(layout)
  merging_is_undone(layout)
  rewrite_keeps_past(layout, next)
  merging_keeps_uniqueness(layout)
  merging_wants_no_more(layout)
  same_cells_have_same_uses(layout, next, before)
  same_cells_have_same_uses(layout, next, before - 1)
  prove next.is_linked()
  prove next.wants_last_cells(before)
}

proof fn folding_is_valid(layout: Layout, twin: Twin) {
  require layout.is_valid(), layout.repeats(twin)

  spec next = layout.folded(twin)

  claim next.is_valid(), next.is_open() or not layout.is_whole(twin)

  if layout.is_whole(twin) and layout.loses_a_use(twin) {
    dissolving_keeps_nesting(layout, twin)
    dissolving_keeps_links(layout, twin)
    dissolving_keeps_spelling(layout, twin)
    dissolving_keeps_seams(layout, twin)
  } else if layout.is_whole(twin) {
    reusing_keeps_nesting(layout, twin)
    reusing_keeps_spelling(layout, twin)
    reusing_keeps_seams(layout, twin)
    prove next.is_linked()
  } else if layout.loses_a_use(twin) {
    lengthening_keeps_nesting(layout, twin)
    lengthening_keeps_links(layout, twin)
    lengthening_keeps_spelling(layout, twin)
    lengthening_keeps_seams(layout, twin)
  } else {
    new_phrase_keeps_nesting(layout, twin)
    new_phrase_keeps_links(layout, twin)
    new_phrase_keeps_spelling(layout, twin)
    new_phrase_keeps_seams(layout, twin)
  }
}

pub proof fn fold(layout: Layout, twin: Twin) {
  require layout.is_pending(), layout.repeats(twin)

  spec next = layout.folded(twin)
  spec before = layout.cells.size - 2

  claim if layout.is_whole(twin) { next.is_pending() } else { next.is_finished() }
  claim next.keeps_cells(layout, before), next.cells.size == before + 1, next.input == layout.input
  claim next.is_repeat(before) == (not layout.is_whole(twin) and layout.end_of(twin) == before)
  claim next.keeps_texts(layout)

  folding_is_valid(layout, twin)
  folding_is_undone(layout, twin)
  rewrite_keeps_past(layout, next)
  folding_keeps_texts(layout, twin)
  folding_wants_no_more(layout, twin)
  prove next.cells.size == before + 1
  twin_is_earlier(layout, twin)
  same_cells_have_same_uses(layout, next, before)
  prove every at in 2..before { next.cells_at(at) == layout.cells_at(at) }
  prove next.wants_last_cells(before)
  if not layout.is_whole(twin) {
    folding_keeps_uniqueness(layout, twin)
    prove next.phrases[next.cells[before].item / 2].home == before
  } else if layout.loses_a_use(twin) {
    dissolving_keeps_uniqueness(layout, twin)
  } else {
    reusing_keeps_uniqueness(layout, twin)
  }
}

// A push is done once the last two cells have different items, and no twin.
pub proof fn finish(layout: Layout) {
  require layout.is_pending(), not layout.can_merge()
  require every at in 2..layout.cells.size - 1 { not layout.repeats(layout.twin_at(at)) }
  claim layout.is_finished()

  last = layout.cells.size - 1
  prove every at in 2..last {
    not layout.is_wanted(at) or layout.cells_at(at) != layout.cells_at(last)
  } by {
    if layout.is_wanted(at) and layout.cells_at(at) == layout.cells_at(last) {
      pair_is_at_its_seam(layout, Twin { left: 0, at, right: 0 })
    }
  }

  if last >= 2 {
    unfold layout.pair_at(last)
    prove every at in 2..last {
      not layout.is_seam(at) or layout.pair_at(at) != layout.pair_at(last)
    }
  }
}

// What the code needs to know of a twin before it rewrites it.
pub proof fn describe_twin(layout: Layout, twin: Twin) {
  require layout.is_pending(), layout.repeats(twin)

  spec before = layout.cells.size - 2
  spec start = layout.start_of(twin)
  spec end = layout.end_of(twin)

  claim 1 <= start < twin.at < end <= before, not layout.is_repeat(before)
  claim layout.cells[before].edge == Edge {}
  claim layout.uses_before(before, layout.phrases.size) == 0
  claim if twin.left != 0 {
    layout.loses_a_use(twin) == (layout.uses_before(before, twin.left) == 0)
  }

  claim layout.stretch(start, end).size == layout.size_at(before) + layout.size_at(before + 1)
  claim layout.stretch(start, end).size <= layout.input.size
  claim if layout.loses_a_use(twin) {
    twin.left == layout.phrases.size - 1
      and layout.phrases[twin.left].end == twin.at
      and layout.cells[before].count == 1
  }

  twin_is_earlier(layout, twin)
  uses_start_at_home(layout, before, layout.phrases.size)
  if twin.left != 0 { uses_start_at_home(layout, before, twin.left) }
  twin_spells_last_cells(layout, twin)
  stretches_join(layout, before, before + 1, before + 2)
}

// The number of symbols that a cell expands to.
pub spec fn Layout.size_at(self, at: Int) -> Int {
  (item, count) = @entry(0, at)
  @text_of(item).size * count
}

// The phrases and cells that a rewrite edits are there, and are different ones.
pub proof fn describe_links(layout: Layout, twin: Twin) {
  require layout.is_pending(), layout.repeats(twin)

  spec start = layout.start_of(twin)

  claim not layout.is_repeat(start), 0 <= layout.ring_owner(twin) < layout.phrases.size
  claim twin.left == 0 or twin.left != twin.right
  claim layout.right_edge(twin).closes < layout.phrases.size < layout.cells.size
  claim if layout.loses_a_use(twin) {
    Phrase { edge, inner, last, text, .. } = layout.phrases[twin.left]
    0 <= last < twin.left
      and 0 <= edge.opens < twin.left
      and start < twin.at - 1
      and text.size == layout.size_at(layout.cells.size - 2)
      and (if last == 0 {
        layout.edge_of(0, twin.at - 1).closes == twin.left and not layout.is_repeat(twin.at - 1)
      } else {
        last != twin.right
      })
      and (layout.edge_of(0, start).opens == twin.left
        or (1 <= inner < twin.left and inner != last))
      and layout.edge_of(0, start).opens != 0
  }

  unfold layout.is_pending()
  twin_is_earlier(layout, twin)
  pair_has_neighbors(layout, twin)
  numbers_are_bounded(layout)
}

pub proof fn cells_are_a_twin(layout: Layout, at: Int) {
  spec last = layout.cells.size - 1

  require layout.is_pending(), 0 < at < last, layout.cells_at(at) == layout.cells_at(last)
  require layout.entry(0, at - 1).0 != layout.entry(0, at).0

  claim if not layout.is_repeat(at - 1)
      and layout.cells[at - 1].edge.closes == 0
      and layout.cells[at].edge.opens == 0 {
    layout.repeats(Twin { left: 0, at, right: 0 })
  }
}
