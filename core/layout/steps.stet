// The steps of a push, each with all that the code's proof needs to know of it.

part of layout

pub spec fn empty_layout() -> Layout {
  claim result.is_finished()

  phrase = Phrase {
    start: 1,
    end: 0,
    edge: Edge {},
    inner: 0,
    last: 0,
    home: 0,
    closer: 0,
    text: [],
  }

  Layout {
    cells: [Cell { item: 0, count: 0 }],
    phrases: [phrase],
    input: [],
    offsets: [0, 0],
    seams: [Seam {}],
  }
}

// The rewrite that removes a repeated pair.
pub spec fn Layout.folded(self, twin: Twin) -> Layout {
  require @cells.size >= 2

  if @is_whole(twin) {
    if @loses_a_use(twin) { @dissolved(twin) } else { @reusing(twin) }
  } else {
    if @loses_a_use(twin) { @lengthened(twin) } else { @with_phrase(twin) }
  }
}

pub proof fn add_symbol(layout: Layout, symbol: Int) {
  require layout.is_finished(), symbol >= 0

  spec next = layout.with_symbol(symbol)

  claim next.is_pending(), next.needs_no_more(layout, layout.cells.size)

  unfold layout.is_finished()
  unfold next.is_pending()
  symbol_keeps_nesting(layout, symbol)
  symbol_keeps_spelling(layout, symbol)
  symbol_keeps_seams(layout, symbol)
  symbol_keeps_uniqueness(layout, symbol)
  symbol_wants_no_more(layout, symbol)
  prove next.is_linked()
  prove next.wants_last_cells(layout.cells.size)
}

pub proof fn merge(layout: Layout) {
  require layout.is_pending(), layout.can_merge()

  spec next = layout.merged()
  spec before = layout.cells.size - 2

  claim if layout.is_repeat(before) { next.is_finished() } else { next.is_pending() }
  claim next.needs_no_more(layout, before)

  unfold layout.is_pending()
  unfold next.is_pending()
  unfold next.is_finished()
  merging_keeps_nesting(layout)
  merging_keeps_spelling(layout)
  merging_keeps_seams(layout)
  merging_keeps_uniqueness(layout)
  merging_wants_no_more(layout)
  prove next.is_linked()
  prove next.wants_last_cells(before)
  prove if layout.is_repeat(before) { next.wants_last_cells(before + 1) }
}

proof fn folding_is_valid(layout: Layout, twin: Twin) {
  require layout.is_valid(), layout.repeats(twin)

  spec next = layout.folded(twin)

  claim next.is_valid(), next.is_open() or not layout.is_whole(twin)

  if layout.is_whole(twin) and layout.loses_a_use(twin) {
    dissolving_keeps_nesting(layout, twin)
    dissolving_keeps_links(layout, twin)
    dissolving_keeps_spelling(layout, twin)
    dissolving_keeps_seams(layout, twin)
  } else if layout.is_whole(twin) {
    twin_is_earlier(layout, twin)
    reusing_keeps_nesting(layout, twin)
    reusing_keeps_spelling(layout, twin)
    reusing_keeps_seams(layout, twin)
    prove next.is_linked()
  } else if layout.loses_a_use(twin) {
    lengthening_keeps_nesting(layout, twin)
    lengthening_keeps_links(layout, twin)
    lengthening_keeps_spelling(layout, twin)
    lengthening_keeps_seams(layout, twin)
  } else {
    new_phrase_keeps_nesting(layout, twin)
    new_phrase_keeps_links(layout, twin)
    new_phrase_keeps_spelling(layout, twin)
    new_phrase_keeps_seams(layout, twin)
  }
}

pub proof fn fold(layout: Layout, twin: Twin) {
  require layout.is_pending(), layout.repeats(twin)

  spec next = layout.folded(twin)
  spec before = layout.cells.size - 2

  claim if layout.is_whole(twin) { next.is_pending() } else { next.is_finished() }
  claim next.needs_no_more(layout, before)

  unfold layout.is_pending()
  unfold next.is_pending()
  unfold next.is_finished()
  folding_is_valid(layout, twin)
  folding_wants_no_more(layout, twin)
  prove next.cells.size == before + 1
  prove every at in 2..before { next.cells_at(at) == layout.cells_at(at) }
  prove next.wants_last_cells(before)
  if not layout.is_whole(twin) {
    folding_keeps_uniqueness(layout, twin)
    prove next.phrases[next.cells[before].item / 2].home == before
    prove next.wants_last_cells(before + 1)
  } else if layout.loses_a_use(twin) {
    dissolving_keeps_uniqueness(layout, twin)
  } else {
    reusing_keeps_uniqueness(layout, twin)
  }
}

// A push is done once the last two cells have different items, and no twin.
pub proof fn finish(layout: Layout) {
  require layout.is_pending(), not layout.can_merge()
  require every at in 2..layout.cells.size - 1 { not layout.repeats(layout.twin_at(at)) }
  claim layout.is_finished()

  last = layout.cells.size - 1
  unfold layout.is_pending()
  unfold layout.is_finished()
  prove every at in 2..last {
    not layout.is_wanted(at) or layout.cells_at(at) != layout.cells_at(last)
  } by {
    if layout.is_wanted(at) and layout.cells_at(at) == layout.cells_at(last) {
      broken_pair_is_unwanted(layout, at)
      pair_is_at_its_seam(layout, Twin { left: 0, at, right: 0 })
    }
  }

  if last >= 2 {
    unfold layout.pair_at(last)
    prove layout.is_pair(layout.twin_at(last)) and layout.twin_at(last).right == 0
    prove every at in 2..last {
      not layout.is_seam(at) or layout.pair_at(at) != layout.pair_at(last)
    } by {
      unfold layout.pair_at(at)
    }
  }
}
