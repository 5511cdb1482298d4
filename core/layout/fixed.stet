// A cell that's in a phrase, or comes before one, stands for the same symbols from then on.

part of layout

// Whether none of the cells before `end` can be rewritten.
pub spec fn Layout.is_fixed_before(self, end: Int) -> Bool {
  1 <= end < @cells.size and not @is_loose(end - 1)
}

pub spec fn Layout.keeps_fixed_cells(self, earlier: Layout) -> Bool {
  opaque

  every end in 2..earlier.cells.size {
    if earlier.is_fixed_before(end) {
      @is_fixed_before(end)
        and every start in 1..=end { @stretch(start, end) == earlier.stretch(start, end) }
    }
  }
}

pub proof fn phrase_is_fixed(layout: Layout, id: Int) {
  require layout.is_finished(), 1 <= id < layout.phrases.size

  spec phrase = layout.phrases[id]

  claim 1 <= phrase.start < phrase.end, layout.is_fixed_before(phrase.end)
  claim layout.stretch(phrase.start, phrase.end) == phrase.text
}

pub proof fn symbol_keeps_fixed_cells(layout: Layout, symbol: Int) {
  require layout.is_finished()
  claim layout.with_symbol(symbol).keeps_fixed_cells(layout)
}

pub proof fn merging_keeps_fixed_cells(layout: Layout) {
  require layout.is_pending(), layout.can_merge()

  spec next = layout.merged()

  claim next.keeps_fixed_cells(layout)

  rewrite_keeps_stretches(layout, next)
}

pub proof fn folding_keeps_fixed_cells(layout: Layout, twin: Twin) {
  require layout.is_pending(), layout.repeats(twin)
  claim layout.folded(twin).keeps_fixed_cells(layout)

  folding_wants_no_more(layout, twin)
  rewrite_keeps_fixed_cells(layout, layout.folded(twin))
}

proof fn rewrite_keeps_fixed_cells(layout: Layout, next: Layout) {
  spec before = layout.cells.size - 2

  require layout.has_offsets(), before >= 1, next.cells.size == before + 1
  require next == layout.rewritten(next.cells, next.phrases, next.seams)
  require every id in 1..layout.phrases.size { layout.phrases[id].end <= before }
  require next.needs_no_more(layout, before)

  claim next.keeps_fixed_cells(layout)
}
