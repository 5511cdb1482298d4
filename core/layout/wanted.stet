// Of the cells that end the same pair, only the last can still make it, so that's the one which the
// table of pairs finds. A cell that stops being wanted isn't wanted again while a later one is
// there.

part of layout

// Whether a cell makes a pair with the one before, or may do again.
pub spec fn Layout.is_wanted(self, at: Int) -> Bool {
  opaque

  Twin { left, right, .. } = @twin_at(at)
  @is_seam(at)
    and right == 0
    and (left == 0
      or (@can_come_back(at) and 1 <= left < @phrases.size and @phrases[left].last == 0))
}

// A cell and the one before, whatever starts or ends between them.
pub spec fn Layout.cells_at(self, at: Int) -> Pair {
  Pair { left: @entry(0, at - 1), right: @entry(0, at) }
}

// Of the cells that are alike and follow cells that are alike, only the last can be wanted.
pub spec fn Layout.wants_last_cells(self, limit: Int) -> Bool {
  every later in 2..limit {
    every at in 2..later { not @is_wanted(at) or @cells_at(at) != @cells_at(later) }
  }
}

// Whether the table needs no more of the cells before `limit` than it did for an earlier layout.
pub spec fn Layout.needs_no_more(self, earlier: Layout, limit: Int) -> Bool {
  every at in 1..limit { not @is_wanted(at) or earlier.is_wanted(at) }
}

proof fn entry_wants_no_more(layout: Layout, item: Int, count: Int) {
  require layout.is_valid(), layout.has_item(item), count >= 1

  spec next = layout.with_entry(item, count)

  claim next.needs_no_more(layout, layout.cells.size)

  prove every at in 1..layout.cells.size { not next.is_wanted(at) or layout.is_wanted(at) }
}

proof fn merging_wants_no_more(layout: Layout) {
  require layout.is_valid(), layout.can_merge()

  spec next = layout.merged()

  claim next.needs_no_more(layout, layout.cells.size - 2)

  prove every at in 1..layout.cells.size - 2 { not next.is_wanted(at) or layout.is_wanted(at) }
}

proof fn folding_wants_no_more(layout: Layout, twin: Twin) {
  require layout.is_valid(), layout.repeats(twin)

  spec next = layout.folded(twin)

  claim next.needs_no_more(layout, layout.cells.size - 2)

  pair_has_neighbors(layout, twin)
  if layout.loses_a_use(twin) { twin_comes_back(layout, twin) }
  prove every at in 1..layout.cells.size - 2 { not next.is_wanted(at) or layout.is_wanted(at) } by {
    if at >= 2 and layout.is_whole(twin) {
      if layout.loses_a_use(twin) {
        dissolving_keeps_seam(layout, twin, at)
      } else {
        reusing_keeps_seam(layout, twin, at)
      }
    } else if at >= 2 {
      if layout.loses_a_use(twin) {
        lengthening_keeps_seam(layout, twin, at)
      } else {
        new_phrase_keeps_seam(layout, twin, at)
      }
    }
  }
}

// A twin that's two cells is the last to end its pair.
pub proof fn twin_is_latest(layout: Layout) {
  require layout.is_pending()

  spec last = layout.cells.size - 1

  claim every at in 2..last {
    if layout.is_seam(at) and layout.twin_at(at).left == 0 and layout.twin_at(at).right == 0 {
      every later in at + 1..last { layout.cells_at(later) != layout.cells_at(at) }
    }
  }
}
