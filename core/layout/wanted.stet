// Which cells the table of pairs has to find. A cell that stops being wanted is never wanted again,
// so the table may drop it.

part of layout

// Whether a cell makes a pair with the one before, or may do again.
pub spec fn Layout.is_wanted(self, at: Int) -> Bool {
  opaque

  Twin { left, right, .. } = @twin_at(at)
  @is_seam(at)
    and right == 0
    and (left == 0
      or (@can_come_back(at) and 1 <= left < @phrases.size and @phrases[left].last == 0))
}

// A cell and the one before, whatever starts or ends between them.
pub spec fn Layout.cells_at(self, at: Int) -> Pair {
  Pair { left: @entry(0, at - 1), right: @entry(0, at) }
}

// Of the cells that are alike and follow cells that are alike, only the last can be wanted.
pub spec fn Layout.wants_last_cells(self, limit: Int) -> Bool {
  every later in 2..limit {
    every at in 2..later { not @is_wanted(at) or @cells_at(at) != @cells_at(later) }
  }
}

// Whether a cell comes after every phrase, as it has to if it's ever to be removed.
pub spec fn Layout.is_loose(self, at: Int) -> Bool {
  opaque

  every id in 1..@phrases.size { @phrases[id].end <= at }
}

// Whether the table needs no more of the cells before `limit` than it did for an earlier layout.
pub spec fn Layout.needs_no_more(self, earlier: Layout, limit: Int) -> Bool {
  every at in 1..limit {
    (not @is_wanted(at) or earlier.is_wanted(at)) and (not @is_loose(at) or earlier.is_loose(at))
  }
}

proof fn entry_wants_no_more(layout: Layout, item: Int, count: Int) {
  require layout.is_valid(), layout.has_item(item), count >= 1

  spec next = layout.with_entry(item, count)

  claim next.needs_no_more(layout, layout.cells.size)

  prove every at in 1..layout.cells.size { not next.is_wanted(at) or layout.is_wanted(at) }
}

proof fn merging_wants_no_more(layout: Layout) {
  require layout.is_valid(), layout.can_merge()

  spec next = layout.merged()

  claim next.needs_no_more(layout, layout.cells.size - 2)

  prove every at in 1..layout.cells.size - 2 { not next.is_wanted(at) or layout.is_wanted(at) } by {
    if at >= 2 { merging_keeps_seam(layout, at) }
  }
}

proof fn folding_wants_no_more(layout: Layout, twin: Twin) {
  require layout.is_valid(), layout.repeats(twin)

  spec next = layout.folded(twin)

  claim next.needs_no_more(layout, layout.cells.size - 2)

  twin_is_earlier(layout, twin)
  pair_is_at_its_seam(layout, twin)
  pair_has_neighbors(layout, twin)
  if layout.loses_a_use(twin) { twin_comes_back(layout, twin) }
  prove every at in 1..layout.cells.size - 2 { not next.is_loose(at) or layout.is_loose(at) } by {
    if layout.loses_a_use(twin) {
      prove if next.is_loose(at) { layout.phrases[twin.left].end <= at } by {
        id = if layout.is_whole(twin) { layout.left_edge(twin).opens } else { twin.left }
        prove layout.phrases[twin.left].end <= next.phrases[id].end
      }
    }

    prove every id in 1..layout.phrases.size {
      id >= next.phrases.size or layout.phrases[id].end <= next.phrases[id].end
    }
  }

  prove every at in 1..layout.cells.size - 2 { not next.is_wanted(at) or layout.is_wanted(at) } by {
    if at >= 2 and layout.is_whole(twin) {
      if layout.loses_a_use(twin) {
        dissolving_keeps_seam(layout, twin, at)
      } else {
        reusing_keeps_seam(layout, twin, at)
      }
    } else if at >= 2 {
      if layout.loses_a_use(twin) {
        lengthening_keeps_seam(layout, twin, at)
      } else {
        new_phrase_keeps_seam(layout, twin, at)
      }
    }
  }
}

// A cell that matches the last one, as the cell before it does, is only wanted if they're a pair
// now. To make it again, the phrase that ends there would have to grow by the pair's second entry,
// and the input since that phrase's home is already longer than that.
proof fn broken_pair_is_unwanted(layout: Layout, at: Int) {
  require layout.is_valid(), 2 <= at < layout.cells.size - 1, layout.is_wanted(at)
  require layout.cells_at(at) == layout.cells_at(layout.cells.size - 1)
  claim layout.is_pair(Twin { left: 0, at, right: 0 })
}

proof fn loose_cells_have_no_edge(layout: Layout) {
  require layout.has_homes(), layout.is_nested()
  claim every at in 1..layout.cells.size {
    not layout.is_loose(at) or layout.cells[at].edge == Edge {}
  }
}

// A search for the last two cells may drop any that it finds to be no pair, and the table has
// their twin if that's two cells.
pub proof fn twin_is_wanted(layout: Layout) {
  require layout.is_pending()

  spec last = layout.cells.size - 1

  claim every at in 2..last {
    if layout.is_wanted(at) and layout.cells_at(at) == layout.cells_at(last) {
      layout.is_pair(Twin { left: 0, at, right: 0 })
    }
  } by {
    if layout.is_wanted(at) and layout.cells_at(at) == layout.cells_at(last) {
      broken_pair_is_unwanted(layout, at)
    }
  }

  claim every at in 2..last {
    if layout.is_seam(at) and layout.twin_at(at).left == 0 and layout.twin_at(at).right == 0 {
      layout.is_wanted(at)
    }
  }
}

// What filling the table again relies on.
pub proof fn describe_wanted_cell(layout: Layout, at: Int) {
  require layout.is_finished(), 1 <= at < layout.cells.size
  claim if layout.is_wanted(at) {
    not layout.is_repeat(at) and layout.cells[at].edge.opens == 0
  }

  claim if layout.is_loose(at) { layout.cells[at].edge == Edge {} }
  claim every earlier in 2..at {
    not layout.is_wanted(earlier) or layout.cells_at(earlier) != layout.cells_at(at)
  }
}
