// A leap adds copies of the symbol that's in the last cell, by raising that cell's count. It leads
// from a finished layout to a pending one, as adding a cell does.

part of layout

// Whether a text is an earlier one, and then nothing but copies of a symbol.
pub spec fn adds_run(earlier: [Int], text: [Int], symbol: Int) -> Bool {
  earlier.size <= text.size and every at, id in text {
    id == if at < earlier.size { earlier[at] } else { symbol }
  }
}

pub proof fn describe_run(symbol: Int, count: Int) {
  decreases count
  claim every id in copies([symbol], count) { id == symbol }

  if count > 0 { describe_run(symbol, count - 1) }
}

pub spec data Leap { symbol: Int, count: Int }

pub spec fn Layout.can_leap(self, leap: Leap) -> Bool {
  leap.symbol >= 0 and leap.count >= 0 and @entry(0, @cells.size - 1).0 == 2 * leap.symbol + 1
}

pub spec fn Layout.after_leap(self, leap: Leap) -> Layout {
  (item, count) = @entry(0, @cells.size - 1)
  input = @input + copies([leap.symbol], leap.count)
  Layout {
    cells: @cells[..max(@cells.size - 1, 0)] + [Cell { item, count: count + leap.count }],
    phrases: @phrases,
    input,
    offsets: @offsets[..max(@offsets.size - 1, 0)] + [input.size],
    seams: @seams,
  }
}

pub proof fn take_leap(layout: Layout, leap: Leap) {
  require layout.is_finished(), layout.can_leap(leap)

  spec next = layout.after_leap(leap)
  spec last = layout.cells.size - 1

  claim next.is_pending(), next.keeps_cells(layout, last)

  leap_keeps_spelling(layout, leap)
  leap_keeps_seams(layout, leap)
  leap_keeps_past(layout, leap)
  leap_keeps_uniqueness(layout, leap)
  leap_wants_no_more(layout, leap)
  same_cells_have_same_uses(layout, next, last)
  same_cells_have_same_uses(layout, next, last - 1)
  prove next.wants_last_cells(last)
}

proof fn leap_keeps_spelling(layout: Layout, leap: Leap) {
  require layout.has_homes(), layout.spells_input(), layout.can_leap(leap)
  claim layout.after_leap(leap).spells_input()

  copies_join([leap.symbol], layout.entry(0, layout.cells.size - 1).1, leap.count)
}

proof fn leap_keeps_seams(layout: Layout, leap: Leap) {
  require layout.has_homes(), layout.is_nested(), layout.has_seams(), layout.can_leap(leap)
  claim layout.after_leap(leap).has_seams()
}

proof fn leap_keeps_uniqueness(layout: Layout, leap: Leap) {
  require layout.is_valid(), layout.can_leap(leap), layout.is_unique_so_far()

  spec next = layout.after_leap(leap)

  claim next.is_unique_so_far()

  hiding_is_bounded(next)
  prove every at in 2..layout.cells.size - 1 {
    next.is_seam(at) == layout.is_seam(at)
      and (not layout.is_seam(at) or next.pair_at(at) == layout.pair_at(at))
      and hides_as_before(layout, next, at)
  }
}

proof fn leap_wants_no_more(layout: Layout, leap: Leap) {
  require layout.is_valid(), layout.can_leap(leap)

  spec next = layout.after_leap(leap)

  claim next.needs_no_more(layout, layout.cells.size - 1)
}

proof fn leap_keeps_past(layout: Layout, leap: Leap) {
  require layout.is_valid(), layout.has_past(), layout.can_leap(leap)

  spec next = layout.after_leap(leap)

  claim next.has_past()

  prove next.without_last_cell() == layout.without_last_cell()
}
