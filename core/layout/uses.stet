// Counts the uses of a phrase, and bounds the numbers that a grammar stores.

part of layout

proof fn same_cells_have_same_uses(layout: Layout, next: Layout, limit: Int) {
  require every at in 1..limit { next.entry(0, at) == layout.entry(0, at) }
  decreases limit
  claim every id in 1..next.phrases.size {
    next.uses_before(limit, id) == layout.uses_before(limit, id)
  }

  if limit > 1 { same_cells_have_same_uses(layout, next, limit - 1) }
}

pub proof fn uses_grow_by_a_cell(layout: Layout, at: Int) {
  require 0 <= at < layout.cells.size
  claim every id in 1..layout.phrases.size {
    added = if at > 0 and layout.cells[at].item == 2 * id { layout.cells[at].count } else { 0 }
    layout.uses_before(at + 1, id) == layout.uses_before(at, id) + added
  }
}

proof fn uses_start_at_home(layout: Layout, limit: Int, id: Int) {
  require layout.has_homes(), limit <= layout.cells.size, id >= 1
  decreases limit
  claim layout.uses_before(limit, id) >= 0
  claim (layout.uses_before(limit, id) > 0)
    == (id < layout.phrases.size and layout.phrases[id].home < limit)

  if limit > 1 { uses_start_at_home(layout, limit - 1, id) }
}

pub proof fn numbers_are_bounded(layout: Layout) {
  spec last = layout.cells.size - 1

  require layout.is_finished() or layout.is_pending()

  claim last >= 0,
    layout.phrases.size <= max(last, 1),
    0 <= layout.cells[last].count <= layout.input.size

  prove every id in 1..layout.phrases.size { layout.phrases[id].home > id }
}

pub proof fn uses_are_bounded(layout: Layout, limit: Int, id: Int) {
  require layout.is_finished() or layout.is_pending(), 1 <= limit <= layout.cells.size
  decreases limit
  claim limit < layout.offsets.size,
    0 <= layout.uses_before(limit, id) <= layout.offsets[limit] <= layout.input.size

  if limit > 1 { uses_are_bounded(layout, limit - 1, id) }
}
