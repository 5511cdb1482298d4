// Without its last cell, a layout is the finished one that it was made from.

part of layout

pub spec fn Layout.ends_with_home(self) -> Bool {
  @phrases.size >= 2 and @phrases[@phrases.size - 1].home == @cells.size - 1
}

// The layout without its last cell, or the symbols that it covers, or the phrase that it made.
pub spec fn Layout.without_last_cell(self) -> Layout {
  require @cells.size >= 1

  last = @cells.size - 1
  shorter = Layout {
    cells: @cells[..last],
    phrases: @phrases,
    input: @input[..min(max(@offset(last), 0), @input.size)],
    offsets: @offsets[..max(@offsets.size - 1, 0)],
    seams: @seams[..max(@seams.size - 1, 0)],
  }

  if not @ends_with_home() { return shorter }
  id = @phrases.size - 1
  Phrase { start, end, edge, inner, .. } = @phrases[id]
  closer = @phrases[id].last
  opener = if @edge_of(0, start).opens == id { 0 } else { inner }
  owner = if edge.opens != 0 { edge.opens } else { @edge_of(0, start).opens }
  first = Mark { first_use: opener, at: start, edge: Edge { opens: edge.opens } }
  second = Mark { first_use: closer, at: end - 1, edge: Edge { closes: edge.closes } }
  Layout {
    ..shorter,
    cells: @cells_marked(last, first, second),
    phrases: @phrases_after(id, first, second, (owner, inner), (edge.closes, closer)),
    seams: @seams_after(
      (if edge.opens == 0 { start } else { 0 }, opener),
      (if edge.closes == 0 { end } else { 0 }, closer),
      (0, 0),
    ),
  }
}

// The first `count` cells, with two new edges.
spec fn Layout.cells_marked(self, count: Int, first: Mark, second: Mark) -> [Cell] {
  opaque

  require 0 <= count <= @cells.size
  claim result.size == count
  claim every at in 0..count {
    result[at].item == @cells[at].item
      and result[at].count == @cells[at].count
      and result[at].edge == edge_after(first, second, 0, at, @cells[at].edge)
  }

  range_list(0, count).map(at => {
    Cell { ..@cells[at], edge: edge_after(first, second, 0, at, @cells[at].edge) }
  })
}

pub proof fn describe_last_cell(layout: Layout) {
  spec last = layout.cells.size - 1
  spec item = layout.entry(0, last).0

  require layout.is_finished()

  claim layout.ends_with_home()
    == (item % 2 == 0 and item > 0 and layout.uses_before(last, item / 2) == 0)

  if item % 2 == 0 and item > 0 { uses_start_at_home(layout, last, item / 2) }
}
