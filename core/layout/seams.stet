// The seams are exactly the grammar's pairs, and each rewrite keeps them so.

part of layout

// Only one pair meets before a cell.
proof fn pair_is_at_its_seam(layout: Layout, twin: Twin) {
  require layout.has_homes(), layout.is_nested(), layout.has_seams(), layout.is_pair(twin)
  claim not layout.is_repeat(twin.at), layout.twin_at(twin.at) == twin
}

// A pair's entries are in the seams on each side of it, unless they open or close a phrase.
proof fn pair_has_neighbors(layout: Layout, twin: Twin) {
  require layout.has_homes(), layout.is_nested(), layout.has_seams(), layout.is_pair(twin)

  spec start = layout.start_of(twin)
  spec end = layout.end_of(twin)

  claim 1 <= start < twin.at < end <= layout.cells.size, not layout.is_repeat(start)
  claim if start >= 2 {
    (layout.seams[start].right == twin.left) == (layout.left_edge(twin).opens == 0)
  }

  claim if end < layout.cells.size and layout.right_edge(twin).closes == 0 {
    not layout.is_repeat(end) and layout.seams[end].left == twin.right
  }
}

proof fn entry_keeps_seams(layout: Layout, item: Int, count: Int) {
  require layout.has_homes(),
    layout.is_nested(),
    layout.has_seams(),
    layout.has_item(item),
    count >= 1
  claim layout.with_entry(item, count).has_seams()
}

proof fn merging_keeps_seams(layout: Layout) {
  require layout.has_homes(), layout.is_nested(), layout.has_seams(), layout.can_merge()
  claim layout.merged().has_seams()
}

proof fn reusing_keeps_seams(layout: Layout, twin: Twin) {
  require layout.has_homes(), layout.is_nested(), layout.has_seams(), layout.repeats(twin)
  require layout.is_whole(twin), not layout.loses_a_use(twin)
  claim layout.reusing(twin).has_seams()
}

proof fn new_phrase_keeps_seams(layout: Layout, twin: Twin) {
  require layout.has_homes(), layout.is_nested(), layout.has_seams(), layout.repeats(twin)
  require not layout.is_whole(twin), not layout.loses_a_use(twin)
  claim layout.with_phrase(twin).has_seams()

  twin_is_earlier(layout, twin)
  pair_is_at_its_seam(layout, twin)
  pair_has_neighbors(layout, twin)
}

proof fn lengthening_keeps_seams(layout: Layout, twin: Twin) {
  require layout.has_homes(), layout.is_nested(), layout.is_linked(), layout.has_seams()
  require layout.repeats(twin), not layout.is_whole(twin), layout.loses_a_use(twin)
  claim layout.lengthened(twin).has_seams()

  twin_is_earlier(layout, twin)
  pair_is_at_its_seam(layout, twin)
  pair_has_neighbors(layout, twin)
}

proof fn dissolving_keeps_seams(layout: Layout, twin: Twin) {
  require layout.has_homes(), layout.is_nested(), layout.is_linked(), layout.has_seams()
  require layout.repeats(twin), layout.is_whole(twin), layout.loses_a_use(twin)
  claim layout.dissolved(twin).has_seams()

  twin_is_earlier(layout, twin)
  pair_is_at_its_seam(layout, twin)
  pair_has_neighbors(layout, twin)
}
