// Each rewrite keeps the phrases' homes, and keeps their ranges nested.

part of layout

// What follows from the last two cells repeating a pair.
proof fn twin_is_earlier(layout: Layout, twin: Twin) {
  require layout.has_homes(), layout.is_nested(), layout.repeats(twin)

  spec before = layout.cells.size - 2

  claim 1 <= layout.start_of(twin) < twin.at < layout.end_of(twin) <= before
  claim every id in 1..layout.phrases.size { layout.phrases[id].home <= before }
  claim not layout.is_repeat(before), layout.cells[before].edge == Edge {}

  // Only the twin's first entry can be left with one use, and then it's the newest phrase.
  claim every id in 1..layout.phrases.size {
    if layout.phrases[id].home == before { id == twin.left and id == layout.phrases.size - 1 }
  }

  claim if layout.loses_a_use(twin) {
    layout.phrases[twin.left].end == twin.at and layout.cells[before].count == 1
  }
}

// Each phrase is around both entries of the pair, or else inside or apart from each.
spec fn Layout.is_unbroken(self, twin: Twin) -> Bool {
  require @is_pair(twin)

  every id in 1..@phrases.size {
    phrase = @phrases[id]
    phrase.stop() <= @start_of(twin)
      or @end_of(twin) <= phrase.start
      or (twin.left != 0 and (id == twin.left or @phrases[twin.left].encloses(phrase)))
      or (twin.right != 0 and (id == twin.right or @phrases[twin.right].encloses(phrase)))
      or (phrase.start <= @start_of(twin) and @end_of(twin) <= phrase.end)
  }
}

proof fn pair_is_unbroken(layout: Layout, twin: Twin) {
  require layout.has_homes(), layout.is_nested(), layout.is_pair(twin)
  claim layout.is_unbroken(twin)
}

proof fn whole_twin_is_a_phrase(layout: Layout, twin: Twin) {
  require layout.has_homes(), layout.is_nested(), layout.is_pair(twin), layout.is_whole(twin)

  spec id = layout.left_edge(twin).opens

  claim 1 <= id < layout.phrases.size, id == layout.right_edge(twin).closes
  claim layout.phrases[id].start == layout.start_of(twin)
  claim layout.phrases[id].end == layout.end_of(twin)
}

proof fn entry_keeps_nesting(layout: Layout, item: Int, count: Int) {
  require layout.has_homes(), layout.is_nested(), layout.has_item(item), count >= 1

  spec next = layout.with_entry(item, count)

  claim next.has_homes(), next.is_nested(), next.is_open()
}

proof fn merging_keeps_nesting(layout: Layout) {
  require layout.has_homes(), layout.is_nested(), layout.can_merge()

  spec next = layout.merged()

  claim next.has_homes(), next.is_nested()
  claim layout.cells.size >= 3, layout.is_repeat(layout.cells.size - 2) or next.is_open()
}

proof fn reusing_keeps_nesting(layout: Layout, twin: Twin) {
  require layout.has_homes(), layout.is_nested(), layout.repeats(twin)
  require layout.is_whole(twin), not layout.loses_a_use(twin)

  spec next = layout.reusing(twin)

  claim next.has_homes(), next.is_nested(), next.is_open()
}

proof fn new_phrase_keeps_nesting(layout: Layout, twin: Twin) {
  require layout.has_homes(), layout.is_nested(), layout.repeats(twin)
  require not layout.is_whole(twin), not layout.loses_a_use(twin)

  spec next = layout.with_phrase(twin)

  claim next.has_homes(), next.is_nested()

  twin_is_earlier(layout, twin)
  pair_is_unbroken(layout, twin)
  prove next.has_homes()
  prove next.ranges_nest()
}

// A phrase has one first entry, and one last.
proof fn edges_are_unique(layout: Layout) {
  require layout.has_homes(), layout.is_nested()

  claim every a in 1..layout.phrases.size {
    every b in 1..layout.phrases.size {
      (first, second) = (layout.phrases[a], layout.phrases[b])
      a == b
        or ((first.start != second.start or first.edge.opens != second.edge.opens)
          and (first.edge.closes == 0 or first.edge.closes != second.edge.closes))
    }
  }

  claim every id in 1..layout.phrases.size {
    phrase = layout.phrases[id]
    layout.cells[phrase.start].edge.opens != phrase.edge.opens
      and (phrase.edge.closes == 0
        or layout.cells[phrase.stop() - 1].edge.closes != phrase.edge.closes)
  }
}

proof fn lengthening_keeps_nesting(layout: Layout, twin: Twin) {
  require layout.has_homes(), layout.is_nested(), layout.is_linked(), layout.repeats(twin)
  require not layout.is_whole(twin), layout.loses_a_use(twin)

  spec next = layout.lengthened(twin)

  claim next.has_homes(), next.is_nested()

  twin_is_earlier(layout, twin)
  pair_is_unbroken(layout, twin)
  edges_are_unique(layout)
  prove next.has_homes()
  prove next.ranges_nest()
  prove every at in 1..next.cells.size {
    next.is_repeat(at) or next.has_true_edge(0, at, at + 1, next.cells[at].edge)
  }

  prove every id in 1..twin.left {
    next.has_true_edge(id, next.phrases[id].start, next.phrases[id].stop(), next.phrases[id].edge)
  }
}

proof fn dissolving_keeps_nesting(layout: Layout, twin: Twin) {
  require layout.has_homes(), layout.is_nested(), layout.is_linked(), layout.repeats(twin)
  require layout.is_whole(twin), layout.loses_a_use(twin)

  spec next = layout.dissolved(twin)

  claim next.has_homes(), next.is_nested(), next.is_open()

  twin_is_earlier(layout, twin)
  whole_twin_is_a_phrase(layout, twin)
  edges_are_unique(layout)
  prove next.has_homes()
  prove next.ranges_nest()
}

// A first use that doesn't close a phrase isn't followed by another's repeat cell.
pub proof fn first_use_has_neighbor(layout: Layout, id: Int) {
  require layout.has_homes(), layout.is_nested(), 1 <= id < layout.phrases.size

  spec phrase = layout.phrases[id]

  claim phrase.edge.closes != 0
    or phrase.stop() == layout.cells.size
    or not layout.is_repeat(phrase.stop())
}
