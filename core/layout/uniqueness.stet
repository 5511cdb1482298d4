// No rewrite makes a repeated pair, except with the last cell.
//
// A new phrase hides the pair that its last entry made with the next one. If it's lengthened or
// dissolved, that pair comes back unchecked. That's safe because all the cells since the phrase's
// home are gone by then, and no cell before that had the pair.

part of layout

// The home of the first use that's on the left of a seam.
spec fn Layout.home_at(self, at: Int) -> Int {
  id = @twin_at(at).left
  if 1 <= id < @phrases.size { @phrases[id].home } else { 0 }
}

// The number of symbols that the entry on the right of a seam covers.
spec fn Layout.size_after(self, at: Int) -> Int { @offset(@end_of(@twin_at(at))) - @offset(at) }

spec fn Layout.offset(self, at: Int) -> Int { @offsets.get(at) else 0 }

// Whether the phrase on the left of a seam could still be lengthened or dissolved there. For that,
// its home has to be followed by just the entry on the right, so it can't once the input is longer.
spec fn Layout.can_come_back(self, at: Int) -> Bool {
  opaque

  Twin { left, right, .. } = @twin_at(at)
  home = @home_at(at)
  @is_seam(at)
    and 1 <= left < @phrases.size
    and at < home < @cells.size
    and right < left
    and @phrases[left].closer < left
    and @cells[home].count == 1
    and @input.size - @offset(home + 1) <= @size_after(at)
}

spec fn Layout.hidden_pair(self, at: Int) -> Pair {
  opaque

  Twin { left, right, .. } = @twin_at(at)
  last = if 1 <= left < @phrases.size { @phrases[left].last } else { 0 }
  Pair { left: @entry(last, at - 1), right: @entry(right, at) }
}

// A pair that can come back is at no seam before its phrase's home, even as another such pair.
spec fn Layout.hides_no_repeats(self) -> Bool {
  every at in 2..@cells.size {
    if @can_come_back(at) {
      @hidden_pair(at).left.0 != @hidden_pair(at).right.0
        and (every other in 2..@home_at(at) {
          not @is_seam(other) or @pair_at(other) != @hidden_pair(at)
        })
        and every other in 2..@home_at(at) {
          other == at
            or not @can_come_back(other)
            or @home_at(other) < @home_at(at)
            or @hidden_pair(other) != @hidden_pair(at)
        }
    }
  }
}

// What's true between the rewrites of a push, when only the last seam is yet to be checked.
spec fn Layout.is_unique_so_far(self) -> Bool {
  @has_no_repeats_before(@cells.size - 1) and @hides_no_repeats()
}

// A seam hides the same pair as before, if it still hides one.
spec fn hides_as_before(layout: Layout, next: Layout, at: Int) -> Bool {
  not next.can_come_back(at)
    or (layout.can_come_back(at)
      and next.home_at(at) == layout.home_at(at)
      and next.hidden_pair(at) == layout.hidden_pair(at))
}

proof fn hiding_is_bounded(layout: Layout) {
  claim every at in 2..layout.cells.size {
    if layout.can_come_back(at) {
      layout.is_seam(at) and at < layout.home_at(at) < layout.cells.size
    }
  }
}

// The two entries of a twin cover as many symbols as the last two cells do.
proof fn twin_is_as_long(layout: Layout, twin: Twin) {
  require layout.is_valid(), layout.repeats(twin)

  spec last = layout.cells.size - 1

  claim layout.twin_at(twin.at) == twin, layout.is_seam(twin.at)
  claim layout.size_after(twin.at) == layout.input.size - layout.offset(last)

  pair_is_at_its_seam(layout, twin)
  if twin.right != 0 { first_use_spells(layout, twin.right) }
}

proof fn twin_comes_back(layout: Layout, twin: Twin) {
  require layout.is_valid(), layout.repeats(twin), layout.loses_a_use(twin)
  claim layout.can_come_back(twin.at), layout.home_at(twin.at) == layout.cells.size - 2

  twin_is_earlier(layout, twin)
  twin_is_as_long(layout, twin)
}

proof fn entry_keeps_seam(layout: Layout, item: Int, count: Int, at: Int) {
  require layout.is_valid(), layout.has_item(item), count >= 1, 2 <= at < layout.cells.size

  spec next = layout.with_entry(item, count)

  claim next.is_seam(at) == layout.is_seam(at)
  claim if layout.is_seam(at) { next.pair_at(at) == layout.pair_at(at) }
  claim hides_as_before(layout, next, at)

  unfold layout.pair_at(at)
}

proof fn merging_keeps_seam(layout: Layout, at: Int) {
  require layout.is_valid(), layout.can_merge(), 2 <= at < layout.cells.size - 2

  spec next = layout.merged()
  spec before = layout.cells.size - 2
  spec is_raised =
    layout.is_repeat(before) and layout.pair_at(at).right.0 == layout.cells[before].item

  claim next.is_seam(at) == layout.is_seam(at)
  claim if layout.is_seam(at) and not is_raised { next.pair_at(at) == layout.pair_at(at) }
  claim hides_as_before(layout, next, at)

  unfold layout.pair_at(at)
}

proof fn reusing_keeps_seam(layout: Layout, twin: Twin, at: Int) {
  require layout.is_valid(), layout.repeats(twin), layout.is_whole(twin)
  require not layout.loses_a_use(twin), 2 <= at < layout.cells.size - 2

  spec next = layout.reusing(twin)

  claim next.is_seam(at) == layout.is_seam(at)
  claim if layout.is_seam(at) { next.pair_at(at) == layout.pair_at(at) }
  claim hides_as_before(layout, next, at)

  twin_is_earlier(layout, twin)
}

proof fn dissolving_keeps_seam(layout: Layout, twin: Twin, at: Int) {
  require layout.is_valid(), layout.repeats(twin), layout.is_whole(twin)
  require layout.loses_a_use(twin), 2 <= at < layout.cells.size - 2

  spec next = layout.dissolved(twin)

  claim next.is_seam(at) == layout.is_seam(at)
  claim if layout.is_seam(at) {
    next.pair_at(at) == if at == twin.at { layout.hidden_pair(at) } else { layout.pair_at(at) }
  }

  claim hides_as_before(layout, next, at)
  claim not next.can_come_back(twin.at)

  twin_is_earlier(layout, twin)
  twin_is_as_long(layout, twin)
  unfold next.can_come_back(at)
}

// What a seam has once the twin has become a phrase, which is the newest.
spec fn is_seam_of_folded(layout: Layout, twin: Twin, next: Layout, at: Int) -> Bool {
  require next.phrases.size >= 1

  home = layout.cells.size - 2
  entry = (2 * (next.phrases.size - 1), if layout.end_of(twin) == home { 2 } else { 1 })
  was = layout.pair_at(at)
  if at == layout.seam_before(twin) { return next.pair_at(at) == Pair { ..was, right: entry } }
  if at == layout.seam_after(twin) or at == home {
    return next.pair_at(at)
      == if at == home { Pair { ..was, right: entry } } else { Pair { ..was, left: entry } }
  }

  next.pair_at(at)
    == if at == twin.at and layout.loses_a_use(twin) { layout.hidden_pair(at) } else { was }
}

spec fn hides_as_folded(layout: Layout, twin: Twin, next: Layout, at: Int) -> Bool {
  if at != layout.seam_after(twin) { return hides_as_before(layout, next, at) }
  not next.can_come_back(at)
    or (next.home_at(at) == layout.cells.size - 2 and next.hidden_pair(at) == layout.pair_at(at))
}

proof fn new_phrase_keeps_seam(layout: Layout, twin: Twin, at: Int) {
  require layout.is_valid(), layout.repeats(twin), not layout.is_whole(twin)
  require not layout.loses_a_use(twin), 2 <= at < layout.cells.size - 1

  spec next = layout.with_phrase(twin)

  claim next.is_seam(at)
    == (layout.is_seam(at) and not (at == layout.end_of(twin) == layout.cells.size - 2))
  claim if next.is_seam(at) { is_seam_of_folded(layout, twin, next, at) }
  claim hides_as_folded(layout, twin, next, at)

  twin_is_earlier(layout, twin)
  pair_is_at_its_seam(layout, twin)
  pair_has_neighbors(layout, twin)
  unfold layout.pair_at(at)
  unfold next.pair_at(at)
  unfold layout.can_come_back(at)
  unfold next.can_come_back(at)
  unfold layout.hidden_pair(at)
  unfold next.hidden_pair(at)
}

proof fn lengthening_keeps_seam(layout: Layout, twin: Twin, at: Int) {
  require layout.is_valid(), layout.repeats(twin), not layout.is_whole(twin)
  require layout.loses_a_use(twin), 2 <= at < layout.cells.size - 1

  spec next = layout.lengthened(twin)

  claim next.is_seam(at)
    == (layout.is_seam(at) and not (at == layout.end_of(twin) == layout.cells.size - 2))
  claim if next.is_seam(at) { is_seam_of_folded(layout, twin, next, at) }
  claim hides_as_folded(layout, twin, next, at)
  claim not next.can_come_back(twin.at)

  twin_is_earlier(layout, twin)
  twin_is_as_long(layout, twin)
  pair_has_neighbors(layout, twin)
  unfold layout.pair_at(at)
  unfold next.pair_at(at)
  unfold layout.hidden_pair(at)
  unfold layout.can_come_back(at)
  unfold next.can_come_back(at)
  unfold next.can_come_back(twin.at)
  unfold next.hidden_pair(at)
}

proof fn entry_keeps_uniqueness(layout: Layout, item: Int, count: Int) {
  require layout.is_valid(), layout.has_item(item), count >= 1
  require layout.has_no_repeats_before(layout.cells.size), layout.hides_no_repeats()

  spec next = layout.with_entry(item, count)

  claim next.is_unique_so_far()

  hiding_is_bounded(next)
  prove every at in 2..layout.cells.size {
    next.is_seam(at) == layout.is_seam(at)
      and (not layout.is_seam(at) or next.pair_at(at) == layout.pair_at(at))
      and hides_as_before(layout, next, at)
  } by {
    entry_keeps_seam(layout, item, count, at)
  }
}

proof fn merging_keeps_uniqueness(layout: Layout) {
  require layout.is_valid(), layout.can_merge(), layout.is_unique_so_far()

  spec next = layout.merged()
  spec before = layout.cells.size - 2

  claim next.is_unique_so_far()
  claim if layout.is_repeat(before) { next.has_no_repeats_before(next.cells.size) }

  item = layout.cells[before].item
  prove every at in 2..before {
    next.is_seam(at) == layout.is_seam(at) and hides_as_before(layout, next, at)
  } by {
    merging_keeps_seam(layout, at)
  }

  prove every at in 2..before {
    if layout.is_seam(at)
        and not (layout.is_repeat(before) and layout.pair_at(at).right.0 == item) {
      next.pair_at(at) == layout.pair_at(at)
    }
  }

  if layout.is_repeat(before) {
    newest_is_only_at_its_first_use(layout, item / 2)
    prove every at in 2..before {
      if layout.is_seam(at) {
        next.pair_at(at).left == layout.pair_at(at).left
          and next.pair_at(at).right.0 == layout.pair_at(at).right.0
      }
    }
  }
}

// Before its home, the newest phrase is only in the pairs on each side of its first use.
proof fn newest_is_only_at_its_first_use(layout: Layout, id: Int) {
  require layout.has_homes(),
    layout.is_linked(),
    layout.has_seams(),
    1 <= id == layout.phrases.size - 1

  spec phrase = layout.phrases[id]

  claim every at in 2..=phrase.home {
    if layout.is_seam(at) {
      (layout.pair_at(at).left.0 != 2 * id or at == phrase.stop())
        and (layout.pair_at(at).right.0 != 2 * id
          or at == phrase.home
          or (at == phrase.start and phrase.edge.opens == 0))
    }
  }

  claim every at in 2..phrase.home {
    if layout.can_come_back(at) {
      layout.hidden_pair(at).left.0 != 2 * id and layout.hidden_pair(at).right.0 != 2 * id
    }
  }
}

proof fn reusing_keeps_uniqueness(layout: Layout, twin: Twin) {
  require layout.is_valid(), layout.repeats(twin), layout.is_whole(twin)
  require not layout.loses_a_use(twin), layout.is_unique_so_far()

  spec next = layout.reusing(twin)

  claim next.is_unique_so_far()

  hiding_is_bounded(next)
  prove every at in 2..layout.cells.size - 2 {
    next.is_seam(at) == layout.is_seam(at)
      and (not layout.is_seam(at) or next.pair_at(at) == layout.pair_at(at))
      and hides_as_before(layout, next, at)
  } by {
    reusing_keeps_seam(layout, twin, at)
  }
}

// The entries that meet when a phrase is dissolved need no check.
proof fn dissolving_keeps_uniqueness(layout: Layout, twin: Twin) {
  require layout.is_valid(), layout.repeats(twin), layout.is_whole(twin)
  require layout.loses_a_use(twin), layout.is_unique_so_far()

  spec next = layout.dissolved(twin)

  claim next.is_unique_so_far()

  hiding_is_bounded(next)
  twin_comes_back(layout, twin)
  prove every at in 2..layout.cells.size - 2 {
    next.is_seam(at) == layout.is_seam(at)
      and (not layout.is_seam(at)
        or next.pair_at(at)
          == if at == twin.at { layout.hidden_pair(at) } else { layout.pair_at(at) })
      and hides_as_before(layout, next, at)
  } by {
    dissolving_keeps_seam(layout, twin, at)
  }
}

// A phrase that has just been made or lengthened is in no repeated pair.
proof fn folding_keeps_uniqueness(layout: Layout, twin: Twin) {
  require layout.is_valid(), layout.repeats(twin), not layout.is_whole(twin)
  require layout.is_unique_so_far()

  spec next = if layout.loses_a_use(twin) {
    layout.lengthened(twin)
  } else {
    layout.with_phrase(twin)
  }

  claim next.has_no_repeats_before(next.cells.size), next.hides_no_repeats()

  home = layout.cells.size - 2
  twin_is_earlier(layout, twin)
  hiding_is_bounded(next)
  if layout.loses_a_use(twin) {
    twin_comes_back(layout, twin)
    lengthening_keeps_nesting(layout, twin)
    lengthening_keeps_links(layout, twin)
    lengthening_keeps_seams(layout, twin)
  } else {
    new_phrase_keeps_nesting(layout, twin)
    new_phrase_keeps_links(layout, twin)
    new_phrase_keeps_seams(layout, twin)
  }

  prove every at in 2..=home {
    next.is_seam(at) == (layout.is_seam(at) and not (at == layout.end_of(twin) == home))
      and (not next.is_seam(at) or is_seam_of_folded(layout, twin, next, at))
      and hides_as_folded(layout, twin, next, at)
  } by {
    if layout.loses_a_use(twin) {
      lengthening_keeps_seam(layout, twin, at)
    } else {
      new_phrase_keeps_seam(layout, twin, at)
    }
  }

  newest_is_only_at_its_first_use(next, next.phrases.size - 1)
  prove if layout.seam_before(twin) >= 2 {
    layout.pair_at(layout.seam_before(twin)).right == layout.pair_at(home).right
  } by {
    pair_has_neighbors(layout, twin)
    unfold layout.pair_at(layout.start_of(twin))
    unfold layout.pair_at(home)
  }
}
