// What a grammar's cells and phrases mean, and the rewrites that a push is made of. It's only used
// in proofs, so it has no tables, no packed bits and no narrow numbers.
//
// A push adds a cell for its symbol, and then merges or folds the last two cells until it can't.
// layout/steps.stet proves that this leads from one finished layout to another, and is the part to
// read first. Most of the others each show that every rewrite keeps one of the conditions here.

part layout/leaps
part layout/links
part layout/nesting
part layout/reading
part layout/seams
part layout/spelling
part layout/steps
part layout/undoing
part layout/uniqueness
part layout/uses
part layout/wanted

// The phrases that an entry is the first and the last of, or 0.
pub spec data Edge { opens: Int = 0, closes: Int = 0 }

// An item is twice a phrase's id, or one more than twice a symbol's.
pub spec data Cell { item: Int, count: Int, edge: Edge = Edge {} }

// `home` is the first cell that uses the phrase, which is where it was made. `closer` is its last
// entry now, and `text` is the symbols that it stands for. The grammar stores the other fields.
pub spec data Phrase {
  start: Int,
  end: Int,
  edge: Edge,
  inner: Int,
  last: Int,
  home: Int,
  closer: Int,
  text: List<Int>,
}

// The neighboring entries that meet just before a cell. Each is the first use of the phrase that's
// named, or if that's 0, a single cell.
pub spec data Seam { left: Int = 0, right: Int = 0 }

// The first cell and the first phrase are placeholders. `input` has the ids of the symbols so far,
// and `offsets` says where each cell starts in it, and then where it ends.
pub spec data Layout {
  cells: List<Cell>,
  phrases: List<Phrase>,
  input: List<Int>,
  offsets: List<Int>,
  seams: List<Seam>,
}

// A seam, and the cell that it comes before.
pub spec data Twin { left: Int, at: Int, right: Int }

pub spec fn Layout.is_valid(self) -> Bool {
  @has_homes() and @is_nested() and @is_linked() and @spells_input() and @has_seams()
}

// Each phrase is written out before any cell uses it, and is used by a cell as well. Their homes
// are in the order of their ids.
pub spec fn Layout.has_homes(self) -> Bool {
  @cells.size >= 1
    and @phrases.size >= 1
    and @cells[0] == Cell { item: 0, count: 0 }
    and (every at in 1..@cells.size { @is_entry(at) })
    and (every id in 1..@phrases.size { @has_home(id) })
    and every id in 1..@phrases.size {
      every older in 1..id { @phrases[older].home < @phrases[id].home }
    }
}

spec fn Layout.is_entry(self, at: Int) -> Bool {
  require 0 <= at < @cells.size

  Cell { item, count, .. } = @cells[at]
  count >= 1
    and item >= 1
    and (item % 2 == 1 or (item / 2 < @phrases.size and @phrases[item / 2].home <= at))
}

spec fn Layout.has_home(self, id: Int) -> Bool {
  require 0 <= id < @phrases.size

  Phrase { start, end, home, .. } = @phrases[id]
  1 <= start and start + 2 <= end <= home < @cells.size and @cells[home].item == 2 * id
}

// A home that comes straight after its phrase is a repeat cell, and is part of the first use.
pub spec fn Phrase.stop(self) -> Int {
  if @home == @end { @end + 1 } else { @end }
}

pub spec fn Layout.is_repeat(self, at: Int) -> Bool {
  require 0 <= at < @cells.size

  id = @cells[at].item / 2
  at == 0
    or (@cells[at].item == 2 * id
      and 1 <= id < @phrases.size
      and @phrases[id].end == at
      and @phrases[id].home == at)
}

// Ranges nest, and each entry's edge tells the truth about them.
pub spec fn Layout.is_nested(self) -> Bool {
  @ranges_nest()
    and (every at in 1..@cells.size {
      if @is_repeat(at) {
        @cells[at].edge == Edge {}
      } else {
        @has_true_edge(0, at, at + 1, @cells[at].edge)
      }
    })
    and every id in 1..@phrases.size {
      @has_true_edge(id, @phrases[id].start, @phrases[id].stop(), @phrases[id].edge)
    }
}

spec fn Layout.ranges_nest(self) -> Bool {
  every a in 1..@phrases.size {
    every b in 1..@phrases.size {
      (first, second) = (@phrases[a], @phrases[b])
      a == b
        or first.stop() <= second.start
        or second.stop() <= first.start
        or first.encloses(second)
        or second.encloses(first)
    }
  }
}

spec fn Phrase.encloses(self, other: Phrase) -> Bool {
  @start <= other.start and other.stop() <= @end and (@start < other.start or other.stop() < @end)
}

// The edge of the entry from `start` to `stop` names the smallest phrase around it that starts or
// ends with it. The entry is the first use of `own`, or a cell.
spec fn Layout.has_true_edge(self, own: Int, start: Int, stop: Int, edge: Edge) -> Bool {
  Edge { opens, closes } = edge
  0 <= opens < @phrases.size
    and 0 <= closes < @phrases.size
    and (opens == 0 or closes == 0)
    and (opens == 0 or (@phrases[opens].start == start and stop < @phrases[opens].end))
    and (closes == 0 or (@phrases[closes].end == stop and @phrases[closes].start < start))
    and every id in 1..@phrases.size {
      outer = @phrases[id]
      if id != own and outer.start <= start and stop <= outer.end {
        (outer.start < start or (opens != 0 and @phrases[opens].end <= outer.end))
          and (stop < outer.end or (closes != 0 and outer.start <= @phrases[closes].start))
      }
    }
}

// Each phrase can find its first entry, and its last one unless a newer phrase has taken that.
pub spec fn Layout.is_linked(self) -> Bool {
  every id in 1..@phrases.size { @is_in_ring(id) and @has_closer(id) }
}

spec fn Layout.is_in_ring(self, id: Int) -> Bool {
  require 0 <= id < @phrases.size

  Phrase { start, inner, .. } = @phrases[id]
  1 <= inner < @phrases.size
    and @phrases[inner].start == start
    and @edge_of(0, start).opens != 0
    and @phrases[inner].edge.opens == if @edge_of(0, start).opens == id { 0 } else { id }
}

spec fn Layout.has_closer(self, id: Int) -> Bool {
  require 0 <= id < @phrases.size

  Phrase { end, last, closer, .. } = @phrases[id]
  0 <= closer < @phrases.size
    and (closer == last or closer > id)
    and @edge_of(closer, end - 1).closes == id
}

// Each cell expands to its own stretch of the input, and each phrase to that of its range.
pub spec fn Layout.spells_input(self) -> Bool {
  @has_offsets()
    and (every at in 1..@cells.size {
      @stretch(at, at + 1) == copies(@text_of(@cells[at].item), @cells[at].count)
    })
    and every id in 1..@phrases.size {
      @phrases[id].text == @stretch(@phrases[id].start, @phrases[id].end)
    }
}

pub spec fn Layout.has_offsets(self) -> Bool {
  @offsets.size == @cells.size + 1
    and @cells.size >= 1
    and @offsets[1] == 0
    and @offsets[@cells.size] == @input.size
    and every end in 1..@offsets.size {
      every start in 1..end { @offsets[start] < @offsets[end] }
    }
}

// The part of the input that some cells cover.
pub spec fn Layout.stretch(self, start: Int, end: Int) -> [Int] {
  opaque

  if not (1 <= start <= end < @offsets.size) { return [] }
  (from, to) = (@offsets[start], @offsets[end])
  if 0 <= from <= to <= @input.size { @input[from..to] } else { [] }
}

// The symbols that one copy of an item stands for.
pub spec fn Layout.text_of(self, item: Int) -> [Int] {
  if item % 2 == 0 and 1 <= item / 2 < @phrases.size { @phrases[item / 2].text } else { [item / 2] }
}

pub spec fn copies(text: [Int], count: Int) -> [Int] {
  claim result.size == text.size * max(count, 0)

  if count <= 0 { [] } else { text + copies(text, count - 1) }
}

// The sum of the counts of the cells before `limit` that use a phrase.
pub spec fn Layout.uses_before(self, limit: Int, id: Int) -> Int {
  opaque

  decreases limit

  if limit <= 1 { return 0 }
  (item, count) = @entry(0, limit - 1)
  @uses_before(limit - 1, id) + if item == 2 * id { count } else { 0 }
}

// What's true between pushes.
pub spec fn Layout.is_finished(self) -> Bool {
  opaque

  @keeps_rules() and @has_past()
}

spec fn Layout.keeps_rules(self) -> Bool {
  @is_valid()
    and @has_no_repeats_before(@cells.size)
    and @hides_no_repeats()
    and @wants_last_cells(@cells.size)
}

// What's true during a push, when the pair that ends with the last cell is yet to be looked for.
pub spec fn Layout.is_pending(self) -> Bool {
  opaque

  @is_valid()
    and @is_open()
    and @is_unique_so_far()
    and @wants_last_cells(@cells.size - 1)
    and @has_past()
}

// The edge of a first use, or if that's 0, of the cell.
pub spec fn Layout.edge_of(self, first_use: Int, at: Int) -> Edge {
  if 1 <= first_use < @phrases.size { return @phrases[first_use].edge }
  if 0 <= at < @cells.size { @cells[at].edge } else { Edge {} }
}

pub spec fn Layout.left_edge(self, twin: Twin) -> Edge { @edge_of(twin.left, twin.at - 1) }

pub spec fn Layout.right_edge(self, twin: Twin) -> Edge { @edge_of(twin.right, twin.at) }

pub spec fn Layout.start_of(self, twin: Twin) -> Int {
  if 1 <= twin.left < @phrases.size { @phrases[twin.left].start } else { twin.at - 1 }
}

pub spec fn Layout.end_of(self, twin: Twin) -> Int {
  if 1 <= twin.right < @phrases.size { @phrases[twin.right].stop() } else { twin.at + 1 }
}

// The count of a phrase's first use.
pub spec fn Layout.first_count(self, id: Int) -> Int {
  require 0 <= id < @phrases.size

  Phrase { end, home, .. } = @phrases[id]
  if home == end and 0 <= end < @cells.size { @cells[end].count + 1 } else { 1 }
}

// Whether two entries are neighbors in one phrase, or at the top level.
pub spec fn Layout.is_pair(self, twin: Twin) -> Bool {
  Twin { left, at, right } = twin
  0 <= left < @phrases.size
    and 0 <= right < @phrases.size
    and 2 <= at < @cells.size
    and (if left == 0 { not @is_repeat(at - 1) } else { @phrases[left].stop() == at })
    and (if right == 0 { not @is_repeat(at) } else { @phrases[right].start == at })
    and @left_edge(twin).closes == 0
    and @right_edge(twin).opens == 0
}

// A pair meets before each cell, but for the first and those that repeat a first use.
pub spec fn Layout.has_seams(self) -> Bool {
  @seams.size == @cells.size
    and every at in 2..@cells.size { @is_repeat(at) or @is_pair(@twin_at(at)) }
}

pub spec fn Layout.twin_at(self, at: Int) -> Twin {
  seam = @seams.get(at) else Seam {}
  Twin { left: seam.left, at, right: seam.right }
}

// The item and the count of a first use, or if that's 0, of the cell.
pub spec fn Layout.entry(self, first_use: Int, at: Int) -> (Int, Int) {
  if 1 <= first_use < @phrases.size { return (2 * first_use, @first_count(first_use)) }
  if 0 <= at < @cells.size { (@cells[at].item, @cells[at].count) } else { (0, 0) }
}

pub spec fn Layout.is_seam(self, at: Int) -> Bool { 2 <= at < @cells.size and not @is_repeat(at) }

pub spec data Pair { left: (Int, Int), right: (Int, Int) }

pub spec fn Layout.pair_at(self, at: Int) -> Pair {
  opaque

  Pair { left: @entry(@twin_at(at).left, at - 1), right: @entry(@twin_at(at).right, at) }
}

// The pair at a seam has two different items, and no earlier seam has that pair.
pub spec fn Layout.has_new_pair(self, at: Int) -> Bool {
  @pair_at(at).left.0 != @pair_at(at).right.0
    and every earlier in 2..at { not @is_seam(earlier) or @pair_at(earlier) != @pair_at(at) }
}

pub spec fn Layout.has_no_repeats_before(self, limit: Int) -> Bool {
  every at in 2..limit { not @is_seam(at) or @has_new_pair(at) }
}

// Whether the last cell may be rewritten. If it's a phrase's home, its count is one that the first
// use doesn't have, so it never will be.
pub spec fn Layout.is_open(self) -> Bool {
  last = @cells.size - 1
  last >= 1 and every id in 1..@phrases.size {
    @phrases[id].home < last or (@cells[last].count > 1 and @phrases[id].end < last)
  }
}

// Whether the last two cells repeat an earlier pair.
pub spec fn Layout.repeats(self, twin: Twin) -> Bool {
  last = @cells.size - 1
  @is_open()
    and @is_pair(twin)
    and twin.at < last
    and @cells[last - 1].item != @cells[last].item
    and @entry(twin.left, twin.at - 1) == @entry(0, last - 1)
    and @entry(twin.right, twin.at) == @entry(0, last)
}

// Whether the twin is all of a phrase.
pub spec fn Layout.is_whole(self, twin: Twin) -> Bool {
  @left_edge(twin).opens != 0 and @right_edge(twin).closes != 0
}

// Whether the twin's first entry is a phrase that has no other use but in the last two cells.
pub spec fn Layout.loses_a_use(self, twin: Twin) -> Bool {
  1 <= twin.left < @phrases.size and @phrases[twin.left].home == @cells.size - 2
}

pub spec fn Layout.with_entry(self, item: Int, count: Int) -> Layout {
  last = @cells.size - 1
  input = @input + copies(@text_of(item), count)
  Layout {
    cells: @cells + [Cell { item, count }],
    phrases: @phrases,
    input,
    offsets: @offsets + [input.size],
    seams: @seams
      + [Seam { left: if last >= 0 and @is_repeat(last) { @cells[last].item / 2 } else { 0 } }],
  }
}

// Whether the last two cells have the same item.
pub spec fn Layout.can_merge(self) -> Bool {
  @is_open() and @cells[@cells.size - 2].item == @cells[@cells.size - 1].item
}

pub spec fn Layout.merged(self) -> Layout {
  require @cells.size >= 2

  (before, last) = (@cells[@cells.size - 2], @cells[@cells.size - 1])
  @ending_with(last.item, before.count + last.count)
}

// Uses the phrase that the twin is the whole of.
pub spec fn Layout.reusing(self, twin: Twin) -> Layout {
  require @cells.size >= 2

  @ending_with(2 * @left_edge(twin).opens, 1)
}

// Puts one cell in place of the last two.
spec fn Layout.ending_with(self, item: Int, count: Int) -> Layout {
  require @cells.size >= 2

  @rewritten(
    @cells[..@cells.size - 2] + [Cell { item, count }],
    @phrases,
    @seams_after((0, 0), (0, 0), (0, 0)),
  )
}

// After any rewrite, the last cell covers what the last two did.
spec fn Layout.rewritten(self, cells: [Cell], phrases: [Phrase], seams: [Seam]) -> Layout {
  Layout {
    cells,
    phrases,
    input: @input,
    offsets: @offsets[..max(@offsets.size - 2, 0)] + [@input.size],
    seams,
  }
}

// A rewrite gives two entries new edges. Each is the first use of a phrase, or if that's 0, a cell.
spec data Mark { first_use: Int, at: Int, edge: Edge }

spec fn edge_after(first: Mark, second: Mark, first_use: Int, at: Int, edge: Edge) -> Edge {
  if first.first_use == first_use and (first_use != 0 or first.at == at) { return first.edge }
  if second.first_use == first_use and (first_use != 0 or second.at == at) { return second.edge }
  edge
}

spec fn one_use(id: Int) -> Cell { Cell { item: 2 * id, count: 1 } }

// The first `count` cells with those two edges.
spec fn Layout.cells_after(self, count: Int, first: Mark, second: Mark) -> [Cell] {
  opaque

  require 0 <= count <= @cells.size
  claim result.size == count
  claim every at in 0..count {
    result[at].item == @cells[at].item
      and result[at].count == @cells[at].count
      and result[at].edge == edge_after(first, second, 0, at, @cells[at].edge)
  }

  range_list(0, count).map(at => {
    Cell { ..@cells[at], edge: edge_after(first, second, 0, at, @cells[at].edge) }
  })
}

// The first `count` phrases with those two edges. One phrase gets a new `inner`, and one a new
// `closer`.
spec fn Layout.phrases_after(
  self,
  count: Int,
  first: Mark,
  second: Mark,
  inner: (Int, Int),
  closer: (Int, Int),
) -> [Phrase] {
  opaque

  require 0 <= count <= @phrases.size
  claim result.size == count
  claim every id in 0..count {
    (was, now) = (@phrases[id], result[id])
    now.start == was.start
      and now.end == was.end
      and now.home == was.home
      and now.last == was.last
      and now.text == was.text
      and now.edge == edge_after(first, second, id, 0, was.edge)
      and now.inner == (if 0 < id == inner.0 { inner.1 } else { was.inner })
      and now.closer == (if 0 < id == closer.0 { closer.1 } else { was.closer })
  }

  range_list(0, count).map(id => Phrase {
    ..@phrases[id],
    edge: edge_after(first, second, id, 0, @phrases[id].edge),
    inner: if 0 < id == inner.0 { inner.1 } else { @phrases[id].inner },
    closer: if 0 < id == closer.0 { closer.1 } else { @phrases[id].closer },
  })
}

// All the seams but the last. Each pair has the position of one that changes, or 0, and the first
// use that's then on its right or its left.
spec fn Layout.seams_after(
  self,
  right: (Int, Int),
  left: (Int, Int),
  other_left: (Int, Int),
) -> [Seam] {
  opaque

  claim result.size == max(@seams.size - 1, 0)
  claim every at in 0..result.size {
    result[at].right == (if 1 < at == right.0 { right.1 } else { @seams[at].right })
      and result[at].left
        == if 1 < at == left.0 {
          left.1
        } else if 1 < at == other_left.0 {
          other_left.1
        } else {
          @seams[at].left
        }
  }

  range_list(0, max(@seams.size - 1, 0)).map(at => Seam {
    left: if 1 < at == left.0 {
      left.1
    } else if 1 < at == other_left.0 {
      other_left.1
    } else {
      @seams[at].left
    },
    right: if 1 < at == right.0 { right.1 } else { @seams[at].right },
  })
}

// The seams on each side of the twin, or 0 where it has no neighbor.
spec fn Layout.seam_before(self, twin: Twin) -> Int {
  if @left_edge(twin).opens == 0 { @start_of(twin) } else { 0 }
}

spec fn Layout.seam_after(self, twin: Twin) -> Int {
  if @right_edge(twin).closes == 0 { @end_of(twin) } else { 0 }
}

// The phrase that a new one goes after in its ring: the one that it opens, or else the innermost.
pub spec fn Layout.ring_owner(self, twin: Twin) -> Int {
  opens = @left_edge(twin).opens
  if opens != 0 { opens } else { @edge_of(0, @start_of(twin)).opens }
}

// A phrase that's written out where the twin is.
spec fn Layout.phrase_of(self, twin: Twin, inner: Int) -> Phrase {
  Phrase {
    start: @start_of(twin),
    end: @end_of(twin),
    edge: Edge { opens: @left_edge(twin).opens, closes: @right_edge(twin).closes },
    inner,
    last: twin.right,
    home: @cells.size - 2,
    closer: twin.right,
    text: @stretch(@start_of(twin), @end_of(twin)),
  }
}

// Makes a phrase of the twin.
pub spec fn Layout.with_phrase(self, twin: Twin) -> Layout {
  require @cells.size >= 2

  id = @phrases.size
  owner = @ring_owner(twin)
  first = Mark { first_use: twin.left, at: twin.at - 1, edge: Edge { opens: id } }
  second = Mark { first_use: twin.right, at: twin.at, edge: Edge { closes: id } }
  older = @phrases_after(id, first, second, (owner, id), (@right_edge(twin).closes, id))
  phrase = @phrase_of(twin, if 1 <= owner < id { @phrases[owner].inner } else { id })
  seams = @seams_after((@seam_before(twin), id), (@seam_after(twin), id), (0, 0))
  @rewritten(@cells_after(@cells.size - 2, first, second) + [one_use(id)], older + [phrase], seams)
}

// Moves the twin's second entry into its first, which is the newest phrase.
pub spec fn Layout.lengthened(self, twin: Twin) -> Layout {
  require @cells.size >= 2, @loses_a_use(twin)

  id = twin.left
  first = Mark { first_use: @phrases[id].last, at: twin.at - 1, edge: Edge {} }
  second = Mark { first_use: twin.right, at: twin.at, edge: Edge { closes: id } }
  older = @phrases_after(id, first, second, (0, 0), (@right_edge(twin).closes, id))
  phrase = @phrase_of(twin, @phrases[id].inner)
  seams = @seams_after((0, 0), (@seam_after(twin), id), (twin.at, @phrases[id].last))
  @rewritten(@cells_after(@cells.size - 2, first, second) + [one_use(id)], older + [phrase], seams)
}

// Uses the phrase that the twin is the whole of, and hands it the entries of the twin's first,
// which is the newest phrase.
pub spec fn Layout.dissolved(self, twin: Twin) -> Layout {
  require @cells.size >= 2, @loses_a_use(twin)

  id = twin.left
  Phrase { start, edge, inner, last, .. } = @phrases[id]
  first = Mark {
    first_use: if @edge_of(0, start).opens == id { 0 } else { inner },
    at: start,
    edge,
  }

  second = Mark { first_use: last, at: twin.at - 1, edge: Edge {} }
  older = @phrases_after(id, first, second, (edge.opens, inner), (0, 0))
  @rewritten(
    @cells_after(@cells.size - 2, first, second) + [one_use(edge.opens)],
    older,
    @seams_after((0, 0), (0, 0), (twin.at, last)),
  )
}
