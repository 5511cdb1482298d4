// Looks for the twin of the last two entries, which is an earlier place that has the same pair.
//
// Each of a twin's entries is a cell or a first use. Two cells are found in the table of pairs. A
// first use isn't a cell, so its pairs are found from its phrase instead.

part of grammar

// Two neighboring entries, the second of which starts at the cell `at`. Each is the first use of
// the phrase that's named, or else a single cell.
type Twin { left: PhraseId, left_edge: Edge, at: Int, right: PhraseId, right_edge: Edge }

const one_cell: PhraseId = 0

// Looks for a twin in which either entry is a first use.
inline fn Grammar.twin_with_first_use(self, left: Cell, item: Item, count: Int) -> Twin? {
  proved require @is_searching(left, item, count)
  claim if result is some(twin) { @is_twin(twin) }
  claim if result is none {
    @has_no_twin(true, false) and @has_no_twin(false, true) and @has_no_twin(true, true)
  }

  proof layout.pending_is_valid(@layout)
  if is_phrase(left.item) and @first_use_then_cell(left, item, count) is some(twin) { return twin }
  if not is_phrase(item) { return none }
  right = id_of(item)
  Phrase { start: at, edge: right_edge, .. } = @phrase(right)
  if opens(right_edge) { return none }

  previous = @cell(at - 1)
  if not closes(previous.edge) {
    if previous.item != left.item or previous.count != left.count { return none }
    if @first_count(right) != count { return none }
    return Twin { left: one_cell, left_edge: previous.edge, at, right, right_edge }
  }

  if not is_phrase(left.item) { return none }
  Phrase { end, edge: left_edge, .. } = @phrase(id_of(left.item))
  if end + Int(left.count > 1) != at or closes(left_edge) { return none }
  if @first_count(id_of(left.item)) != left.count or @first_count(right) != count { return none }
  Twin { left: id_of(left.item), left_edge, at, right, right_edge }
}

// Looks for a twin that's a first use and then a cell.
inline fn Grammar.first_use_then_cell(self, left: Cell, item: Item, count: Int) -> Twin? {
  proved require @is_searching(left, item, count), is_phrase(left.item)
  claim if result is some(twin) { @is_twin(twin) } else { @has_no_twin(true, false) }

  proof layout.pending_is_valid(@layout)
  id = id_of(left.item)
  var at = @phrase(id).end
  if left.count > 1 {
    at += 1
    if at >= @cells.size - 1 or @first_count(id) != left.count { return none }
  }

  // If the count is 1 and the first use's isn't, this is its repeat cell, which can't match.
  next = @cell(at)
  if next.item != item or next.count != count or opens(next.edge) { return none }
  left_edge = @phrase(id).edge
  if closes(left_edge) { return none }
  proof if id != top { layout.first_use_has_neighbor(@layout, id) }
  Twin { left: id, left_edge, at, right: one_cell, right_edge: next.edge }
}

// Looks for a twin that's two cells.
inline fn Grammar.two_cells(edit self, hash: u64, left: Cell, item: Item, count: Int) -> Twin? {
  proved require @is_searching(left, item, count), hash == @hash_of(pair_of(left, item, count))
  claim @has_table(), @pairs.size == old @pairs.size
  claim if result is some(twin) {
    @is_twin(twin) and twin.left == one_cell
  } else {
    @has_no_twin(false, false)
  }

  proof layout.pending_is_valid(@layout)
  at = match @pairs.glance(hash) {
    :absent => return none
    :likely(cell) if @has_cells(cell, left, item, count) => cell
    else => {
      slot = try @search_pairs(hash, left, item, count)
      @pairs.cell(slot)
    }
  }

  proof @only_the_latest_is_a_twin(at)
  if @are_neighbors(at) { @cells_ending_at(at) } else { none }
}

// A cell and the one before stop being a pair when a phrase ends or starts between them.
inline fn Grammar.are_neighbors(self, at: Int) -> Bool {
  not closes(@cell(at - 1).edge) and not opens(@cell(at).edge)
}

inline fn Grammar.cells_ending_at(self, at: Int) -> Twin {
  spec last = @layout.cells.size - 1

  proved require @layout.is_pending(), @has_cells_before(last), 0 < at < last, @are_neighbors(at)
  proved require @layout.cells_at(at) == @layout.cells_at(last),
    @layout.entry(0, at - 1).0 != @layout.entry(0, at).0
  claim @is_twin(result), result.left == one_cell

  proof {
    layout.cells_are_a_twin(@layout, at)
    prove @has_cell(at - 1), @has_cell(at)
  }

  (left_edge, right_edge) = (@cell(at - 1).edge, @cell(at).edge)
  Twin { left: one_cell, left_edge, at, right: one_cell, right_edge }
}

// The cell after the twin, whose second entry has this count.
inline fn Grammar.end_of(self, twin: Twin, count: Int) -> Int {
  if twin.right == one_cell { twin.at + 1 } else { @phrase(twin.right).end + Int(count > 1) }
}

proof fn Grammar.only_the_latest_is_a_twin(self, at: Int) {
  spec last = @layout.cells.size - 1

  require @has_state(), @layout.is_pending(), @pairs.is_latest(at)
  require @pairs.claims[at].pair == @layout.cells_at(last)

  claim @are_neighbors(at) or @has_no_twin(false, false)

  layout.twin_is_latest(@layout)
  prove every other in 2..last {
    twin = @layout.twin_at(other)
    if twin.left == 0 and twin.right == 0 and @layout.repeats(twin) {
      other == at and @are_neighbors(at)
    }
  } by {
    twin = @layout.twin_at(other)
    if twin.left == 0 and twin.right == 0 and @layout.repeats(twin) {
      // No later cell ends the twin's pair, and none ends the pair at `at`, so they're one cell.
      prove other >= at
      prove other < @pairs.size, @has_claim(other)
      prove other == at
    }
  }
}
