// Says how a grammar stores its layout, for the proofs.
//
// A push starts by adding its symbol to the layout, which then has one cell that the grammar only
// has in variables. The grammar's open cell is the layout's last, or the one before that.

part of grammar

// What's true between pushes.
pub spec fn Grammar.is_valid(self) -> Bool { @is_valid_but_for_open_hash() and @has_open_hash() }

spec fn Grammar.is_valid_but_for_open_hash(self) -> Bool {
  @is_stored() and @has_table() and @pairs.size == @cells.size - 1
}

// All that reading the grammar relies on.
pub spec fn Grammar.is_stored(self) -> Bool {
  @layout.is_finished()
    and @size == @layout.input.size
    and @cells.size == @layout.cells.size
    and @has_cells_before(@cells.size)
    and @has_phrases()
}

// What's true during a push.
spec fn Grammar.has_state(self) -> Bool {
  @size == @layout.input.size
    and @layout.cells.size - 1 <= @cells.size <= @layout.cells.size
    and @has_cells_before(@layout.cells.size - 1)
    and @has_phrases()
    and @has_table()
    and @pairs.size == @cells.size - 1
}

// The layout ends with this entry, and its pair is yet to be looked for.
spec fn Grammar.is_pending(self, item: Item, count: Int) -> Bool {
  @has_state()
    and @layout.is_pending()
    and @layout.cells.size >= 2
    and @layout.cells[@layout.cells.size - 1] == layout.Cell { item, count }
    and fits<W>(item)
}

spec fn Grammar.is_searching(self, left: Cell, item: Item, count: Int) -> Bool {
  @is_pending(item, count) and left == @cell(@layout.cells.size - 2) and left.item != item
}

spec fn Grammar.has_cells_before(self, end: Int) -> Bool {
  1 <= @cells.size
    and end <= @cells.size
    and end <= @layout.cells.size
    and every at in 0..end { @has_cell(at) }
}

spec fn Grammar.has_cell(self, at: Int) -> Bool {
  if not (0 <= at < @cells.size and at < @layout.cells.size) { return false }
  (cell, model) = (@cells[at], @layout.cells[at])
  cell.item.int() == model.item
    and cell.count.int() == model.count
    and if @layout.is_repeat(at) {
      cell.edge.int() == repeat
    } else {
      stands_for(cell.edge.int(), model.edge)
    }
}

spec fn stands_for(edge: Int, model: layout.Edge) -> Bool {
  if model.opens != 0 {
    return model.opens > 0 and model.closes == 0 and edge == 4 * model.opens + 1
  }

  if model.closes != 0 { return model.closes > 0 and edge == 4 * model.closes + 2 }
  edge >= 0 and edge % 4 == 0
}

spec fn Grammar.has_phrases(self) -> Bool { @has_phrases_before(@cells.size - 1) }

// Their uses are counted in the cells before `settled`.
spec fn Grammar.has_phrases_before(self, settled: Int) -> Bool {
  @phrases.size == @layout.phrases.size
    and @phrases.size >= 1
    and @phrases[top].start.int() == 1
    and @phrases[top].end.int() == 0
    and every id in 1..@phrases.size { @has_phrase_before(id, settled) }
}

spec fn Grammar.has_phrase(self, id: PhraseId) -> Bool { @has_phrase_before(id, @cells.size - 1) }

spec fn Grammar.has_phrase_before(self, id: PhraseId, settled: Int) -> Bool {
  if not (1 <= id < @phrases.size and id < @layout.phrases.size) { return false }
  (phrase, model) = (@phrases[id], @layout.phrases[id])
  phrase.start.int() == model.start
    and phrase.end.int() == model.end
    and stands_for(phrase.edge.int(), model.edge)
    and phrase.size.int() == model.text.size
    and phrase.uses.int() == 1 + @layout.uses_before(settled, id)
    and phrase.inner.int() == model.inner
    and phrase.last.int() == model.last
}

// The table knows the pair that each of its cells ends.
spec fn Grammar.has_table(self) -> Bool {
  @pairs.is_valid()
    and @is_within_limits()
    and @pairs.size <= @cells.size <= @layout.cells.size
    and every at in 0..@pairs.size { @has_claim(at) }
}

spec fn Grammar.is_within_limits(self) -> Bool {
  @can_take(0) and (W.bits == 64 or 8 * @pairs.cells.size <= limit<W>())
}

pub spec fn Grammar.can_take(self, symbols: Int) -> Bool {
  has_room_for<W>(@layout.input.size + symbols, @layout.cells.size + (1 + most_entries) * symbols)
}

spec fn has_room_for<W: Word>(symbols: Int, cells: Int) -> Bool {
  W.bits == 64 or (2 * symbols <= limit<W>() and 32 * cells <= limit<W>())
}

// A cell that's yet to be written has its slot in its edge.
spec fn Grammar.has_claim(self, at: Int) -> Bool {
  require 0 <= at < @pairs.size, at < @cells.size, at < @layout.cells.size

  known = @pairs.claims[at]
  edge = @cells[at].edge.int()
  if @layout.is_repeat(at) { return known.slot == no_slot }
  known.slot >= 0
    and known.pair == @layout.cells_at(at)
    and known.hash == @hash_of(known.pair)
    and (edge == 4 * (known.slot + 1) or (at < @pairs.unwritten and (edge == 0 or edge % 4 != 0)))
}

spec fn Grammar.can_take_slot(self, hash: u64) -> Bool {
  at = @pairs.size
  @has_table() and at >= 1 and @has_cells_before(at + 1) and hash == @hash_of(@layout.cells_at(at))
}

// Whether the table has one more cell than an earlier grammar's. Its slot isn't in its edge yet.
spec fn Grammar.has_taken_slot(self, earlier: Grammar<W>, hash: u64, slot: Int) -> Bool {
  at = earlier.pairs.size
  @pairs.is_valid()
    and @is_within_limits()
    and 0 <= at < @cells.size <= @layout.cells.size
    and @pairs.size == at + 1
    and @pairs.unwritten >= earlier.pairs.unwritten
    and (every older in 0..at { @has_claim(older) })
    and 0 <= slot < @pairs.cells.size
    and @pairs.claims[at].slot == slot
    and @pairs.claims[at].hash == hash
    and @pairs.claims[at].pair == @layout.cells_at(at)
}

// Each entry that's added pays for a cell, a fold and two searches for a twin. A cell that's
// removed hands back what it saved.
spec fn is_paid_for(entries: Int, new_cells: Int, searches: Int, folds: Int) -> Bool {
  new_cells <= entries and searches + new_cells <= 2 * entries and folds + new_cells <= entries
}

spec fn Grammar.has_open_hash(self) -> Bool {
  at = @cells.size - 1
  0 <= at < @layout.cells.size
    and (@layout.is_repeat(at) or @open_hash == @hash_of(@layout.cells_at(at)))
}

spec fn Grammar.hash_of(self, pair: layout.Pair) -> u64 {
  hash_with_seed<W>(@pairs.seed, pair.left.0, pair.left.1, pair.right.0, pair.right.1)
}

spec fn hash_with_seed<W: Word>(seed: u64, a: Int, b: Int, c: Int, d: Int) -> u64 {
  opaque

  if is_int(a) and is_int(b) and is_int(c) and is_int(d) {
    seeded_hash<W>(seed, a, b, c, d)
  } else {
    0
  }
}

spec fn is_int(number: Int) -> Bool { Int.min_value() <= number <= Int.max_value() }

spec fn pair_of(left: Cell, item: Item, count: Int) -> layout.Pair {
  layout.Pair { left: (left.item, left.count), right: (item, count) }
}

spec fn Twin.model(self) -> layout.Twin { layout.Twin { left: @left, at: @at, right: @right } }

spec fn Grammar.is_twin(self, twin: Twin) -> Bool {
  @layout.repeats(twin.model())
    and stands_for(twin.left_edge, @layout.left_edge(twin.model()))
    and stands_for(twin.right_edge, @layout.right_edge(twin.model()))
}

// Whether the last two cells have no twin of one kind, by which of its entries are first uses.
spec fn Grammar.has_no_twin(self, left: Bool, right: Bool) -> Bool {
  every at in 2..@layout.cells.size - 1 {
    twin = @layout.twin_at(at)
    (twin.left != 0) != left or (twin.right != 0) != right or not @layout.repeats(twin)
  }
}

spec fn Grammar.can_fold(self, twin: Twin) -> Bool {
  @has_state() and @layout.is_pending() and @cells.size == @layout.cells.size - 1 and @is_twin(twin)
}

spec fn Grammar.can_reuse(self, twin: Twin) -> Bool {
  @can_fold(twin) and @layout.is_whole(twin.model())
}

spec fn Grammar.can_rewrite(self, twin: Twin, end: Int) -> Bool {
  @can_fold(twin)
    and not @layout.is_whole(twin.model())
    and twin.at < @pairs.unwritten
    and end == @layout.end_of(twin.model())
}

// These three steps change nothing but the layout, so they compile to nothing.
inline fn Grammar.note_entry(edit self, item: Item, count: Int) {
  spec next = (old @layout).with_entry(item, count)

  proved require @layout.is_finished(), @layout.has_item(item), count >= 1, fits<W>(item)
  proved require @size == @layout.with_entry(item, count).input.size,
    @cells.size == @layout.cells.size
  proved require @has_cells_before(@cells.size), @has_phrases(), @has_table(), @has_open_hash()
  proved require @pairs.size == @cells.size - 1, has_room_for<W>(@size, @cells.size + 1)
  claim @is_pending(item, count), @cells.size == @layout.cells.size - 1, @has_open_hash()
  claim @layout == next

  proof layout.add_entry(@layout, item, count)
  @layout = proof_only(@layout.with_entry(item, count))
}

inline fn Grammar.note_merge(edit self) {
  spec before = old @layout.cells.size - 2

  proved require @has_state(), @layout.is_pending(), @cells.size == @layout.cells.size - 1
  proved require @layout.entry(0, before).0 == @layout.entry(0, before + 1).0
  claim @layout == (old @layout).merged(),
    @has_state(),
    @layout.is_repeat(before) == (old @layout).is_repeat(before)
  claim @layout.keeps_texts(old @layout)
  claim if @layout.is_repeat(before) { @layout.is_finished() } else { @layout.is_pending() }

  proof layout.merge(@layout)
  @layout = proof_only(@layout.merged())
}

inline fn Grammar.note_reuse(edit self, twin: Twin) {
  proved require @can_reuse(twin), not @layout.loses_a_use(twin.model())
  claim @is_pending(phrase_item(phrase_of(twin.left_edge)), 1)
  claim @layout.input == old @layout.input, @cells.size == @layout.cells.size
  claim @layout.keeps_texts(old @layout)

  proof {
    layout.describe_twin(@layout, twin.model())
    layout.fold(@layout, twin.model())
  }

  @layout = proof_only(@layout.reusing(twin.model()))
}
