// Keeps the table of pairs in step with the cells.
//
// The table finds a cell by the pair that it made with the one before when it was added. A phrase
// may since have come between them, but only the latest cell to make a pair can still make it.

part of grammar

inline fn Grammar.settle_open_cell(edit self, last: Cell) {
  proved require @has_state(), @layout.is_pending(), @cells.size == @layout.cells.size - 1
  proved require @has_open_hash(), last == @last_cell()
  claim @has_cells_before(@cells.size), @has_table(), @pairs.size == @cells.size
  claim @has_phrases_before(@cells.size)

  proof {
    layout.pending_is_valid(@layout)
    layout.uses_are_bounded(@layout, @cells.size, last.item / 2)
    layout.uses_grow_by_a_cell(@layout, @cells.size - 1)
  }

  if is_phrase(last.item) { @add_uses(id_of(last.item), last.count) }
  if last.edge == repeat { return @pairs.skip_cell() }
  slot = @take_slot(@open_hash)
  @cells[@cells.size - 1].edge = fit(middle_with_slot(slot))
  @pairs.prefetch_slot(slot)
}

// Removes the open cell, and opens this one, which is before it.
inline fn Grammar.reopen(edit self, cell: Cell) {
  proved require @has_state(),
    @cells.size == @layout.cells.size >= 3,
    cell == @cell(@cells.size - 2)
  proved require @layout.is_pending() or @layout.is_finished()
  claim @has_state(), @cells == (old @cells)[..old @cells.size - 1]

  proof {
    layout.uses_are_bounded(@layout, @cells.size - 2, cell.item / 2)
    layout.uses_grow_by_a_cell(@layout, @cells.size - 2)
  }

  var slot = slot_of(cell.edge)
  if slot == no_slot and cell.edge != repeat {
    at = @cells.size - 2
    slot = @search_pairs(@hash_at(at), @cell(at - 1), cell.item, cell.count)
      else panic("the cell is in the table")
  }

  _ = @cells.pop()
  @pairs.release_newest(slot)
  if is_phrase(cell.item) { @add_uses(id_of(cell.item), -cell.count) }
}

// Gives the table its next cell, and returns that one's slot. A repeat cell is part of a first use,
// so it has to be skipped instead.
inline fn Grammar.take_slot(edit self, hash: u64) -> Int {
  proved require @can_take_slot(hash)
  claim @has_taken_slot(old self, hash, result)

  @pairs.claim_if_absent(hash, proof_only(@layout.cells_at(@pairs.size))) else @find_slot(hash)
}

// The next cell gets the slot of any others that end its pair, or else one of its own.
fn Grammar.find_slot(edit self, hash: u64) -> Int {
  proved require @can_take_slot(hash)
  claim @has_taken_slot(old self, hash, result)

  at = @pairs.size
  cell = @cell(at)
  slot = @search_pairs(hash, @cell(at - 1), cell.item, cell.count)
    else return @pairs.claim_slot(hash, proof_only(@layout.cells_at(at)))
  @pairs.cover(slot)
  slot
}

// Returns the slot of the cells that end a pair. This is for the few searches that a glance doesn't
// settle.
fn Grammar.search_pairs(edit self, hash: u64, left: Cell, item: Item, count: Int) -> Int? {
  spec pair = pair_of(left, item, count)

  proved require @has_cells_before(@pairs.size), @has_table(), hash == @hash_of(pair)
  claim @has_table(), @pairs.claims == old @pairs.claims, @pairs.unwritten >= old @pairs.unwritten
  claim if result is some(slot) {
    @pairs.unwritten == @pairs.size and @pairs.has_pair(slot, pair)
  } else {
    every known in @pairs.claims { not known.is_for(pair) }
  }

  var search = @pairs.search(hash)
  while @pairs.next_slot(edit search, hash) is some(slot) {
    invariant every known in @pairs.claims {
      not known.is_for(pair) or @pairs.is_ahead(search, hash, known.slot)
    }

    @write_pairs()
    if @has_cells(@pairs.cell(slot), left, item, count) { return slot }
  }

  none
}

// Whether these are the cells that end at a position from the table.
inline fn Grammar.has_cells(self, at: Int, left: Cell, item: Item, count: Int) -> Bool {
  at > 0
    and @cell(at - 1).item == left.item
    and @cell(at).item == item
    and @cell(at - 1).count == left.count
    and @cell(at).count == count
}

fn Grammar.write_pairs(edit self) {
  proved require @has_cells_before(@pairs.size), @has_table()
  claim @has_table(), @pairs.unwritten == @pairs.size

  while @pairs.unwritten < @pairs.size { @pairs.write_next(slot_of(@cell(@pairs.unwritten).edge)) }
}

fn Grammar.grow_pairs(edit self) {
  proved require @is_valid(), @cells.size > @pairs.capacity
  claim @is_valid()

  @pairs.clear_and_grow()
  @index_cells()
}

// Fills an empty table. The cells go in order, so that the last can still be taken back first.
fn Grammar.index_cells(edit self) {
  proved require @is_stored(), @has_open_hash(), @pairs.is_valid(), @pairs.size == 0
  proved require @is_within_limits()
  claim @is_valid()

  for at in 0..@cells.size - 1 {
    if at + 16 < @cells.size {
      later = @hash_at(at + 16)
      @pairs.prefetch_tags(later)
      @pairs.prefetch_slots(later)
      @cells.prefetch(at + 128)
    }

    @index_cell(at)
  }
}

inline fn Grammar.index_cell(edit self, at: Int) {
  proved require @is_stored(),
    @has_table(),
    at == @pairs.size == @pairs.unwritten,
    at < @cells.size - 1
  claim @is_stored(), @has_table(), at + 1 == @pairs.size == @pairs.unwritten

  edge = @cell(at).edge
  if edge == repeat {
    @pairs.skip_cell()
    return @pairs.write_next(no_slot)
  }

  slot = @take_slot(@hash_at(at))
  if @pairs.unwritten == at { @pairs.write_next(slot) }
  if not opens(edge) and not closes(edge) { @cells[at].edge = fit(middle_with_slot(slot)) }

  proof { prove (old self).has_cell(at), @has_cell(at), @has_claim(at) }
}

// The hash of the pair that ends with a cell.
inline fn Grammar.hash_at(self, at: Int) -> u64 {
  claim result == @hash_of(pair_of(@cell(at - 1), @cell(at).item, @cell(at).count))

  (before, cell) = (@cell(at - 1), @cell(at))
  @pairs.hash(before.item, before.count, cell.item, cell.count)
}
