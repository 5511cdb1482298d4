// Takes whole entries off the end of the input, and puts them on.
//
// A phrase is made by the first cell that uses it, its home, and only the last cell is ever
// rewritten. So without its last cell, and any phrase that the cell made, a grammar is just as it
// was when it had one cell fewer.

part of grammar

// Whether the open cell is the home of its phrase, which is then the newest.
inline fn Grammar.ends_with_home(self) -> Bool {
  proved require @is_stored()
  claim result == @layout.ends_with_home()

  proof layout.describe_last_cell(@layout)
  item = @last_cell().item
  is_phrase(item) and id_of(item) != top and @phrase(id_of(item)).uses == 1
}

// Removes the open cell, and the symbols that it covers.
//
// That leaves the hints about the end stale. Nothing reads them, since a cell is only removed to
// make way for other entries, and `append_entry` sets them afresh.
inline fn Grammar.remove_last_cell(edit self) {
  proved require @is_valid()
  require @cells.size >= 3
  claim @is_valid(),
    @layout == (old @layout).without_last_cell(),
    @cells.size == old @cells.size - 1

  last = @last_cell()
  is_home = @ends_with_home()
  size = @size_of(last.item) * last.count
  @reopen(@cell(@cells.size - 2))
  @drop_last_cell(size, is_home)
  @open_hash = @hash_at(@cells.size - 1)
  @first_removed = min(@first_removed, @cells.size)
}

// Forgets the symbols of a cell that's gone, and the phrase that it made.
inline fn Grammar.drop_last_cell(edit self, size: Int, is_home: Bool) {
  proved require @has_state(), @layout.is_finished(), 2 <= @cells.size == @layout.cells.size - 1
  proved require size == @layout.size_at(@cells.size), is_home == @layout.ends_with_home()
  claim @is_valid_but_for_open_hash(), @layout == (old @layout).without_last_cell()

  proof {
    layout.remove_last_cell(@layout)
    if is_home { layout.describe_newest_phrase(@layout) }
  }

  @size -= size
  if is_home { @remove_newest_phrase() }
  @layout = proof_only(@layout.without_last_cell())

  proof {
    prove every at in 0..@cells.size { @has_cell(at) }
    prove every id in 1..@phrases.size { @has_phrase(id) }
    prove every settled in 0..@cells.size - 1 { @has_claim(settled) }
  }
}

// Adds copies of a symbol or a phrase to the end of the input, as one entry.
inline fn Grammar.append_entry(edit self, item: Item, count: Int) {
  spec text = layout.copies((old @layout).text_of(item), count)

  proved require @is_valid(), @can_hold((item, count))
  proved require has_room_for<W>(@size + text.size, @cells.size + 1)
  claim @is_valid(), @layout.input == old @layout.input + text, @layout.keeps_texts(old @layout)
  claim @cells.size <= old @cells.size + 1
  claim is_paid_for(
    1,
    @cells.size - old @cells.size,
    Grammar.two_cells.calls.size,
    Grammar.fold.calls.size,
  )

  @update_hints_for_item(item)
  @size += @size_of(item) * count
  @note_entry(item, count)
  @settle_open_cell(@last_cell())
  @cells.push(Cell<Int> { item, count: 1, edge: middle }.to())
  @replace_open_cell(item, count)
  if @cells.size > @pairs.capacity { @grow_pairs() }
}

spec fn Grammar.can_hold(self, entry: Entry) -> Bool {
  @layout.has_item(entry.0) and entry.1 >= 1 and fits<W>(entry.0)
}

// Returns the lowest cell that `remove_last_cell` has removed since this was last called, or else a
// number that's past them all.
pub fn Grammar.take_first_removed(edit self) -> Int {
  claim if (old self).is_valid() { @is_valid() }

  replace(edit @first_removed, Int.max_value())
}
