// Takes whole entries off the end of the input, and puts them on.
//
// A phrase is made by the first cell that uses it, its home, and only the last cell is ever
// rewritten. So without its last cell, and any phrase that the cell made, a grammar is just as it
// was when it had one cell fewer.

part of grammar

// Whether the open cell is the home of its phrase, which is then the newest.
inline fn Grammar.ends_with_home(self) -> Bool {
  proved require @is_stored()
  claim result == @layout.ends_with_home()

  proof layout.describe_last_cell(@layout)
  item = @last_cell().item
  is_phrase(item) and @phrase(id_of(item)).uses == 1
}

// Removes the open cell, and the symbols that it covers.
fn Grammar.remove_last_cell(edit self) {
  proved require @is_valid(), @cells.size >= 3
  claim @is_valid(), @layout == (old @layout).without_last_cell()

  last = @last_cell()
  is_home = @ends_with_home()
  @reopen(@cell(@cells.size - 2))
  @size -= @size_of(last.item) * last.count
  if is_home { @remove_newest_phrase() }
  @layout = proof_only(@layout.without_last_cell())
  @open_hash = @hash_at(@cells.size - 1)
  @first_removed = min(@first_removed, @cells.size)
}

// Adds copies of a symbol or a phrase to the end of the input, as one entry.
fn Grammar.append_entry(edit self, item: Item, count: Int) {
  proved require @is_valid(), @layout.has_item(item), count >= 1
  claim @is_valid()

  @size += @size_of(item) * count
  @ending = if is_phrase(item) { @phrases[id_of(item)].ending } else { fit(item) }
  @note_entry(item, count)
  @settle_open_cell(@last_cell())
  @cells.push(Cell<Int> { item, count: 1, edge: middle }.to())
  @replace_open_cell(item, count)
  if @cells.size > @pairs.capacity { @grow_pairs() }
}

// Returns the lowest cell that `remove_last_cell` has removed since this was last called, or else a
// number that's past them all.
pub fn Grammar.take_first_removed(edit self) -> Int {
  replace(edit @first_removed, Int.max_value())
}
