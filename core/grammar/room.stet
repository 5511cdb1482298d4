// Says how much a grammar can hold in its type W, and moves it to a wider type.

part of grammar

// The most symbols that the widest grammar holds. It's the largest Size, so one skip can pass them
// all, and a sum of a few positions can't overflow.
pub const max_size = 1 << 56

// How many of W's numbers each cell needs. The largest that depends on the cells is an edge that
// holds a slot, which is up to 4 times the number of slots. The table grows to fewer than 4 slots a
// cell, so this leaves a factor of two to spare.
const numbers_per_cell = 32

// Half as many as the numbers that W holds, from 0 up.
inline fn half_range<W: Word>() -> Int { 1 << min(W.bits - 1, 62) }

// No count, size or number of uses is above the size of the input, but a phrase's reach may be
// nearly twice that.
inline fn most_symbols<W: Word>() -> Int { min(half_range<W>(), max_size) }

// Whether every number is sure to fit in W after that many more symbols, with ids up to this.
pub fn Grammar.has_room(self, symbols: Size, highest_id: Size) -> Bool {
  claim if @is_stored() and result { @can_take(symbols) and fits<W>(2 * highest_id + 1) }

  // Each symbol may add a cell of its own, and `most_entries` more by rejoining loops. Half of W's
  // range is kept for the second kind, and the other half has all the rest.
  most_cells = half_range<W>() / numbers_per_cell
  @size <= most_symbols<W>() - symbols
    and @cells.size + symbols <= most_cells
    and symbols * most_entries <= most_cells
    and highest_id < half_range<W>()  // An item is about twice its id.
}

// The most symbols that a leap can add before a number stops fitting in W. It adds no cell.
pub fn Grammar.room(self) -> Int { most_symbols<W>() - @size }

// The same grammar in a wider type.
internal fn Grammar.widened<W: Word, V: Word>(self) -> Grammar<V> {
  proved require @is_valid(), W.bits < V.bits
  claim result.is_valid(), result.layout == @layout

  var grammar = Grammar<V> {
    cells: @cells.map(cell => cell.to()),
    phrases: @phrases.map(phrase => phrase.to()),
    pairs: @pairs.widened(),
    open_hash: @open_hash,
    hints: @hints.to(),
    first_removed: @first_removed,
    size: @size,
    layout: @layout,
  }

  grammar.index_cells()
  grammar
}
