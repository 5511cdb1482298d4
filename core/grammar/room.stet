// Says how much a grammar can hold in its type W, and moves it to a wider type.

part of grammar

// The most symbols that the widest grammar holds. It's the largest Size, so one skip can pass them
// all, and a sum of a few positions can't overflow.
pub const max_size = 1 << 56

// Whether every number is sure to fit in W after that many more symbols, with ids up to this. The
// size of the input bounds the counts. Of the other numbers the largest is an edge that holds a
// slot, which is less than 32 times the number of cells. A symbol adds a cell, and rejoining loops
// may add more.
pub fn Grammar.has_room(self, symbols: Size, highest_id: Size) -> Bool {
  claim if @is_stored() and result { @can_take(symbols) and fits<W>(2 * highest_id + 1) }

  half = 1 << min(W.bits - 1, 62)
  @size <= min(half, max_size) - symbols
    and @cells.size <= (1 << (W.bits - 6)) - symbols
    and symbols <= (1 << (W.bits - 6)) / most_entries
    and highest_id < half
}

// The most symbols that a leap can add before a number stops fitting in W.
pub fn Grammar.room(self) -> Int { min(1 << min(W.bits - 1, 62), max_size) - @size }

// The same grammar in a wider type.
internal fn Grammar.widened<W: Word, V: Word>(self) -> Grammar<V> {
  proved require @is_valid(), W.bits < V.bits
  claim result.is_valid(), result.layout == @layout

  var grammar = Grammar<V> {
    cells: @cells.map(cell => cell.to()),
    phrases: @phrases.map(phrase => phrase.to()),
    pairs: @pairs.widened(),
    open_hash: @open_hash,
    hints: @hints.to(),
    first_removed: @first_removed,
    size: @size,
    layout: @layout,
  }

  grammar.index_cells()
  grammar
}
