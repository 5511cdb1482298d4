// Adds many copies of a symbol in one step, by growing the open cell. The grammar's rules hold
// after any such leap. It's up to the caller not to pass a point where a push would have made a
// rewrite.

part of grammar

// The most symbols that a leap can add before a number stops fitting in W.
pub fn Grammar.room(self) -> Int { min(1 << min(W.bits - 1, 62), max_size) - @size }

// Adds copies of the symbol that's in the open cell.
internal fn Grammar.lengthen_run(edit self, symbol: Size, copies: Int) {
  @leap(symbol, copies, symbol_item(symbol), @last_cell().count + copies)
}

// Puts an entry in the open cell that stands for what's there now, and then for the copies.
fn Grammar.leap(edit self, _symbol: Size, copies: Int, item: Item, count: Int) {
  @size += copies
  @replace_open_cell(item, count)
}
