// Adds many copies of a symbol in one step, by growing the open cell. The grammar's rules hold
// after any such leap. It's up to the caller not to pass a point where a push would have made a
// rewrite.

part of grammar

// The most symbols that a leap can add before a number stops fitting in W.
pub fn Grammar.room(self) -> Int { min(1 << min(W.bits - 1, 62), max_size) - @size }

// Adds copies of the symbol that's in the open cell.
internal fn Grammar.lengthen_run(edit self, symbol: Size, copies: Int) {
  @leap(symbol, copies, symbol_item(symbol), @last_cell().count + copies)
}

// Adds the copies that turn the open cell's phrase into a longer one of its family, and returns how
// many that is.
internal fn Grammar.climb(edit self, symbol: Size, longer: PhraseId) -> Int {
  last = @last_cell()
  shorter = id_of(last.item)
  copies = @phrase(longer).size - @phrase(shorter).size
  (low, high) = (@lineage_of(shorter), @lineage_of(longer))
  are_related = low.root == high.root and low.ending == high.ending == symbol_item(symbol)
  if not (is_phrase(last.item) and last.count == 1 and shorter < longer and are_related) {
    panic("a leap stays in its family")
  }

  @leap(symbol, copies, phrase_item(longer), 1)
  copies
}

// Puts an entry in the open cell that stands for what's there now, and then for the copies.
fn Grammar.leap(edit self, _symbol: Size, copies: Int, item: Item, count: Int) {
  require 0 < copies <= @room()

  @size += copies
  @replace_open_cell(item, count)
}
