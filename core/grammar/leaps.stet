// Adds many copies of a symbol in one step, by growing the open cell. The grammar's rules hold
// after any such leap. It's up to the caller not to pass a point where a push would have made a
// rewrite.

part of grammar

// Whether it's valid, and its input is an earlier grammar's and then that many copies of a symbol.
pub spec fn Grammar.has_added(self, earlier: Grammar<W>, symbol: Int, copies: Int) -> Bool {
  @is_valid()
    and @size == earlier.size + copies <= max_size
    and layout.adds_run(earlier.layout.input, @layout.input, symbol)
}

// Adds copies of the symbol that's in the open cell.
internal fn Grammar.lengthen_run(edit self, symbol: Size, copies: Int) {
  spec leap = layout.Leap { symbol, count: copies }

  proved require @is_valid(), @layout.entry(0, @cells.size - 1).0 == 2 * symbol + 1
  require 0 < copies <= @room()
  claim @has_added(old self, symbol, copies)

  // It costs no more than one push.
  claim Grammar.two_cells.calls.size + @cells.size <= old @cells.size + 1
  claim Grammar.fold.calls.size + @cells.size <= old @cells.size

  proof {
    layout.describe_run(symbol, copies)
    layout.take_leap(@layout, leap)
  }

  @size += copies
  @layout = proof_only(@layout.after_leap(leap))
  @replace_open_cell(symbol_item(symbol), @last_cell().count + copies)
}
