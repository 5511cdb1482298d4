// Adds many copies of a symbol in one step, by growing the open cell. The grammar's rules hold
// after any such leap. It's up to the caller not to pass a point where a push would have made a
// rewrite.

part of grammar

// The most symbols that a leap can add before a number stops fitting in W.
pub fn Grammar.room(self) -> Int { min(1 << min(W.bits - 1, 62), max_size) - @size }

// Whether it's valid, and its input is an earlier grammar's and then that many copies of a symbol.
pub spec fn Grammar.has_added(self, earlier: Grammar<W>, symbol: Int, copies: Int) -> Bool {
  @is_valid()
    and @size == earlier.size + copies <= max_size
    and layout.adds_run(earlier.layout.input, @layout.input, symbol)
}

// Adds copies of the symbol that's in the open cell.
internal fn Grammar.lengthen_run(edit self, symbol: Size, copies: Int) {
  proved require @is_valid(), @layout.entry(0, @cells.size - 1).0 == 2 * symbol + 1, copies > 0
  claim @has_added(old self, symbol, copies)

  proof layout.run_can_grow(@layout, symbol, copies)
  @leap(symbol, copies, symbol_item(symbol), @last_cell().count + copies)
}

// Adds the copies that turn the open cell's phrase into a longer one of its family, and returns how
// many that is.
internal fn Grammar.climb(edit self, symbol: Size, longer: PhraseId) -> Int {
  proved require @is_valid()
  claim @has_added(old self, symbol, result)

  last = @last_cell()
  shorter = id_of(last.item)
  copies = @phrase(longer).size - @phrase(shorter).size
  (low, high) = (@lineage_of(shorter), @lineage_of(longer))
  are_related = low.root == high.root and low.ending == high.ending == symbol_item(symbol)
  if not (is_phrase(last.item)
      and last.count == 1
      and shorter < longer
      and copies > 0
      and are_related) {
    panic("a leap stays in its family")
  }

  proof {
    layout.numbers_are_bounded(@layout)
    layout.phrase_is_fixed(@layout, shorter)
    layout.phrase_is_fixed(@layout, longer)
    prove has_lineage(@layout, @lineages, shorter - 1), has_lineage(@layout, @lineages, longer - 1)
    layout.phrase_can_grow(@layout, symbol, shorter, longer)
  }

  @leap(symbol, copies, phrase_item(longer), 1)
  copies
}

// Puts an entry in the open cell that stands for what's there now, and then for the copies.
fn Grammar.leap(edit self, _symbol: Size, copies: Int, item: Item, count: Int) {
  spec leap = layout.Leap { added: layout.copies([_symbol], copies), item, count }

  proved require @is_valid(), @layout.can_leap(leap), fits<W>(item)
  require 0 < copies <= @room()
  claim @has_added(old self, _symbol, copies)

  // It costs no more than one push.
  claim Grammar.two_cells.calls.size + @cells.size <= old @cells.size + 1
  claim Grammar.fold.calls.size + @cells.size <= old @cells.size

  proof {
    layout.describe_run(_symbol, copies)
    layout.take_leap(@layout, leap)
    keep_lineages(@layout, @layout.after_leap(leap), @lineages)
  }

  @size += copies
  @layout = proof_only(@layout.after_leap(leap))
  @replace_open_cell(item, count)
}
