// Puts an inner loop back together after a phrase has split it.
//
// A pair is folded as soon as it repeats, though its second entry may not have all its copies yet.
// If `x a^2` came earlier, `x a^5` turns into `#1 a^3`. Left like that, each split would change
// where later loops are split, and a pass that repeats exactly wouldn't come out the same twice. So
// the last two cells are taken back, and `x` and `a^5` are added in their place.
//
// That's only done just before a symbol that differs from the last one. So it never interrupts a
// leap, and a run is rejoined once however long it is.

part of grammar

// An item and its count.
pub type Entry = (Item, Int)

// One try unfolds at most this many entries, and one push puts back at most as many. That keeps the
// time linear on any input.
const most_entries = 32

// Whether the last two cells end with the same symbol, as they do if a loop is split between them.
inline fn Grammar.may_be_split(self) -> Bool {
  @cells.size >= 3 and @ending_of(@cell(@cells.size - 2).item) == @ending
}

// The last symbol of an item.
inline fn Grammar.ending_of(self, item: Item) -> Item {
  if is_phrase(item) { @phrase(id_of(item)).ending } else { item }
}

// A loop that's rejoined may finish a copy of an outer one, so this can take several rounds.
fn Grammar.rejoin_loops(edit self) {
  var room = most_entries
  while @rejoined() is some(entries) and entries.size <= room {
    room -= entries.size
    @replace_last_cells(entries)
  }
}

// Returns entries that stand for the last two cells, with a loop that they split in one piece.
fn Grammar.rejoined(self) -> List<Entry>? {
  if not @may_be_split() or @ends_with_home() { return none }
  (before, last) = (@read_cell(@cells.size - 2), @read_cell(@cells.size - 1))

  // A phrase goes with its home, so that can't be asked to put back further copies.
  if not is_phrase(before.0) { return none }
  if before.1 > 1 and @uses_of(id_of(before.0)) == before.1 + 1 { return none }

  var entries: List<Entry> = [before], steps = most_entries
  while entries[entries.size - 1].0 != last.0 {
    if not @unfold_last(edit entries, edit steps) { return none }
  }

  entries[entries.size - 1].1 += last.1
  entries
}

// Puts a phrase's entries in place of the last copy of it, at a step each. Returns false if the
// last entry is a symbol, or the steps run out.
fn Grammar.unfold_last(self, edit entries: List<Entry>, edit steps: Int) -> Bool {
  (item, count) = entries.pop() else return false
  if not is_phrase(item) { return false }
  if count > 1 { entries.push((item, count - 1)) }

  var range = @range_of(id_of(item))
  while @next_entry(edit range) is some(entry) {
    if steps == 0 { return false }
    steps -= 1
    entries.push(entry)
  }

  true
}

// An entry could only change a phrase that a later one uses by finishing a pair with that phrase's
// home, and that pair would have been folded when these symbols were first pushed.
fn Grammar.replace_last_cells(edit self, entries: [Entry]) {
  @remove_last_cell()
  @remove_last_cell()
  var unchanged = @phrases.size
  for (item, count) in entries {
    if phrase_or_top(item) >= unchanged { panic("the phrases of a loop outlast its rejoining") }
    @append_entry(item, count)
    has_new_phrase = @ends_with_home() and @last_cell().count == 1
    unchanged = min(unchanged, @phrases.size - Int(has_new_phrase))
  }
}
