// Puts an inner loop back together after a phrase has split it.
//
// A pair is folded as soon as it repeats, though its second entry may not have all its copies yet.
// If `x a^2` came earlier, `x a^5` turns into `#1 a^3`. Left like that, each split would change
// where later loops are split, and a pass that repeats exactly wouldn't come out the same twice. So
// the last two cells are taken back, and `x` and `a^5` are added in their place.
// A split can also come partway through a copy, as when `(abc)^2 a` is a phrase and `bc` follows
// it.
//
// That's only done just before a symbol that differs from the last one. So it never interrupts a
// leap, and a run is rejoined once however long it is.

part of grammar

// An item and its count.
pub type Entry = (Item, Int)

// One try unfolds at most this many entries, and one push puts back at most as many. That keeps the
// time linear on any input.
const most_entries = 32

// The symbols that are missing from the copy that it leaves unfinished, or else 0 or less.
inline fn Phrase.due(self) -> Int { @reach.int() - @size.int() }

// Notes an entry of the newest phrase, which ends that many symbols from the phrase's start.
inline fn Grammar.note_loop(edit self, item: Item, count: Int, end: Int) {
  if not is_phrase(item) { return }
  inner = @phrase(id_of(item))
  (repeated, due) = if count > 1 {
    (id_of(item), inner.size)
  } else {
    (inner.repeated, inner.due())
  }

  edit phrase = @phrases[@phrases.size - 1]
  if due > 0 and end + due > phrase.reach.int() {
    phrase.repeated = W.of_int(repeated)
    phrase.reach = W.of_int(end + due)
  }
}

// A quick test of the last two cells, which rules out most pushes.
inline fn Grammar.may_split_a_loop(self, before: Cell, item: Item, count: Int) -> Bool {
  if not is_phrase(before.item) { return false }
  phrase = @phrase(id_of(before.item))
  size = @size_of(item)
  (phrase.ending == @ending.int() and size < phrase.size) or @may_finish(phrase, size * count)
}

// Whether the last few symbols could be the rest of the copy that a phrase leaves unfinished.
inline fn Grammar.may_finish(self, phrase: Phrase, symbols: Int) -> Bool {
  phrase.due() == symbols and @phrase(phrase.repeated).ending == @ending.int()
}

// A loop that's rejoined may finish a copy of an outer one, so this can take several rounds.
fn Grammar.rejoin_loops(edit self) {
  var room = most_entries
  while @rejoined() is some(entries) and entries.size <= room {
    room -= entries.size
    @replace_last_cells(entries)
  }
}

// Returns entries that stand for the last two cells, with a loop that they split in one piece.
inline fn Grammar.rejoined(self) -> List<Entry>? {
  if not @may_be_split { return none }
  (before, last) = (@read_cell(@cells.size - 2), @read_cell(@cells.size - 1))
  phrase = @phrase(id_of(before.0))
  has_copies = @ends_with(before.0, last.0)
  finishes_copy = @may_finish(phrase, @size_of(last.0) * last.1)
  if not (has_copies or finishes_copy) or @ends_with_home() { return none }

  // A phrase goes with its home, so that can't be asked to put back further copies.
  if before.1 > 1 and phrase.uses == before.1 + 1 { return none }
  if has_copies and @joined([before], last) is some(entries) { return entries }
  if not finishes_copy { return none }
  repeated = phrase_item(phrase.repeated)
  @joined(try @without_copy([before, last], repeated), (repeated, 1))
}

// Whether an item is the last entry of another, or of that entry, and so on. This saves unfolding
// a phrase in vain, so it gives up where that would.
inline fn Grammar.ends_with(self, outer: Item, item: Item) -> Bool {
  size = @size_of(item)
  item_end = @phrase(phrase_or_top(item)).end
  var inner = outer
  for _ in 0..most_entries {
    if not is_phrase(inner) { break }
    phrase = @phrases[id_of(inner)]
    if phrase.size.int() <= size { break }
    if phrase.end.int() == item_end { return true }
    inner = @cells[phrase.end.int() - 1].item.int()
  }

  inner == item
}

// If some entries end with copies of an item, unfolds them until those can take more.
fn Grammar.joined(self, take entries: List<Entry>, more: Entry) -> List<Entry>? {
  var steps = most_entries
  while (try entries.last()).0 != more.0 {
    if not @unfold_last(edit entries, edit steps) { return none }
  }

  entries[entries.size - 1].1 += more.1
  entries
}

// If some entries end with an item's symbols, however they group them, returns the rest.
fn Grammar.without_copy(self, take entries: List<Entry>, item: Item) -> List<Entry>? {
  var wanted: List<Entry> = [(item, 1)], steps = most_entries
  while wanted.last() is some(next) {
    last = try entries.last()
    if last.0 == next.0 {
      remove_copies(edit entries, min(last.1, next.1))
      remove_copies(edit wanted, min(last.1, next.1))
    } else if @size_of(last.0) >= @size_of(next.0) {
      if not @unfold_last(edit entries, edit steps) { return none }
    } else {
      if not @unfold_last(edit wanted, edit steps) { return none }
    }
  }

  entries
}

fn remove_copies(edit entries: List<Entry>, copies: Int) {
  (item, count) = entries.pop() else panic("there's an entry")
  if count > copies { entries.push((item, count - copies)) }
}

// Puts a phrase's entries in place of the last copy of it, at a step each. Returns false if the
// last entry is a symbol, or the steps run out.
fn Grammar.unfold_last(self, edit entries: List<Entry>, edit steps: Int) -> Bool {
  item = entries[entries.size - 1].0
  if not is_phrase(item) { return false }
  remove_copies(edit entries, 1)

  var range = @range_of(id_of(item))
  while @next_entry(edit range) is some(entry) {
    if steps == 0 { return false }
    steps -= 1
    entries.push(entry)
  }

  true
}

// An entry could only change a phrase that a later one uses by finishing a pair with that phrase's
// home, and that pair would have been folded when these symbols were first pushed.
fn Grammar.replace_last_cells(edit self, entries: [Entry]) {
  @remove_last_cell()
  @remove_last_cell()
  var unchanged = @phrases.size
  for (item, count) in entries {
    if phrase_or_top(item) >= unchanged { panic("the phrases of a loop outlast its rejoining") }
    @append_entry(item, count)
    has_new_phrase = @ends_with_home() and @last_cell().count == 1
    unchanged = min(unchanged, @phrases.size - Int(has_new_phrase))
  }
}
