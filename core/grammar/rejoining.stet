// Puts an inner loop back together after a phrase has split it.
//
// A pair is folded as soon as it repeats, though its second entry may not have all its copies yet.
// If `x a^2` came earlier, `x a^5` turns into `#1 a^3`. Left like that, each split would change
// where later loops are split, and a pass that repeats exactly wouldn't come out the same twice. So
// the last two cells are taken back, and `x` and `a^5` are added in their place.
// A split can also come partway through a copy, as when `(abc)^2 a` is a phrase and `bc` follows
// it.
//
// That's only done just before a symbol that differs from the last one. So it never interrupts a
// leap, and a run is rejoined once however long it is.

part of grammar

// An item and its count.
pub type Entry = (Item, Int)

// One try unfolds at most this many entries, and one push puts back at most as many. That keeps the
// time linear on any input.
const most_entries = 32

// A phrase that an entry repeats near its end, and how many more symbols would finish another copy
// of it. Of several, it's the one that needs the most. If there's none, `due` is 0.
type Unfinished { phrase: PhraseId, due: Int }

inline fn Grammar.unfinished(self, item: Item, count: Int) -> Unfinished {
  phrase = @phrase(phrase_or_top(item))
  if count > 1 {
    return Unfinished { phrase: phrase_or_top(item), due: phrase.size }
  }

  Unfinished { phrase: phrase.repeated, due: phrase.due }
}

// Fills in how the newest phrase ends, once it has been made of these entries.
inline fn Grammar.note_ending(edit self, left: Unfinished, item: Item, count: Int) {
  right = @unfinished(item, count)
  due = left.due - @size_of(item) * count
  ending = @ending_of(item)
  edit phrase = @phrases[@phrases.size - 1]
  phrase.ending = W.of_int(ending)
  phrase.repeated = W.of_int(if due >= right.due { left.phrase } else { right.phrase })
  phrase.due = W.of_int(max(due, right.due))
}

// A quick test that rules out most pushes.
inline fn Grammar.may_be_split(self) -> Bool {
  if @cells.size < 3 { return false }
  (before, last) = (@cell(@cells.size - 2), @last_cell())
  is_phrase(before.item)
    and (@ending_of(before.item) == @ending
      or @unfinished(before.item, before.count).due == @size_of(last.item) * last.count)
}

// The last symbol of an item.
inline fn Grammar.ending_of(self, item: Item) -> Item {
  if is_phrase(item) { @phrase(id_of(item)).ending } else { item }
}

// A loop that's rejoined may finish a copy of an outer one, so this can take several rounds.
fn Grammar.rejoin_loops(edit self) {
  var room = most_entries
  while @rejoined() is some(entries) and entries.size <= room {
    room -= entries.size
    @replace_last_cells(entries)
  }
}

// Returns entries that stand for the last two cells, with a loop that they split in one piece.
fn Grammar.rejoined(self) -> List<Entry>? {
  if not @may_be_split() or @ends_with_home() { return none }
  (before, last) = (@read_cell(@cells.size - 2), @read_cell(@cells.size - 1))

  // A phrase goes with its home, so that can't be asked to put back further copies.
  if before.1 > 1 and @uses_of(id_of(before.0)) == before.1 + 1 { return none }
  if @ending_of(before.0) == @ending and @joined([before], last) is some(entries) { return entries }

  unfinished = @unfinished(before.0, before.1)
  if unfinished.due != @size_of(last.0) * last.1 { return none }
  rest = try @without_copy([before, last], phrase_item(unfinished.phrase))
  @joined(rest, (phrase_item(unfinished.phrase), 1))
}

// If some entries end with copies of an item, unfolds them until those can take more.
fn Grammar.joined(self, take entries: List<Entry>, more: Entry) -> List<Entry>? {
  var steps = most_entries
  while (try entries.last()).0 != more.0 {
    if not @unfold_last(edit entries, edit steps) { return none }
  }

  entries[entries.size - 1].1 += more.1
  entries
}

// If some entries end with an item's symbols, however they group them, returns the rest.
fn Grammar.without_copy(self, take entries: List<Entry>, item: Item) -> List<Entry>? {
  var wanted: List<Entry> = [(item, 1)], steps = most_entries
  while wanted.last() is some(next) {
    last = try entries.last()
    if last.0 == next.0 {
      remove_copies(edit entries, min(last.1, next.1))
      remove_copies(edit wanted, min(last.1, next.1))
    } else if @size_of(last.0) >= @size_of(next.0) {
      if not @unfold_last(edit entries, edit steps) { return none }
    } else {
      if not @unfold_last(edit wanted, edit steps) { return none }
    }
  }

  entries
}

fn remove_copies(edit entries: List<Entry>, copies: Int) {
  (item, count) = entries.pop() else panic("there's an entry")
  if count > copies { entries.push((item, count - copies)) }
}

// Puts a phrase's entries in place of the last copy of it, at a step each. Returns false if the
// last entry is a symbol, or the steps run out.
fn Grammar.unfold_last(self, edit entries: List<Entry>, edit steps: Int) -> Bool {
  item = entries[entries.size - 1].0
  if not is_phrase(item) { return false }
  remove_copies(edit entries, 1)

  var range = @range_of(id_of(item))
  while @next_entry(edit range) is some(entry) {
    if steps == 0 { return false }
    steps -= 1
    entries.push(entry)
  }

  true
}

// An entry could only change a phrase that a later one uses by finishing a pair with that phrase's
// home, and that pair would have been folded when these symbols were first pushed.
fn Grammar.replace_last_cells(edit self, entries: [Entry]) {
  @remove_last_cell()
  @remove_last_cell()
  var unchanged = @phrases.size
  for (item, count) in entries {
    if phrase_or_top(item) >= unchanged { panic("the phrases of a loop outlast its rejoining") }
    @append_entry(item, count)
    has_new_phrase = @ends_with_home() and @last_cell().count == 1
    unchanged = min(unchanged, @phrases.size - Int(has_new_phrase))
  }
}
