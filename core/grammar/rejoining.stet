// Puts an inner loop back together after a phrase has split it.
//
// A pair is folded as soon as it repeats, though its second entry may not have all its copies yet.
// If `x a^2` came earlier, `x a^5` turns into `#1 a^3`. Left like that, each split would change
// where later loops are split, and a pass that repeats exactly wouldn't come out the same twice. So
// the last two cells are taken back, and `x` and `a^5` are added in their place.
// A split can also come partway through a copy, as when `(abc)^2 a` is a phrase and `bc` follows
// it. hints.stet says where to look for each.
//
// That's only done just before a symbol that differs from the last one. So it never interrupts a
// leap, and a run is rejoined once however long it is.

part of grammar

// One try unfolds at most this many entries, and one push puts back at most as many. That keeps the
// time linear on any input.
const most_entries = 32

// A loop that's rejoined may finish a copy of an outer one, so this can take several rounds.
fn Grammar.rejoin_loops(edit self) {
  proved require @is_valid(), has_room_for<W>(@size, @cells.size + most_entries)
  claim @is_valid(),
    @layout.input == old @layout.input,
    @cells.size <= old @cells.size + most_entries
  claim Grammar.append_entry.calls.size <= most_entries
  claim is_paid_for(
    Grammar.append_entry.calls.size,
    @cells.size - old @cells.size,
    Grammar.two_cells.calls.size,
    Grammar.fold.calls.size,
  )

  var room = most_entries
  while @hints.may_be_split and @rejoined() is some(entries) and entries.size <= room {
    invariant room >= 0, @cells.size + room <= old @cells.size + most_entries
    invariant room == most_entries - Grammar.append_entry.calls.size

    room -= entries.size
    @replace_last_cells(entries)
  }
}

// Whether some entries stand for a text.
spec fn Grammar.spells(self, entries: [Entry], text: [Int]) -> Bool {
  (every entry in entries { @can_hold(entry) }) and @layout.spelled(entries) == text
}

spec fn Grammar.last_two(self) -> [Int] {
  @layout.spelled([@layout.entry(0, @cells.size - 2), @layout.entry(0, @cells.size - 1)])
}

// Returns entries that stand for the last two cells, with a loop that they split in one piece.
inline fn Grammar.rejoined(self) -> List<Entry>? {
  proved require @is_stored(), @is_within_limits()
  require @cells.size >= 3
  claim if result is some(entries) { @spells(entries, @last_two()) }

  (before, last) = (@read_cell(@cells.size - 2), @read_cell(@cells.size - 1))
  proof {
    layout.describe_cell(@layout, @cells.size - 2)
    layout.describe_cell(@layout, @cells.size - 1)
    layout.spell_one_more(@layout, [before], last)
  }

  if not is_phrase(before.0) { return none }
  phrase = @phrase(id_of(before.0))
  has_copies = @ends_with(before.0, last.0)
  finishes_copy = @may_finish(phrase, @size_of(last.0) * last.1)
  if not (has_copies or finishes_copy) or @ends_with_home() { return none }

  // A phrase goes with its home, so that can't be asked to put back further copies.
  if before.1 > 1 and phrase.uses == before.1 + 1 { return none }
  if has_copies and @joined(starting_with(before), last) is some(entries) { return entries }
  if not finishes_copy { return none }
  repeated = phrase.hints.repeated
  @joined(try @without_copy([before, last], repeated), (phrase_item(repeated), 1))
}

// Most loops are rejoined with only a few entries, and then this list never has to grow.
inline fn starting_with(first: Entry) -> List<Entry> {
  claim result == [first]

  var entries = List<Entry>()
  entries.reserve_exact(8)
  entries.push(first)
  entries
}

// Whether an item is the last entry of another, or of that entry, and so on. This saves unfolding
// a phrase in vain, so it gives up where that would.
inline fn Grammar.ends_with(self, outer: Item, item: Item) -> Bool {
  size = @size_of(item)
  item_end = @phrase(phrase_or_top(item)).end
  var inner = outer
  for _ in 0..most_entries {
    if not is_phrase(inner) { break }
    phrase = @phrases[id_of(inner)]
    if phrase.size.int() <= size { break }
    if phrase.end.int() == item_end { return true }
    inner = @cells[phrase.end.int() - 1].item.int()
  }

  inner == item
}

// If some entries end with copies of an item, unfolds them until those can take more.
inline fn Grammar.joined(self, take entries: List<Entry>, more: Entry) -> List<Entry>? {
  spec text = @layout.spelled(old entries)

  proved require @is_stored(), @spells(entries, text), more.1 >= 1
  claim if result is some(whole) { @spells(whole, text + @layout.spelled([more])) }

  var steps = most_entries
  while (try entries.last()).0 != more.0 {
    invariant @spells(entries, text)

    if not @unfold_last(edit entries, edit steps) { return none }
  }

  (item, count) = entries.pop() else panic("there's an entry")
  proof layout.spell_in_parts(@layout, entries, item, count, more.1)
  entries.push((item, count + more.1))
  entries
}

// If some entries end with a phrase's symbols, however they group them, returns the rest.
fn Grammar.without_copy(self, take entries: List<Entry>, id: PhraseId) -> List<Entry>? {
  spec text = @layout.spelled(old entries)
  spec phrase = @layout.spelled([(2 * id, 1)])

  proved require @is_stored(), @is_within_limits(), @spells(entries, text)
  require 1 <= id < @phrases.size
  claim if result is some(rest) {
    @spells(rest, @layout.spelled(rest)) and @layout.spelled(rest) + phrase == text
  }

  proof layout.numbers_are_bounded(@layout)
  var wanted: List<Entry> = [(phrase_item(id), 1)], steps = most_entries
  spec var matched: [Int] = []
  while wanted.last() is some(next) {
    invariant @spells(entries, @layout.spelled(entries)), @spells(wanted, @layout.spelled(wanted))
    invariant @layout.spelled(entries) + matched == text,
      @layout.spelled(wanted) + matched == phrase

    last = try entries.last()
    if last.0 == next.0 {
      copies = min(last.1, next.1)
      @remove_copies(edit entries, copies)
      @remove_copies(edit wanted, copies)
      spec matched = @layout.spelled([(last.0, copies)]) + matched
    } else if @size_of(last.0) >= @size_of(next.0) {
      if not @unfold_last(edit entries, edit steps) { return none }
    } else {
      if not @unfold_last(edit wanted, edit steps) { return none }
    }
  }

  entries
}

inline fn Grammar.remove_copies(self, edit entries: List<Entry>, copies: Int) {
  proved require @spells(entries, @layout.spelled(entries))
  proved require entries.last() is some(last) and 1 <= copies <= last.1
  claim @spells(entries, @layout.spelled(entries))
  claim @layout.spelled(entries)
      + @layout.spelled([((old entries)[old entries.size - 1].0, copies)])
    == @layout.spelled(old entries)

  (item, count) = entries.pop() else panic("there's an entry")
  proof layout.spell_in_parts(@layout, entries, item, count - copies, copies)
  if count > copies { entries.push((item, count - copies)) }
}

// Puts a phrase's entries in place of the last copy of it, at a step each. Returns false if the
// last entry is a symbol, or the steps run out.
inline fn Grammar.unfold_last(self, edit entries: List<Entry>, edit steps: Int) -> Bool {
  spec text = @layout.spelled(old entries)

  proved require @is_stored(), @spells(entries, text)
  claim if result { @spells(entries, text) }

  item = entries[entries.size - 1].0
  if not is_phrase(item) { return false }
  @remove_copies(edit entries, 1)

  var range = @range_of(id_of(item))
  proof {
    layout.range_starts_with_an_entry(@layout, range.phrase)
    layout.describe_range(@layout, range.phrase)
    layout.split_stretch(@layout, range.at, range.at, range.end)
    layout.split_stretch(@layout, range.at, range.end, range.end)
    layout.spell_one_more(@layout, [], (item, 1))
  }

  while range.at < range.end {
    invariant range.is_at_entry(@layout), range.phrase == item / 2
    invariant @spells(entries, @layout.spelled(entries))
    invariant @layout.spelled(entries) + @layout.stretch(range.at, range.end) == text

    if steps == 0 { return false }
    steps -= 1
    proof {
      layout.pass_entry(@layout, range.phrase, range.at)
      layout.entry_is_in_a_cell(@layout, range.phrase, range.at)
      layout.spell_one_more(@layout, entries, @layout.entry_at(range.phrase, range.at))
    }

    entries.push(@next_entry(edit range) else panic("the range has an entry"))
  }

  true
}

// An entry could only change a phrase that a later one uses by finishing a pair with that phrase's
// home, and that pair would have been folded when these symbols were first pushed.
fn Grammar.replace_last_cells(edit self, entries: [Entry]) {
  spec was = old @layout

  proved require @is_valid(), @spells(entries, @last_two())
  proved require has_room_for<W>(@size, @cells.size + entries.size)
  require @cells.size >= 4
  claim @is_valid(), @layout.input == was.input, @cells.size <= old @cells.size + entries.size
  claim Grammar.append_entry.calls.size == entries.size
  claim is_paid_for(
    entries.size,
    @cells.size - old @cells.size,
    Grammar.two_cells.calls.size,
    Grammar.fold.calls.size,
  )

  proof layout.remove_last_cells(@layout)
  @remove_last_cell()
  @remove_last_cell()
  var unchanged = @phrases.size
  for at, entry in entries {
    invariant @is_valid(), @layout.input + was.spelled(entries[at..]) == was.input
    invariant @cells.size <= old @cells.size + at
    invariant unchanged <= min(@phrases.size, was.phrases.size)
    invariant every id in 1..unchanged { @layout.phrases[id].text == was.phrases[id].text }
    invariant Grammar.append_entry.calls.size == at
    invariant is_paid_for(
      at,
      @cells.size - old @cells.size,
      Grammar.two_cells.calls.size,
      Grammar.fold.calls.size,
    )

    (item, count) = entry
    if is_phrase(item) and id_of(item) >= unchanged {
      panic("the phrases of a loop outlast its rejoining")
    }

    proof {
      layout.spellings_join(was, [entry], entries[at + 1..])
      layout.spell_one_more(was, [], entry)
      prove entries[at..] == [entry] + entries[at + 1..], @layout.text_of(item) == was.text_of(item)
    }

    @append_entry(item, count)
    unchanged = min(unchanged, @lasting_phrases())
  }
}

inline fn Grammar.lasting_phrases(self) -> PhraseId {
  proved require @is_stored()
  claim result == @layout.lasting_phrases() <= @phrases.size

  @phrases.size - Int(@ends_with_home() and @last_cell().count == 1)
}
