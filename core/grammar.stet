// Sequitur with counts, on symbols that are known here only by their ids.
//
// The whole grammar is one list of cells: the top level, with each phrase's entries written out in
// place of its first use. So a phrase is a range of cells, and ranges nest. Every other entry is
// one cell. If a first use has a count, a repeat cell after the range holds the further copies.
//
//     top = x #1^3 y #2        x [[a b] c] #1^2 y #2
//     #1 = #2 c
//     #2 = a b
//
// Cells never move, and only the last one is ever removed. That's enough because of three facts,
// which all come from the grammar having had no repeats before the latest symbol:
// - A pair can only repeat at the end of the top level. Its earlier copy, the twin, stays put.
// - A rewrite never removes a first use, so the only phrase that can be left with one use is the
//   first item of the pair. It's the newest phrase, and the entries that meet when it's dissolved
//   were neighbors before it was made, so they need no check.
// - A phrase that has just been made or lengthened is in no repeated pair.
//
// Each rewrite that doesn't end a push removes a cell, and a push adds at most one. So n symbols
// need at most 2n rewrites.

import ./pairs { Pairs }
import ./word { Word, add, convert }

// A position in `Grammar.phrases`. Once a phrase is gone, a new one may get its id.
pub type PhraseId = Int

// Stands for the top level. No entry uses it.
pub const top: PhraseId = 0

// A phrase is its own id, and a symbol is negative.
pub type Item = Int

pub fn symbol_item(symbol: Int) -> Item { ~symbol }

pub fn symbol_id(item: Item) -> Int { ~item }

pub fn is_phrase(item: Item) -> Bool { item > 0 }

// Says if an entry is the first or last of its phrase, which is then in the bits above these two.
// An entry can't be both, since a phrase has at least two.
type Edge = Int

const opening_bit = 1
const closing_bit = 2
const middle: Edge = 0

// A repeat cell ends the first use of a phrase, much as its last entry would have.
const repeat: Edge = closing_bit

fn opening(phrase: PhraseId) -> Edge { (phrase << 2) | opening_bit }

fn closing(phrase: PhraseId) -> Edge { (phrase << 2) | closing_bit }

fn opens(edge: Edge) -> Bool { (edge & opening_bit) != 0 }

fn closes(edge: Edge) -> Bool { (edge & closing_bit) != 0 }

fn phrase_of(edge: Edge) -> PhraseId { edge >> 2 }

// A cell that can still be removed is in no phrase, so the upper bits of its edge are free. They
// hold its slot in the table of pairs.
fn middle_with_slot(slot: Int) -> Edge { slot << 2 }

fn slot_of(edge: Edge) -> Int { edge >> 2 }

pub data Cell<W: Word = Int> { item: W, count: W, edge: W }

inline fn Cell.to<W: Word, V: Word>(self) -> Cell<V> {
  Cell { item: convert(@item), count: convert(@count), edge: convert(@edge) }
}

// A phrase, and the entry that is its first use.
type Phrase<W: Word = Int> {
  start: W,
  end: W,
  edge: W,
  // The number of symbols that it expands to.
  size: W,
  // The sum of the counts of the entries that use it.
  uses: W,
  // The phrases that start at one cell form a ring. Each names the next one in, which is its first
  // entry, and the innermost names the outermost.
  inner: W,
  // Its last entry when it was made or lengthened, in the form that a Twin has.
  last: W,
}

inline fn Phrase.to<W: Word, V: Word>(self) -> Phrase<V> {
  Phrase {
    start: convert(@start),
    end: convert(@end),
    edge: convert(@edge),
    size: convert(@size),
    uses: convert(@uses),
    inner: convert(@inner),
    last: convert(@last),
  }
}

// Two neighboring entries, the second of which starts at the cell `at`. Each is the first use of
// the phrase that's named, or else a single cell.
type Twin { left: PhraseId, at: Int, right: PhraseId }

const one_cell: PhraseId = 0

// The first cell and the first phrase are placeholders that match nothing. Every symbol shares that
// phrase, which saves asking which kind an item is.
//
// `pairs` has every other cell, under the pair that it made with the one before when it was added.
// A first use isn't a cell, so its pairs are found from its phrase instead.
pub type Grammar<W: Word> {
  cells: List<Cell<W>>,
  phrases: List<Phrase<W>>,
  pairs: Pairs<W>,
  pub readonly size: Int = 0,
}

pub fn Grammar.new() -> Grammar<W> {
  cell = Cell<Int> { item: top, count: 0, edge: repeat }
  phrase = Phrase<Int> {
    start: 1,
    end: 0,
    edge: middle,
    size: 1,
    uses: 0,
    inner: top,
    last: one_cell,
  }

  Grammar { cells: [cell.to()], phrases: [phrase.to()], pairs: Pairs.new() }
}

// Whether another symbol might make a number too large for W. The largest is an edge that holds a
// slot, which is less than 16 times the size of the input.
pub fn Grammar.is_full(self) -> Bool { @size >= 1 << (W.bits - 5) }

// The same grammar in a wider type.
pub fn Grammar.widened<W: Word, V: Word>(self) -> Grammar<V> {
  var grammar = Grammar<V> {
    cells: @cells.map(cell => cell.to()),
    phrases: @phrases.map(phrase => phrase.to()),
    pairs: @pairs.widened(),
    size: @size,
  }

  grammar.index_cells()
  grammar
}

// Changes which pairs collide in the table, and has no effect on the grammar.
pub fn Grammar.set_seed(edit self, seed: u64) { @pairs.set_seed(seed) }

// Adds a symbol to the end of the input.
pub fn Grammar.append(edit self, symbol: Size) {
  @size += 1

  // This entry belongs at the end of the top level. It's only stored, and counted as a use, once no
  // rewrite applies.
  var item = symbol_item(symbol), count = 1
  loop {
    last = @last_cell()
    if last.item == item {
      if last.edge == repeat { return @add_repeat(item) }
      @remove_last_cell()
      count += last.count
      continue
    }

    twin = @twin_beside_first_use(last, item, count) else {
      hash = @pairs.hash(last.item, last.count, item, count)
      match @pairs.search(hash, at => @is_pair_of_cells(at, last, item, count)) {
        :found(at) => Twin { left: one_cell, at, right: one_cell }
        :vacant(slot) => return @add_cell(item, count, slot, hash)
      }
    }

    is_used_only_here = twin.left != one_cell and @phrase(twin.left).uses == 2
    left_edge = @edge_at(twin.left, twin.at - 1)
    right_edge = @edge_at(twin.right, twin.at)
    if opens(left_edge) and closes(right_edge) {
      @remove_last_cell()
      if is_used_only_here { @dissolve_newest_phrase() }
      (item, count) = (phrase_of(left_edge), 1)
    } else if is_used_only_here {
      return @lengthen_phrase(twin, item, count)
    } else {
      return @add_phrase(twin, item, count)
    }
  }
}

// Looks for the twin of the last cell and the new entry, if one of its entries is a first use.
inline fn Grammar.twin_beside_first_use(self, last: Cell, item: Item, count: Int) -> Twin? {
  left = @phrase(record_of(last.item))
  right = @phrase(record_of(item))
  at = left.end + Int(last.count > 1)
  if at < @cells.size and (@cell(at).item == item or right.start == at) {
    next = @cell(at)
    if is_phrase(last.item) and not closes(left.edge) and @first_count(last.item) == last.count {
      if next.item == item and next.count == count and not opens(next.edge) {
        return Twin { left: last.item, at, right: one_cell }
      }

      if right.start == at and not opens(right.edge) and @first_count(item) == count {
        return Twin { left: last.item, at, right: item }
      }
    }
  }

  previous = @cell(right.start - 1)
  if previous.item == last.item and previous.count == last.count and not closes(previous.edge) {
    if not opens(right.edge) and @first_count(item) == count {
      return Twin { left: one_cell, at: right.start, right: item }
    }
  }

  none
}

// Two cells stop being a pair when a phrase ends or starts between them.
inline fn Grammar.is_pair_of_cells(self, at: Int, last: Cell, item: Item, count: Int) -> Bool {
  left = @cell(at - 1)
  right = @cell(at)
  left.item == last.item
    and left.count == last.count
    and right.item == item
    and right.count == count
    and not closes(left.edge)
    and not opens(right.edge)
}

// Makes a phrase of the twin, and uses it in place of the last cell and the new entry.
fn Grammar.add_phrase(edit self, twin: Twin, item: Item, count: Int) {
  id = @phrases.size
  last = @last_cell()
  left_edge = @edge_at(twin.left, twin.at - 1)
  right_edge = @edge_at(twin.right, twin.at)
  start = if twin.left == one_cell { twin.at - 1 } else { @phrase(twin.left).start }
  end = @end_of(twin, count)

  // It joins the ring after the phrase that it opens, or else as the outermost.
  ring_edge = if opens(left_edge) { left_edge } else { @cell(start).edge }
  inner = if opens(ring_edge) {
    replace(edit @phrases[phrase_of(ring_edge)].inner, W.of_int(id)).int()
  } else {
    id
  }

  edge = if opens(left_edge) { left_edge } else if closes(right_edge) { right_edge } else { middle }
  size = @size_of(last.item) * last.count + @size_of(item) * count
  @remove_last_cell()
  @phrases.push(Phrase<Int> { start, end, edge, size, uses: 1, inner, last: twin.right }.to())
  @set_edge(twin.left, start, opening(id))
  @set_edge(twin.right, twin.at, closing(id))

  before = @last_cell()
  hash = @pairs.hash(before.item, before.count, id, 1)
  @add_cell(id, 1, @pairs.vacancy(hash), hash)
  @merge_with_first_use(id)
}

// Moves the twin's second entry into the phrase before it. That has the effect of making a phrase
// of the two and dissolving the old one, whose only other use is the last cell.
fn Grammar.lengthen_phrase(edit self, twin: Twin, item: Item, count: Int) {
  id = twin.left
  right_edge = @edge_at(twin.right, twin.at)
  @set_edge(@phrase(id).last, twin.at - 1, middle)
  @set_edge(twin.right, twin.at, closing(id))
  end = @end_of(twin, count)
  added_size = @size_of(item) * count
  edit phrase = @phrases[id]
  if closes(right_edge) { phrase.edge = W.of_int(right_edge) }
  add(edit phrase.size, added_size)
  phrase.end = W.of_int(end)
  phrase.last = W.of_int(twin.right)
  @merge_with_first_use(id)
}

// Hands the newest phrase's entries back to the phrase that it opens.
fn Grammar.dissolve_newest_phrase(edit self) {
  id = @phrases.size - 1
  phrase = @phrase(id)
  first = if @cell(phrase.start).edge == opening(id) { one_cell } else { phrase.inner }
  @set_edge(first, phrase.start, phrase.edge)
  @set_edge(phrase.last, phrase.end - 1, middle)
  @phrases[phrase_of(phrase.edge)].inner = W.of_int(phrase.inner)
  @phrases.truncate(id)
}

// The last cell is a phrase's second use. If it comes right after the first, they are one entry.
inline fn Grammar.merge_with_first_use(edit self, id: PhraseId) {
  at = @cells.size - 1
  if @phrase(id).end == at { @cells[at].edge = W.of_int(repeat) }
}

fn Grammar.add_repeat(edit self, id: PhraseId) {
  add(edit @cells[@cells.size - 1].count, 1)
  add(edit @phrases[id].uses, 1)
}

inline fn Grammar.add_cell(edit self, item: Item, count: Int, slot: Int, hash: u64) {
  @pairs.put(slot, hash, @cells.size)
  @cells.push(Cell<Int> { item, count, edge: middle_with_slot(slot) }.to())
  add(edit @phrases[record_of(item)].uses, count)
  if @cells.size > @pairs.capacity() {
    @pairs.clear_and_grow()
    @index_cells()
  }
}

inline fn Grammar.remove_last_cell(edit self) {
  cell = @last_cell()
  _ = @cells.pop()
  @pairs.remove_newest(slot_of(cell.edge))
  add(edit @phrases[record_of(cell.item)].uses, -cell.count)
}

// Fills an empty table. The cells go in order, so that the last can still be taken back first.
fn Grammar.index_cells(edit self) {
  for at in 1..@cells.size {
    (before, cell) = (@cell(at - 1), @cell(at))
    hash = @pairs.hash(before.item, before.count, cell.item, cell.count)
    slot = @pairs.vacancy(hash)
    @pairs.put(slot, hash, at)
    if not opens(cell.edge) and not closes(cell.edge) {
      @cells[at].edge = W.of_int(middle_with_slot(slot))
    }
  }
}

pub inline fn Grammar.cell(self, at: Int) -> Cell { @cells[at].to() }

inline fn Grammar.last_cell(self) -> Cell { @cell(@cells.size - 1) }

inline fn Grammar.phrase(self, id: PhraseId) -> Phrase { @phrases[id].to() }

fn record_of(item: Item) -> PhraseId { max(item, top) }

inline fn Grammar.edge_at(self, first_use: PhraseId, cell: Int) -> Edge {
  if first_use == one_cell { @cell(cell).edge } else { @phrase(first_use).edge }
}

inline fn Grammar.set_edge(edit self, first_use: PhraseId, cell: Int, edge: Edge) {
  if first_use == one_cell {
    @cells[cell].edge = W.of_int(edge)
  } else {
    @phrases[first_use].edge = W.of_int(edge)
  }
}

// The cell after the twin, whose second entry has this count.
inline fn Grammar.end_of(self, twin: Twin, count: Int) -> Int {
  if twin.right == one_cell { twin.at + 1 } else { @phrase(twin.right).end + Int(count > 1) }
}

// The count of a phrase's first use.
inline fn Grammar.first_count(self, id: PhraseId) -> Int {
  next = @cell(@phrase(id).end)
  if next.edge == repeat and next.item == id { next.count + 1 } else { 1 }
}

// One more than the highest id of a phrase.
pub fn Grammar.id_limit(self) -> Int { @phrases.size }

// The number of symbols that one copy of an item expands to.
pub fn Grammar.size_of(self, item: Item) -> Int { @phrase(record_of(item)).size }

pub fn Grammar.uses_of(self, phrase: PhraseId) -> Int { @phrase(phrase).uses }

// The cells of a phrase or of the top level that are yet to be read.
pub data Range { phrase: PhraseId, at: Int, end: Int }

pub fn Grammar.range_of(self, phrase: PhraseId) -> Range {
  record = @phrase(phrase)
  Range { phrase, at: record.start, end: if phrase == top { @cells.size } else { record.end } }
}

// Returns the item and the count of a range's next entry, and moves past it.
pub inline fn Grammar.next_entry(self, edit range: Range) -> (Item, Int)? {
  if range.at == range.end { return none }
  first_use = @first_use_at(range)
  if first_use == one_cell {
    cell = @cell(range.at)
    range.at += 1
    return (cell.item, cell.count)
  }

  count = @first_count(first_use)
  range.at = @phrase(first_use).end + Int(count > 1)
  (first_use, count)
}

// The largest phrase inside the range's own that starts at its next cell.
inline fn Grammar.first_use_at(self, range: Range) -> PhraseId {
  edge = @cell(range.at).edge
  if not opens(edge) or phrase_of(edge) == range.phrase { return one_cell }
  is_at_start = range.phrase != top and @phrase(range.phrase).start == range.at
  @phrase(if is_at_start { range.phrase } else { phrase_of(edge) }).inner
}
