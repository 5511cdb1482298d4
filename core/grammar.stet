// Sequitur with counts, on symbols that are known here only by their ids.
//
// The whole grammar is one list of cells: the top level, with each phrase's entries written out in
// place of its first use. So a phrase is a range of cells, and ranges nest. Every other entry is
// one cell. If a first use has a count, a repeat cell after the range holds the further copies.
//
//     top = x #1^3 y #2        x [[a b] c] #1^2 y #2
//     #1 = #2 c
//     #2 = a b
//
// Cells never move, and only the last one is ever removed. That's enough because of three facts,
// which all come from the grammar having had no repeats before the latest symbol:
// - A pair can only repeat at the end of the top level. Its earlier copy, the twin, stays put.
// - A rewrite never removes a first use, so the only phrase that can be left with one use is the
//   first item of the pair. It's the newest phrase, and the entries that meet when it's dissolved
//   were neighbors before it was made, so they need no check.
// - A phrase that has just been made or lengthened is in no repeated pair.
//
// A loop that a phrase has split is mended at the end too: see grammar/rejoining.stet.
//
// layout.stet proves these of a model, and the claims here prove that the code keeps to that model.
// `stet doc core/grammar.stet --code` prints this file without them.

part grammar/edges
part grammar/leaps
part grammar/lookahead
part grammar/reading
part grammar/records
part grammar/rejoining
part grammar/storage
part grammar/twins
part grammar/table
part grammar/undoing

import ./items {
  Entry, Item, PhraseId, id_of, is_phrase, phrase_item, phrase_or_top, symbol_item, top,
}
import ./layout { Layout, empty_layout }
import ./pairs { Pairs, Search, describe_slots, no_slot, seeded_hash }
import ./word { Word, convert, fit, fits, limit }

// The most symbols that the widest grammar holds. It's the largest Size, so one skip can pass them
// all, and a sum of a few positions can't overflow.
pub const max_size = 1 << 56

// The first cell is a placeholder that matches nothing, and so is the phrase `top`.
//
// The last cell is open: it isn't in `pairs` or counted in its phrase's uses, because the next
// symbol will often replace it. The others are settled.
pub type Grammar<W: Word> {
  cells: List<Cell<W>>,
  phrases: List<Phrase<W>>,
  pairs: Pairs<W>,
  // The hash of the pair that ends with the open cell.
  open_hash: u64 = 0,
  // The last symbol of the input.
  ending: W,
  // This is false if the last two cells are sure not to split a loop.
  may_be_split: Bool = false,
  // This tells an index of runs which cells to read again.
  first_removed: Int = Int.max_value(),
  pub readonly size: Int = 0,
  pub readonly layout: ProofOnly<Layout> = proof_only(empty_layout()),
}

pub fn Grammar.new() -> Grammar<W> {
  claim result.is_valid(), result.size == 0

  cell = Cell<Int> { item: phrase_item(top), count: 0, edge: repeat }
  phrase = Phrase<Int> {
    start: 1,
    end: 0,
    edge: middle,
    size: 0,
    uses: 0,
    inner: top,
    last: 0,
    ending: 0,
    repeated: top,
    reach: 0,
  }

  // The lists start with room for a few hundred symbols, so a short input seldom has to grow them.
  var grammar = Grammar<W> { cells: [], phrases: [], pairs: Pairs.new(), ending: fit(0) }
  grammar.cells.reserve_exact(96)
  grammar.cells.push(cell.to())
  grammar.phrases.reserve_exact(24)
  grammar.phrases.push(phrase.to())
  grammar
}

// Whether every number is sure to fit in W after that many more symbols, with ids up to this. The
// size of the input bounds the counts. Of the other numbers the largest is an edge that holds a
// slot, which is less than 32 times the number of cells. A symbol adds a cell, and rejoining loops
// may add more.
pub fn Grammar.has_room(self, symbols: Size, highest_id: Size) -> Bool {
  claim if @is_stored() and result { @can_take(symbols) and fits<W>(2 * highest_id + 1) }

  half = 1 << min(W.bits - 1, 62)
  @size <= min(half, max_size) - symbols
    and @cells.size <= (1 << (W.bits - 6)) - symbols
    and symbols <= (1 << (W.bits - 6)) / most_entries
    and highest_id < half
}

// The same grammar in a wider type.
internal fn Grammar.widened<W: Word, V: Word>(self) -> Grammar<V> {
  proved require @is_valid(), W.bits < V.bits
  claim result.is_valid(), result.layout == @layout

  var grammar = Grammar<V> {
    cells: @cells.map(cell => cell.to()),
    phrases: @phrases.map(phrase => phrase.to()),
    pairs: @pairs.widened(),
    open_hash: @open_hash,
    ending: convert(@ending),
    may_be_split: @may_be_split,
    first_removed: @first_removed,
    size: @size,
    layout: @layout,
  }

  grammar.index_cells()
  grammar
}

// Changes which pairs collide in the table, and has no effect on the grammar.
pub fn Grammar.set_seed(edit self, seed: u64) {
  claim if (old self).is_valid() and @size == 0 { @is_valid() }

  @pairs.set_seed(seed)
}

// Adds a symbol to the end of the input.
internal fn Grammar.append(edit self, symbol: Size) {
  proved require @is_valid(), @can_take(1), fits<W>(2 * symbol + 1)
  claim @is_valid(), @layout.input == old @layout.input + [symbol]
  claim @cells.size <= old @cells.size + 1 + most_entries

  // Over all pushes, these come to at most two searches for a twin and one fold for each symbol,
  // and for each of the few entries that are put back.
  claim Grammar.append_entry.calls.size <= most_entries
  claim is_paid_for(
    1 + Grammar.append_entry.calls.size,
    @cells.size - old @cells.size,
    Grammar.two_cells.calls.size,
    Grammar.fold.calls.size,
  )

  if @may_be_split and symbol_item(symbol) != @ending.int() { @rejoin_loops() }
  @ending = fit(symbol_item(symbol))
  @append_symbol(symbol)
}

inline fn Grammar.append_symbol(edit self, symbol: Size) {
  proved require @is_valid(), has_room_for<W>(@size + 1, @cells.size + 1), fits<W>(2 * symbol + 1)
  claim @is_valid(),
    @layout.input == old @layout.input + [symbol],
    @cells.size <= old @cells.size + 1
  claim is_paid_for(
    1,
    @cells.size - old @cells.size,
    Grammar.two_cells.calls.size,
    Grammar.fold.calls.size,
  )

  @size += 1
  @note_entry(symbol_item(symbol), 1)
  last = @last_cell()
  var item = symbol_item(symbol), count = 1
  if last.item == item {
    count = last.count + 1
    @note_merge()
  } else if is_phrase(last.item) and @first_use_then_cell(last, item, 1) is some(twin) {
    item = @fold(twin, last, item, 1) else return
  } else {
    hash = @pairs.hash(last.item, last.count, item, 1)
    twin = @two_cells(hash, last, item, 1) else return @add_cell(last, item, hash)
    item = @fold(twin, last, item, 1) else return
  }

  @replace_open_cell(item, count)
}

// Puts an entry in the open cell, and makes the rewrites that follow from that.
inline fn Grammar.replace_open_cell(edit self, new_item: Item, new_count: Int) {
  proved require @is_pending(new_item, new_count), @cells.size == @layout.cells.size
  claim @is_valid(), @layout.input == old @layout.input, @cells.size <= old @cells.size
  claim @layout.keeps_texts(old @layout)
  claim Grammar.two_cells.calls.size + @cells.size <= old @cells.size + 1
  claim Grammar.fold.calls.size + @cells.size <= old @cells.size

  var item = new_item, count = new_count
  loop {
    invariant @is_pending(item, count), @cells.size == @layout.cells.size
    invariant Grammar.two_cells.calls.size + @cells.size <= old @cells.size
    decreases @cells.size

    proof layout.pending_phrases_last(@layout)
    before = @cell(@cells.size - 2)
    if before.item == item {
      @reopen(before)
      @note_merge()
      count += before.count
      if before.edge != repeat { continue }
      proof layout.numbers_are_bounded(@layout)
      @cells[@cells.size - 1].count = fit(count)
      @may_be_split = false
      return
    }

    if @twin_with_first_use(before, item, count) is some(twin) {
      @reopen(before)
      item = @fold(twin, before, item, count) else {
        @open_hash = @hash_at(@cells.size - 1)
        return
      }
    } else {
      hash = @pairs.hash(before.item, before.count, item, count)
      @prefetch_next_pairs(hash, before, item, count)
      twin = @two_cells(hash, before, item, count) else {
        proof layout.numbers_are_bounded(@layout)
        @cells[@cells.size - 1] = Cell<Int> { item, count, edge: middle }.to()
        @open_hash = hash
        @may_be_split = @may_split_a_loop(before, item, count)
        proof layout.finish(@layout)
        return
      }

      @reopen(before)
      item = @fold(twin, before, item, count) else return
    }

    count = 1
  }
}

// Deals with the twin of the open cell and an entry that would follow it. If the twin is the whole
// of a phrase, that's returned for the caller to put in the open cell. Otherwise the push is done.
inline fn Grammar.fold(edit self, twin: Twin, last: Cell, item: Item, count: Int) -> Item? {
  proved require @is_searching(last, item, count), @is_twin(twin)
  proved require @cells.size == @layout.cells.size - 1
  claim @layout.input == old @layout.input, @cells.size == @layout.cells.size == old @cells.size
  claim @layout.keeps_texts(old @layout)
  claim if result is some(phrase) { @is_pending(phrase, 1) }
  claim if result is none { @is_valid_but_for_open_hash() }
  claim if result is none and (twin.left == one_cell or (old self).has_open_hash()) {
    @has_open_hash()
  }

  proof layout.describe_twin(@layout, twin.model())
  is_used_only_here = twin.left != one_cell and @phrase(twin.left).uses == 1
  if opens(twin.left_edge) and closes(twin.right_edge) {
    if is_used_only_here { @dissolve(twin) } else { @note_reuse(twin) }
    return phrase_item(phrase_of(twin.left_edge))
  }

  // The twin's edges are about to change, and they may hold slots.
  if twin.at >= @pairs.unwritten { @write_pairs() }
  prove @can_fold(twin), @end_of(twin, count) == @layout.end_of(twin.model())
  size = @size_of(item) * count
  if is_used_only_here {
    @lengthen_phrase(twin, @end_of(twin, count), size)
  } else {
    left_size = @size_of(last.item) * last.count
    @add_phrase(twin, @end_of(twin, count), left_size + size)
    @note_loop(last.item, last.count, left_size)
  }

  @note_loop(item, count, @phrase(@phrases.size - 1).size)
  @may_be_split = false
  none
}

// Makes a phrase of the twin, and puts it in the open cell.
inline fn Grammar.add_phrase(edit self, twin: Twin, end: Int, size: Int) {
  proved require @can_rewrite(twin, end), not @layout.loses_a_use(twin.model())
  proved require size == @layout.size_at(@cells.size - 1) + @layout.size_at(@cells.size)
  claim @is_valid(), @layout.input == old @layout.input, @layout.keeps_texts(old @layout)

  proof {
    layout.describe_twin(@layout, twin.model())
    layout.describe_links(@layout, twin.model())
    layout.fold(@layout, twin.model())
  }

  id = @phrases.size
  Twin { left_edge, right_edge, .. } = twin
  start = if twin.left == one_cell { twin.at - 1 } else { @phrase(twin.left).start }
  inner = @join_ring(twin, start)
  edge = if opens(left_edge) { left_edge } else if closes(right_edge) { right_edge } else { middle }
  @phrases.push(
    Phrase<Int> {
      start,
      end,
      edge,
      size,
      uses: 1,
      inner,
      last: twin.right,
      ending: 0,
      repeated: top,
      reach: 0,
    }.to()
  )
  @enclose(twin, id)

  at = @cells.size - 1
  before = @cell(at - 1)
  @open_hash = @pairs.hash(before.item, before.count, phrase_item(id), 1)
  open_edge = if end == at { repeat } else { middle }
  @cells[at] = Cell<Int> { item: phrase_item(id), count: 1, edge: open_edge }.to()
  @layout = proof_only(@layout.with_phrase(twin.model()))

  proof {
    prove @has_cell(at), @has_open_hash()
    prove every settled in 0..at {
      @layout.is_repeat(settled) == (old @layout).is_repeat(settled)
    }

    prove every settled in 0..@cells.size - 1 { @has_cell(settled) }
    prove @has_phrase(id)
    prove every other in 1..id { @phrases[other].inner.int() == @layout.phrases[other].inner }
    prove every other in 1..id {
      stored = @phrases[other].edge.int()
      stored
        == if other == twin.right {
          4 * id + 2
        } else if other == twin.left {
          4 * id + 1
        } else {
          (old @phrases)[other].edge.int()
        }
    }

    prove every other in 1..id { @has_phrase(other) } by { prove (old self).has_phrase(other) }
    prove every settled in 0..@cells.size - 1 { @has_claim(settled) } by {
      prove (old self).has_claim(settled)
    }
  }
}

// Makes way for a phrase of the twin in its ring, and returns the next one in. It goes after the
// phrase that it opens, or else is the outermost.
inline fn Grammar.join_ring(edit self, twin: Twin, start: Int) -> PhraseId {
  spec owner = (old @layout).ring_owner(twin.model())

  proved require @can_fold(twin), start == @layout.start_of(twin.model())
  claim @phrases.size == old @phrases.size, fits<W>(result)
  claim result == if owner == 0 { @phrases.size } else { @layout.phrases[owner].inner }
  claim every other, phrase in @phrases {
    was = (old @phrases)[other]
    identical(phrase, Phrase { ..was, inner: phrase.inner })
      and phrase.inner.int()
        == if owner != 0 and other == owner { @phrases.size } else { was.inner.int() }
  }

  proof {
    layout.describe_twin(@layout, twin.model())
    layout.describe_links(@layout, twin.model())
    prove @has_cell(start), owner == 0 or @has_phrase(owner)
  }

  id = @phrases.size
  edge = if opens(twin.left_edge) { twin.left_edge } else { @cell(start).edge }
  if not opens(edge) { return id }
  prove phrase_of(edge) == owner
  replace(edit @phrases[phrase_of(edge)].inner, fit<W>(id)).int()
}

// Marks the twin's entries as the first and last of a phrase.
inline fn Grammar.enclose(edit self, twin: Twin, id: PhraseId) {
  proved require fits<W>(4 * id + 1), fits<W>(4 * id + 2)
  claim @cells.size == old @cells.size, @phrases.size == old @phrases.size
  claim every at, cell in @cells {
    was = (old @cells)[at]
    cell.item.int() == was.item.int()
      and cell.count.int() == was.count.int()
      and cell.edge.int()
        == if twin.right == one_cell and at == twin.at {
          4 * id + 2
        } else if twin.left == one_cell and at == twin.at - 1 {
          4 * id + 1
        } else {
          was.edge.int()
        }
  }

  claim every other, phrase in @phrases {
    was = (old @phrases)[other]
    identical(phrase, Phrase { ..was, edge: phrase.edge })
      and phrase.edge.int()
        == if other != one_cell and other == twin.right {
          4 * id + 2
        } else if other != one_cell and other == twin.left {
          4 * id + 1
        } else {
          was.edge.int()
        }
  }

  @set_edge(twin.left, twin.at - 1, opening(id))
  @set_edge(twin.right, twin.at, closing(id))
}

// Moves the twin's second entry into the phrase before it. That has the effect of making a phrase
// of the two and dissolving the old one, whose only other use is the open cell.
inline fn Grammar.lengthen_phrase(edit self, twin: Twin, end: Int, added_size: Int) {
  proved require @can_rewrite(twin, end), @layout.loses_a_use(twin.model())
  proved require added_size == @layout.size_at(@cells.size)
  claim @is_valid_but_for_open_hash(), @layout.input == old @layout.input
  claim @layout.keeps_texts(old @layout)
  claim if (old self).has_open_hash() { @has_open_hash() }

  proof {
    layout.describe_twin(@layout, twin.model())
    layout.describe_links(@layout, twin.model())
    layout.fold(@layout, twin.model())
  }

  id = twin.left
  @set_edge(@phrase(id).last, twin.at - 1, middle)
  @set_edge(twin.right, twin.at, closing(id))
  edit phrase = @phrases[id]
  if closes(twin.right_edge) { phrase.edge = fit(twin.right_edge) }
  phrase.size = fit(phrase.size.int() + added_size)
  phrase.end = fit(end)
  phrase.last = fit(twin.right)
  if end == @cells.size - 1 { @cells[end].edge = fit(repeat) }
  @layout = proof_only(@layout.lengthened(twin.model()))

  proof {
    prove @has_cell(@cells.size - 1)
    prove every settled in 0..@cells.size - 1 { @has_cell(settled) }
    prove @has_phrase(id)
    prove every other in 1..id { @has_phrase(other) }
    prove every settled in 0..@cells.size - 1 { @has_claim(settled) }
  }
}

// Hands the entries of the twin's first phrase, which is the newest, back to the one that it opens.
inline fn Grammar.dissolve(edit self, twin: Twin) {
  proved require @can_reuse(twin), @layout.loses_a_use(twin.model())
  claim @is_pending(phrase_item(phrase_of(twin.left_edge)), 1)
  claim @layout.input == old @layout.input, @cells.size == @layout.cells.size
  claim @layout.keeps_texts(old @layout)

  proof {
    layout.describe_twin(@layout, twin.model())
    layout.describe_links(@layout, twin.model())
    layout.fold(@layout, twin.model())
  }

  @remove_newest_phrase()
  @layout = proof_only(@layout.dissolved(twin.model()))

  proof {
    prove every settled in 0..@cells.size - 1 { @has_cell(settled) }
    prove every other in 1..@phrases.size { @has_phrase(other) }
    prove every settled in 0..@cells.size - 1 { @has_claim(settled) }
  }
}

// Hands the newest phrase's entries back to the phrase around it, or to the top level.
inline fn Grammar.remove_newest_phrase(edit self) {
  id = @phrases.size - 1
  Phrase { start, end, edge, inner, last, .. } = @phrase(id)
  innermost = phrase_of(@cell(start).edge)
  @phrases[if opens(edge) { phrase_of(edge) } else { innermost }].inner = @phrases[id].inner
  first = if innermost == id { one_cell } else { inner }
  @set_edge(first, start, if opens(edge) { edge } else { middle })
  @set_edge(last, end - 1, if closes(edge) { edge } else { middle })
  @phrases.truncate(id)
}

// Settles the open cell, and opens another for a symbol.
inline fn Grammar.add_cell(edit self, last: Cell, symbol: Item, hash: u64) {
  proved require @is_searching(last, symbol, 1), @cells.size == @layout.cells.size - 1
  proved require not is_phrase(symbol), @has_open_hash(), hash == @hash_of(pair_of(last, symbol, 1))
  proved require @has_no_twin(false, false), not is_phrase(last.item) or @has_no_twin(true, false)
  claim @is_valid(), @cells.size == old @cells.size + 1

  proof {
    layout.pending_is_valid(@layout)
    layout.finish(@layout)
  }

  @settle_open_cell(last)
  @open_hash = hash
  @may_be_split = @may_split_a_loop(last, symbol, 1)
  @cells.push(Cell<Int> { item: symbol, count: 1, edge: middle }.to())
  if @cells.size > @pairs.capacity { @grow_pairs() }
}
