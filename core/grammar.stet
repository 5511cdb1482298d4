// Sequitur with counts, on symbols that are known here only by their ids.
//
// The whole grammar is one list of cells: the top level, with each phrase's entries written out in
// place of its first use. So a phrase is a range of cells, and ranges nest. Every other entry is
// one cell. If a first use has a count, a repeat cell after the range holds the further copies.
//
//     top = x #1^3 y #2        x [[a b] c] #1^2 y #2
//     #1 = #2 c
//     #2 = a b
//
// Cells never move, and only the last one is ever removed. That's enough because of three facts,
// which all come from the grammar having had no repeats before the latest symbol:
// - A pair can only repeat at the end of the top level. Its earlier copy, the twin, stays put.
// - A rewrite never removes a first use, so the only phrase that can be left with one use is the
//   first item of the pair. It's the newest phrase, and the entries that meet when it's dissolved
//   were neighbors before it was made, so they need no check.
// - A phrase that has just been made or lengthened is in no repeated pair.
//
// This file is the path of one push, from `append` down. The symbol is merged with the last cell,
// folded with it, or given a cell of its own. A merge or a fold may lead to another.
//
// layout.stet proves the three facts of a model, and the claims here prove that the code keeps to
// that model. `stet doc core/grammar.stet --code` prints this file without them.

// How it's stored.
part grammar/edges, grammar/records, grammar/room

// The steps of a push.
part grammar/twins, grammar/rewrites, grammar/table

// Putting a loop back together after a phrase has split it.
part grammar/hints, grammar/rejoining, grammar/undoing

// Adding many symbols at once, and reading.
part grammar/lookahead, grammar/leaps, grammar/reading

// The spec functions that the claims use.
part grammar/storage

import ./items {
  Entry, Item, PhraseId, id_of, is_phrase, phrase_item, phrase_or_top, symbol_item, top,
}
import ./layout { Layout, empty_layout }
import ./pairs { Pairs, Search, describe_slots, no_slot, seeded_hash }
import ./word { Word, convert, fit, fits, limit }

// The first cell is a placeholder that matches nothing, and so is the phrase `top`.
//
// The last cell is open: it isn't in `pairs` or counted in its phrase's uses, because the next
// symbol will often replace it. The others are settled.
pub type Grammar<W: Word> {
  cells: List<Cell<W>>,
  phrases: List<Phrase<W>>,
  pairs: Pairs<W>,
  // The hash of the pair that ends with the open cell.
  open_hash: u64 = 0,
  hints: EndHints<W>,
  // This tells an index of runs which cells to read again.
  first_removed: Int = Int.max_value(),
  pub readonly size: Int = 0,
  pub readonly layout: ProofOnly<Layout> = proof_only(empty_layout()),
}

pub fn Grammar.new() -> Grammar<W> {
  claim result.is_valid(), result.size == 0

  cell = Cell<Int> { item: phrase_item(top), count: 0, edge: repeat }
  phrase = Phrase<Int> {
    start: 1,
    end: 0,
    edge: middle,
    size: 0,
    uses: 0,
    inner: top,
    last: 0,
    hints: no_hints,
  }

  // The lists start with room for a few hundred symbols, so a short input seldom has to grow them.
  var grammar = Grammar<W> { cells: [], phrases: [], pairs: Pairs.new(), hints: EndHints.new() }
  grammar.cells.reserve_exact(96)
  grammar.cells.push(cell.to())
  grammar.phrases.reserve_exact(24)
  grammar.phrases.push(phrase.to())
  grammar
}

// Changes which pairs collide in the table, and has no effect on the grammar.
pub fn Grammar.set_seed(edit self, seed: u64) {
  claim if (old self).is_valid() and @size == 0 { @is_valid() }

  @pairs.set_seed(seed)
}

// Adds a symbol to the end of the input. Inlining this saves a batch up to a tenth of its time.
internal inline fn Grammar.append(edit self, symbol: Size) {
  proved require @is_valid(), @can_take(1), fits<W>(2 * symbol + 1)
  claim @is_valid(), @layout.input == old @layout.input + [symbol]
  claim @cells.size <= old @cells.size + 1 + most_entries

  // Over all pushes, these come to at most two searches for a twin and one fold for each symbol,
  // and for each of the few entries that are put back.
  claim Grammar.append_entry.calls.size <= most_entries
  claim is_paid_for(
    1 + Grammar.append_entry.calls.size,
    @cells.size - old @cells.size,
    Grammar.two_cells.calls.size,
    Grammar.fold.calls.size,
  )

  if @should_rejoin_before(symbol) { @rejoin_loops() }
  @update_hints_for_item(symbol_item(symbol))
  @append_symbol(symbol)
}

inline fn Grammar.append_symbol(edit self, symbol: Size) {
  proved require @is_valid(), has_room_for<W>(@size + 1, @cells.size + 1), fits<W>(2 * symbol + 1)
  claim @is_valid(),
    @layout.input == old @layout.input + [symbol],
    @cells.size <= old @cells.size + 1
  claim is_paid_for(
    1,
    @cells.size - old @cells.size,
    Grammar.two_cells.calls.size,
    Grammar.fold.calls.size,
  )

  @size += 1
  @note_entry(symbol_item(symbol), 1)
  last = @last_cell()
  var item = symbol_item(symbol), count = 1
  if last.item == item {
    count = last.count + 1
    @note_merge()
  } else if is_phrase(last.item) and @first_use_then_cell(last, item, 1) is some(twin) {
    item = @fold(twin, last, item, 1) else return
  } else {
    hash = @pairs.hash(last.item, last.count, item, 1)
    twin = @two_cells(hash, last, item, 1) else return @add_cell(last, item, hash)
    item = @fold(twin, last, item, 1) else return
  }

  @replace_open_cell(item, count)
}

// Settles the open cell, and opens another for a symbol.
inline fn Grammar.add_cell(edit self, last: Cell, symbol: Item, hash: u64) {
  proved require @is_searching(last, symbol, 1), @cells.size == @layout.cells.size - 1
  proved require not is_phrase(symbol), @has_open_hash(), hash == @hash_of(pair_of(last, symbol, 1))
  proved require @has_no_twin(false, false), not is_phrase(last.item) or @has_no_twin(true, false)
  claim @is_valid(), @cells.size == old @cells.size + 1

  proof layout.finish(@layout)
  @settle_open_cell(last)
  @open_hash = hash
  @update_hints_for_pair(last, symbol, 1)
  @cells.push(Cell<Int> { item: symbol, count: 1, edge: middle }.to())
  if @cells.size > @pairs.capacity { @grow_pairs() }
}

// Puts an entry in the open cell, and makes the rewrites that follow from that.
inline fn Grammar.replace_open_cell(edit self, new_item: Item, new_count: Int) {
  proved require @is_pending(new_item, new_count), @cells.size == @layout.cells.size
  claim @is_valid(), @layout.input == old @layout.input, @cells.size <= old @cells.size
  claim @layout.keeps_texts(old @layout)
  claim Grammar.two_cells.calls.size + @cells.size <= old @cells.size + 1
  claim Grammar.fold.calls.size + @cells.size <= old @cells.size

  var item = new_item, count = new_count
  loop {
    invariant @is_pending(item, count), @cells.size == @layout.cells.size
    invariant Grammar.two_cells.calls.size + @cells.size <= old @cells.size
    decreases @cells.size

    proof layout.pending_phrases_last(@layout)
    before = @cell(@cells.size - 2)
    if before.item == item {
      @reopen(before)
      @note_merge()
      count += before.count
      if before.edge != repeat { continue }
      proof layout.numbers_are_bounded(@layout)
      @cells[@cells.size - 1].count = fit(count)
      @update_hints_for_repeat()
      return
    }

    if @twin_with_first_use(before, item, count) is some(twin) {
      @reopen(before)
      item = @fold(twin, before, item, count) else {
        @open_hash = @hash_at(@cells.size - 1)
        return
      }
    } else {
      hash = @pairs.hash(before.item, before.count, item, count)
      @prefetch_next_pairs(hash, before, item, count)
      twin = @two_cells(hash, before, item, count) else {
        proof layout.numbers_are_bounded(@layout)
        @cells[@cells.size - 1] = Cell<Int> { item, count, edge: middle }.to()
        @open_hash = hash
        @update_hints_for_pair(before, item, count)
        proof layout.finish(@layout)
        return
      }

      @reopen(before)
      item = @fold(twin, before, item, count) else return
    }

    count = 1
  }
}

// Deals with the twin of the open cell and an entry that would follow it. If the twin is the whole
// of a phrase, that's returned for the caller to put in the open cell. Otherwise the push is done.
inline fn Grammar.fold(edit self, twin: Twin, last: Cell, item: Item, count: Int) -> Item? {
  proved require @is_searching(last, item, count), @is_twin(twin)
  proved require @cells.size == @layout.cells.size - 1
  claim @layout.input == old @layout.input, @cells.size == @layout.cells.size == old @cells.size
  claim @layout.keeps_texts(old @layout)
  claim if result is some(phrase) { @is_pending(phrase, 1) }
  claim if result is none { @is_valid_but_for_open_hash() }
  claim if result is none and (twin.left == one_cell or (old self).has_open_hash()) {
    @has_open_hash()
  }

  proof layout.describe_twin(@layout, twin.model())
  is_used_only_here = twin.left != one_cell and @phrase(twin.left).uses == 1
  if opens(twin.left_edge) and closes(twin.right_edge) {
    if is_used_only_here { @dissolve(twin) } else { @note_reuse(twin) }
    return phrase_item(phrase_of(twin.left_edge))
  }

  // The twin's edges are about to change, and they may hold slots.
  if twin.at >= @pairs.unwritten { @write_pairs() }
  prove @can_fold(twin), @end_of(twin, count) == @layout.end_of(twin.model())
  size = @size_of(item) * count
  if is_used_only_here {
    @lengthen_phrase(twin, @end_of(twin, count), size)
  } else {
    left_size = @size_of(last.item) * last.count
    @add_phrase(twin, @end_of(twin, count), left_size + size)
    @update_hints_for_phrase(last.item, last.count, left_size)
  }

  @update_hints_for_phrase(item, count, @phrase(@phrases.size - 1).size)
  none
}
