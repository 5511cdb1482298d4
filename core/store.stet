// A grammar in the narrowest type that its input allows. It moves to a wider one as the input
// grows.

import ./census
import ./cursor { Cursor }
import ./grammar { Grammar, Range, max_size }
import ./items { Entry, Item, PhraseId, phrase_item, top }
import ./layout { Layout, adds_run }
import ./offsets { Offsets }
import ./outline { Outline }
import ./runs { RunIndex }
import ./word { Word }

type AnyGrammar = small(Grammar<u16>) | medium(Grammar<u32>) | large(Grammar<Int>)

// `runs` is made when a run first needs it.
pub type Store { grammar: AnyGrammar, runs: Box<RunIndex>? = none }
  claim match @grammar {
    :small(grammar) => grammar.is_valid()
    :medium(grammar) => grammar.is_valid()
    :large(grammar) => grammar.is_valid() and grammar.size <= max_size
  }

pub spec fn Store.layout(self) -> Layout {
  claim result.is_finished()

  match @grammar {
    :small(grammar) => grammar.layout
    :medium(grammar) => grammar.layout
    :large(grammar) => grammar.layout
  }
}

pub fn Store.new() -> Store {
  claim result.layout().input.is_empty()

  Store { grammar: :small(Grammar.new()) }
}

// Changes which pairs collide, and has no effect on the grammar. It's ignored once there's input.
pub fn Store.set_seed(edit self, seed: u64) {
  claim @layout() == (old self).layout()

  if edit @grammar is :small(grammar) and grammar.size == 0 { grammar.set_seed(seed) }
}

pub inline fn Store.append(edit self, symbol: Size) {
  claim @layout().input == (old self).layout().input + [symbol]

  match edit @grammar {
    :medium(grammar) => if grammar.has_room(1, symbol) { return grammar.append(symbol) }
    :small(grammar) => if grammar.has_room(1, symbol) { return grammar.append(symbol) }
    :large(grammar) => if grammar.size < max_size { return grammar.append(symbol) }
  }

  @append_all([symbol])
}

pub fn Store.append_all(edit self, symbols: [Size]) {
  claim @layout().input == (old self).layout().input + symbols

  var highest_id: Size = 0
  for at, id in symbols {
    invariant every earlier in symbols[..at] { earlier <= highest_id }

    highest_id = max(highest_id, id)
  }

  while not @has_room(symbols.size, highest_id) {
    invariant @layout() == (old self).layout()

    @widen()
  }

  match edit @grammar {
    :small(grammar) => grammar.append_all(symbols)
    :medium(grammar) => grammar.append_all(symbols)
    :large(grammar) => grammar.append_all(symbols)
  }
}

// Has the same result as appending each copy.
pub fn Store.append_run(edit self, symbol: Size, count: Size) {
  spec earlier = (old self).layout().input

  claim @layout().input.size == earlier.size + count, adds_run(earlier, @layout().input, symbol)

  var left: Size = count
  while left > 0 {
    // The input has all of the run but for the copies that are left.
    invariant @layout().input.size == earlier.size + count - left
    invariant adds_run(earlier, @layout().input, symbol)

    @append(symbol)
    left -= 1
    if left > 0 { left -= @leap(symbol, left) }
  }
}

// A leap stops where the grammar's type is full, so it's the next append that widens it.
fn Store.leap(edit self, symbol: Size, most: Int) -> Int {
  spec earlier = (old self).layout().input

  claim @layout().input.size == earlier.size + result, adds_run(earlier, @layout().input, symbol)

  var index = @runs.take() else Box.of(RunIndex.new())
  copies = match edit @grammar {
    :small(grammar) => index.leap(edit grammar, symbol, most)
    :medium(grammar) => index.leap(edit grammar, symbol, most)
    :large(grammar) => index.leap(edit grammar, symbol, most)
  }

  @runs = index
  copies
}

fn Store.has_room(self, symbols: Size, highest_id: Size) -> Bool {
  match @grammar {
    :small(grammar) => grammar.has_room(symbols, highest_id)
    :medium(grammar) => grammar.has_room(symbols, highest_id)
    :large(grammar) => grammar.has_room(symbols, highest_id)
  }
}

fn Store.widen(edit self) {
  claim @layout() == (old self).layout()

  match @grammar {
    :small(grammar) => @grammar = :medium(grammar.widened())
    :medium(grammar) => @grammar = :large(grammar.widened())
    :large(_) => panic("the input is too long for a summary")
  }
}

pub fn Store.size(self) -> Int {
  claim result == @layout().input.size <= max_size

  match @grammar {
    :small(grammar) => grammar.size
    :medium(grammar) => grammar.size
    :large(grammar) => grammar.size
  }
}

pub fn Store.size_of(self, item: Item) -> Int {
  claim if @layout().has_item(item) { result == @layout().text_of(item).size }

  match @grammar {
    :small(grammar) => grammar.size_of(item)
    :medium(grammar) => grammar.size_of(item)
    :large(grammar) => grammar.size_of(item)
  }
}

pub fn Store.uses_of(self, phrase: PhraseId) -> Int {
  claim if phrase != top {
    result == 1 + @layout().uses_before(@layout().cells.size, phrase) >= 2
  }

  match @grammar {
    :small(grammar) => grammar.uses_of(phrase)
    :medium(grammar) => grammar.uses_of(phrase)
    :large(grammar) => grammar.uses_of(phrase)
  }
}

pub fn Store.range_of(self, phrase: PhraseId) -> Range {
  claim 0 <= phrase < @layout().phrases.size, result.is_all_of(@layout(), phrase)

  match @grammar {
    :small(grammar) => grammar.range_of(phrase)
    :medium(grammar) => grammar.range_of(phrase)
    :large(grammar) => grammar.range_of(phrase)
  }
}

pub inline fn Store.next_entry(self, edit range: Range) -> Entry? {
  claim if (old range).is_at_entry(@layout()) { range.has_passed(@layout(), old range, result) }

  match @grammar {
    :small(grammar) => browse(grammar, edit range)
    :medium(grammar) => browse(grammar, edit range)
    :large(grammar) => browse(grammar, edit range)
  }
}

// Callers mostly go on to ask about the phrases that they meet.
inline fn browse(grammar: Grammar<any Word>, edit range: Range) -> Entry? {
  if grammar.upcoming_phrase(range) is some(later) { grammar.prefetch_phrase(later) }
  grammar.next_entry(edit range)
}

pub fn Store.list_phrases<R>(self, report: fn(PhraseId, Int) -> R) -> List<R> {
  match @grammar {
    :small(grammar) => census.list(grammar, report)
    :medium(grammar) => census.list(grammar, report)
    :large(grammar) => census.list(grammar, report)
  }
}

// Every phrase, each after all those that it uses, and then the top level.
pub fn Store.innermost_first(self) -> List<PhraseId> {
  var order = @list_phrases((id, _) => id)
  order.reverse()
  order.push(top)
  order
}

// A cursor at the start of a phrase, or of the whole input.
pub fn Store.cursor_for(self, phrase: PhraseId) -> Cursor {
  claim 0 <= phrase < @layout().phrases.size, result.fits(@layout())
  claim result.rest(@layout()) == @layout().text_of_range(phrase)

  range = @range_of(phrase)
  size = if phrase == top { @size() } else { @size_of(phrase_item(phrase)) }
  Cursor.new(range, size, proof_only(@layout()))
}

pub fn Store.offsets(self) -> Offsets {
  claim result.fits(@layout())

  match @grammar {
    :small(grammar) => Offsets.new(grammar)
    :medium(grammar) => Offsets.new(grammar)
    :large(grammar) => Offsets.new(grammar)
  }
}

pub fn Store.outline(self) -> Outline {
  claim result.fits(@layout())

  match @grammar {
    :small(grammar) => Outline.new(grammar)
    :medium(grammar) => Outline.new(grammar)
    :large(grammar) => Outline.new(grammar)
  }
}

// A cursor at a position in the input, or at its end.
pub fn Store.cursor_at(self, offsets: Offsets, position: Int) -> Cursor {
  spec input = @layout().input

  claim if offsets.fits(@layout()) and position >= 0 {
    result.fits(@layout()) and result.rest(@layout()) == input[min(position, input.size)..]
  }

  match @grammar {
    :small(grammar) => Cursor.at(grammar, offsets, position)
    :medium(grammar) => Cursor.at(grammar, offsets, position)
    :large(grammar) => Cursor.at(grammar, offsets, position)
  }
}

pub inline fn Store.next_symbol(self, edit cursor: Cursor) -> Int? {
  spec whole = (old cursor).rest(@layout())

  claim if (old cursor).fits(@layout()) {
    cursor.fits(@layout())
      and (result is none) == whole.is_empty()
      and whole == (if result is some(id) { [id] } else { [] }) + cursor.rest(@layout())
  }

  match @grammar {
    :small(grammar) => cursor.next(grammar)
    :medium(grammar) => cursor.next(grammar)
    :large(grammar) => cursor.next(grammar)
  }
}

pub fn Store.skip(self, edit cursor: Cursor, count: Size) {
  spec whole = (old cursor).rest(@layout())

  claim if (old cursor).fits(@layout()) {
    cursor.fits(@layout()) and cursor.rest(@layout()) == whole[min(count, whole.size)..]
  }

  match @grammar {
    :small(grammar) => cursor.skip(grammar, count)
    :medium(grammar) => cursor.skip(grammar, count)
    :large(grammar) => cursor.skip(grammar, count)
  }
}

// Returns that many of a cursor's symbols, given those that the ids stand for.
pub fn Store.next_piece<T: Copy>(self, edit cursor: Cursor, size: Size, symbols: [T]) -> List<T> {
  from symbols
  spec whole = (old cursor).rest(@layout())

  claim if (old cursor).fits(@layout()) {
    result.size == size <= whole.size
      and cursor.fits(@layout())
      and cursor.rest(@layout()) == whole[size..]
      and every at in 0..size {
        0 <= whole[at] < symbols.size and identical(result[at], symbols[whole[at]])
      }
  }

  match @grammar {
    :small(grammar) => cursor.next_ids(grammar, size).map(id => symbols[id])
    :medium(grammar) => cursor.next_ids(grammar, size).map(id => symbols[id])
    :large(grammar) => cursor.next_ids(grammar, size).map(id => symbols[id])
  }
}
