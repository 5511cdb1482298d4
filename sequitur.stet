// Folds a stream of symbols into nested, counted phrases, and expands them back to the input.

pub module

part sequitur/locator
part sequitur/places

import ./core/alphabet { Alphabet, spelled }
import ./core/copies { find_copies }
import ./core/cursor { Cursor }
import ./core/grammar { Range, max_size }
import ./core/items { PhraseId, id_of, is_phrase, phrase_item, top }
import ./core/layout
import ./core/marks { Group, Marks, Walk, is_rising, no_positions }
import ./core/offsets { Offsets }
import ./core/outline { Outline }
import ./core/pattern as matching { Pattern }
import ./core/search { find_pattern }
import ./core/store { Store }

const block_size = 1024

// Reading in bulk starts by making two scratch lists, and gains by copying phrases that repeat
// within the piece. A shorter piece than this has few of those, so it's read a symbol at a time.
const least_bulk_piece = 16

// The number of symbols that come before one in the input.
pub type Position = Int where it >= 0

// A number of symbols to feed, read or skip.
pub type Count = Int where it >= 0

// A grammar of the phrases that repeat among the symbols that have been pushed so far.
pub type Summary<T: Copy> { alphabet: Alphabet<T>, grammar: Store }
  claim @alphabet.has_ids(@grammar.layout().input)

internal spec fn Summary.layout(self) -> layout.Layout {
  claim result.is_finished()

  @grammar.layout()
}

// The symbols that have been pushed, as the summary keeps them.
pub spec fn Summary.input(self) -> [T] { spelled(@alphabet.symbols, @layout().input) }

// Whether the input is an earlier one, and then each of these symbols or one that's equal to it.
pub spec fn Summary.has_added(self, earlier: [T], symbols: [T], equal: fn(T, T) -> Bool) -> Bool {
  @input().size == earlier.size + symbols.size
    and (every at, symbol in earlier { identical(@input()[at], symbol) })
    and every at, symbol in symbols {
      kept = @input()[earlier.size + at]
      identical(kept, symbol) or equal(kept, symbol)
    }
}

// Whether no two of the symbols that it keeps are equal and have the same hash, leaving aside any
// that isn't equal to itself.
pub spec fn Summary.keeps_each_once(self, equal: fn(T, T) -> Bool, hash: fn(T) -> u64) -> Bool {
  @alphabet.has_each_once(equal, hash)
}

pub fn Summary.new() -> Summary<T> {
  claim result.input().is_empty(), result.alphabet.symbols.is_empty()

  Summary { alphabet: Alphabet.new(), grammar: Store.new() }
}

// Adds a symbol to the end of the input, in amortized constant time.
//
// Pass the same `equal` and `hash` on every call, and give equal symbols equal hashes. Of the
// symbols that are equal, only the first is kept, and it stands for all of them.
pub fn Summary.push(edit self, symbol: T, equal: fn(T, T) -> Bool, hash: fn(T) -> u64) {
  from symbol
  claim @has_added((old self).input(), [symbol], equal)
  claim if (old self).keeps_each_once(equal, hash) { @keeps_each_once(equal, hash) }

  @grammar.append(@intern(symbol, equal, hash))
}

// Returns the id of a symbol that's about to be added to the grammar.
inline fn Summary.intern(
  edit self,
  symbol: T,
  equal: fn(T, T) -> Bool,
  hash: fn(T) -> u64,
) -> Size {
  from symbol

  symbol_hash = hash(symbol)

  // Pairs are hashed by their ids, which anyone can predict. With this seed, a caller's keyed hash
  // also keeps hostile input from making pairs collide.
  if @alphabet.symbols.is_empty() { @grammar.set_seed(symbol_hash) }
  @alphabet.intern(symbol, symbol_hash, equal)
}

// Pushes each of the symbols in turn.
pub fn Summary.extend(edit self, symbols: [T], equal: fn(T, T) -> Bool, hash: fn(T) -> u64) {
  from symbols
  spec earlier = (old self).input()
  spec was_each_once = (old self).keeps_each_once(equal, hash)

  claim @has_added(earlier, symbols, equal)
  claim if was_each_once { @keeps_each_once(equal, hash) }

  // Working in blocks only pays once the summary may have outgrown the cache.
  if symbols.size < 32 or @size() + symbols.size < 20_000 {
    for at, symbol in symbols {
      invariant @has_added(earlier, symbols[..at], equal)

      @push(symbol, equal, hash)
    }

    return
  }

  // Each stage handles a whole block, so that it can wait for several cache misses at once.
  var hashes = [u64(0); block_size], ids = [Size(0); block_size]
  for start in 0..symbols.size by block_size {
    invariant @alphabet.has_ids(@grammar.layout().input)
    invariant @has_added(earlier, symbols[..min(start, symbols.size)], equal)

    spec input_before = @input()
    block = symbols[start..min(start + block_size, symbols.size)]
    for at, symbol in block { hashes[at] = hash(symbol) }
    if @alphabet.symbols.is_empty() { @grammar.set_seed(hashes[0]) }
    @alphabet.prefetch(hashes[..block.size])
    @alphabet.intern_all(block, hashes[..block.size], edit ids[..block.size], equal, hash)
    spec was = @grammar.layout().input
    @grammar.append_all(ids[..block.size])
    prove @alphabet.has_ids(@grammar.layout().input), @input().size == was.size + block.size
    prove every at in 0..was.size { identical(@input()[at], input_before[at]) }
    prove every at in 0..block.size {
      identical(@input()[was.size + at], @alphabet.symbols[ids[at]])
    }
  }
}

// Adds that many copies of a symbol, and leaves the grammar as pushing each of them would. It takes
// no time or memory for each copy, unless the symbol isn't equal to itself.
pub fn Summary.push_run(
  edit self,
  symbol: T,
  count: Count,
  equal: fn(T, T) -> Bool,
  hash: fn(T) -> u64,
) {
  from symbol
  claim @has_added((old self).input(), range_list(0, count).map(_ => symbol), equal)
  claim if (old self).keeps_each_once(equal, hash) { @keeps_each_once(equal, hash) }
  claim if count == 0 { identical(self, old self) }

  if count == 0 { return }
  if count > max_size - @size() { panic("the input is too long for a summary") }
  if equal(symbol, symbol) {
    @grammar.append_run(@intern(symbol, equal, hash), count)
  } else {
    for done in 0..count {
      invariant @has_added((old self).input(), range_list(0, done).map(_ => symbol), equal)

      @push(symbol, equal, hash)
    }
  }
}

// The number of symbols that have been pushed.
pub fn Summary.size(self) -> Int {
  claim result == @input().size <= max_size

  @grammar.size()
}

// The entries at the top level, which together stand for the whole input.
pub fn Summary.entries(self) -> Entries<T> {
  claim identical(result.summary, self), result.ids() == @layout().input

  Entries { summary: self, range: @grammar.range_of(top) }
}

// The input so far, a symbol or a piece at a time.
pub fn Summary.expand(self) -> Expansion<T> {
  claim identical(result.remaining(), @input())

  Expansion { summary: self, cursor: @grammar.cursor_for(top) }
}

// Every phrase, each before all those that it uses. It takes time in proportion to the grammar.
pub fn Summary.phrases(self) -> List<CountedPhrase<T>> {
  @grammar.list_phrases((id, occurrences) => {
    CountedPhrase { phrase: Phrase { summary: self, id }, occurrences }
  })
}

// Writes out the grammar, with a line for the top level and one for each phrase, in the order of
// `phrases`. A line such as "#1 = #2^3 c" says that phrase 1 is three copies of phrase 2 and then a
// c. `show` writes a symbol. This is for people to read, so nothing is escaped.
pub fn Summary.describe(self, show: fn(T) -> Text) -> Text {
  phrases = @phrases().map(counted => counted.phrase)
  var numbers = Map<Int, Int>()
  for at, phrase in phrases { numbers[phrase.id] = at + 1 }

  var lines = "top ={describe_entries(@entries(), numbers, show)}"
  for phrase in phrases {
    lines.add("\n#{numbers[phrase.id]} ={describe_entries(phrase.entries(), numbers, show)}")
  }

  lines
}

fn describe_entries<T: Copy>(
  entries: Entries<T>,
  numbers: Map<Int, Int>,
  show: fn(T) -> Text,
) -> Text {
  var line = ""
  for entry in copy entries {
    match entry.item {
      :symbol(symbol) => line.add(" {show(symbol)}")
      :phrase(phrase) => line.add(" #{numbers[phrase.id]}")
    }

    if entry.count > 1 { line.add("^{entry.count}") }
  }

  line
}

// `occurrences` is the number of copies of the phrase that an expansion of the input goes through.
// The same symbols may also occur in places where the grammar groups them differently.
pub data CountedPhrase<T: Copy> { phrase: Phrase<T>, occurrences: Int }

// One or more consecutive copies of an item. Its neighbors have other items.
pub data Entry<T: Copy> { item: Item<T>, count: Int }

pub type Item<T: Copy> = symbol(read T) | phrase(Phrase<T>)

// A sequence of entries that's used at least twice. It borrows its summary, because the next symbol
// may change or remove any phrase.
pub type Phrase<T: Copy> { summary: read Summary<T>, id: PhraseId } where id != top

// The symbols that one copy of the phrase stands for, which are a stretch of the input.
pub spec fn Phrase.symbols(self) -> [T] {
  spelled(@summary.alphabet.symbols, @summary.layout().text_of_range(@id))
}

// Tells this phrase from the summary's others, as a key in a Map. It only holds until the next
// push.
pub fn Phrase.id(self) -> Int { @id }

pub fn Phrase.entries(self) -> Entries<T> {
  spec model = @summary.layout()

  claim identical(result.summary, @summary), result.ids() == model.text_of_range(@id)

  proof { layout.range_starts_with_an_entry(model, @id) }

  Entries { summary: @summary, range: @summary.grammar.range_of(@id) }
}

// Goes through the symbols that one copy of the phrase stands for.
pub fn Phrase.expand(self) -> Expansion<T> {
  claim identical(result.remaining(), @symbols())

  proof layout.describe_range(@summary.layout(), @id)
  Expansion { summary: @summary, cursor: @summary.grammar.cursor_for(@id) }
}

// The number of symbols that it expands to.
pub fn Phrase.size(self) -> Int {
  claim if 1 <= @id < @summary.layout().phrases.size { result == @symbols().size }

  proof layout.describe_range(@summary.layout(), @id)
  @summary.grammar.size_of(phrase_item(@id))
}

// The sum of the counts of the entries that have this phrase as their item.
pub fn Phrase.uses(self) -> Int {
  spec model = @summary.layout()

  // It has a first use, and the cells that name it.
  claim result == 1 + model.uses_before(model.cells.size, @id), result >= 2

  @summary.grammar.uses_of(@id)
}

// Goes through the entries of a phrase or of the top level, in order.
pub type Entries<T: Copy> {
  internal readonly summary: read Summary<T>,
  internal readonly range: Range,
}
  claim @range.is_at_entry(@summary.layout())

// The ids of the symbols that the entries which are left expand to.
spec fn Entries.ids(self) -> [Int] { @summary.layout().stretch(@range.at, @range.end) }

// Whether an entry is the one that the grammar has as this item and count.
spec fn Summary.has_entry(self, entry: Entry<T>, stored: (Int, Int)) -> Bool {
  id = stored.0 / 2
  entry.count == stored.1 and stored.0 >= 1 and match entry.item {
    :symbol(symbol) =>
      stored.0 % 2 == 1 and id < @alphabet.symbols.size and identical(symbol, @alphabet.symbols[id])
    :phrase(phrase) => stored.0 % 2 == 0 and phrase.id == id and identical(phrase.summary, self)
  }
}

pub Entries<T> is Iterator {
  inline fn next(edit self) -> Entry<T>? {
    spec model = old @summary.layout()
    spec was = old @range
    spec stored = model.entry_at(was.phrase, was.at)

    claim identical(@summary, old @summary),
      @range.phrase == was.phrase,
      (result is none) == (was.at == was.end)

    // The entries expand to their phrase.
    claim if result is some(entry) {
      @summary.has_entry(entry, stored)
        and (old self).ids() == layout.copies(model.text_of(stored.0), entry.count) + @ids()
    }

    // A phrase has at least two.
    claim if result is not none
        and was.phrase != top
        and was.at == model.start_of_range(was.phrase) {
      @range.at < @range.end
    }

    // Each is in the pairs on either side of it.
    claim if result is not none {
      @range.at > was.at
        and (was.at == model.start_of_range(was.phrase) or model.pair_at(was.at).right == stored)
        and (@range.at == @range.end or model.pair_at(@range.at).left == stored)
    }

    proof if was.at != was.end {
      layout.describe_entry(model, was.phrase, was.at)
      layout.split_stretch(model, was.at, model.after_entry(was.phrase, was.at), was.end)
    }

    (code, count) = try @summary.grammar.next_entry(edit @range)
    Entry { item: @summary.item_of(code), count }
  }
}

inline fn Summary.item_of(self, code: Int) -> Item<T> {
  if is_phrase(code) {
    :phrase(Phrase { summary: self, id: id_of(code) })
  } else {
    :symbol(@alphabet.symbols[id_of(code)])
  }
}

// Gives a copy of each symbol of a phrase or of the whole input, in amortized constant time.
// Its memory depends only on how deeply the phrases nest.
pub type Expansion<T: Copy> { summary: read Summary<T>, cursor: Cursor }
  claim @cursor.fits(@summary.layout()), @summary.alphabet.has_ids(@cursor.rest(@summary.layout()))

// The symbols that are yet to be read.
pub spec fn Expansion.remaining(self) -> [T] {
  spelled(@summary.alphabet.symbols, @cursor.rest(@summary.layout()))
}

pub Expansion<T> is Iterator {
  fn next(edit self) -> T? {
    claim if result is some(symbol) {
      identical((old self).remaining(), [symbol] + @remaining())
    } else {
      (old self).remaining().is_empty() and @remaining().is_empty()
    }

    @summary.alphabet.symbols[try @summary.grammar.next_symbol(edit @cursor)]
  }
}

// Returns the next symbols. There are fewer than `limit` only at the end.
pub fn Expansion.next_piece(edit self, limit: Count) -> List<T> {
  spec whole = (old self).remaining()

  claim result.size == min(limit, whole.size)
  claim identical(result, whole[..result.size]), identical(@remaining(), whole[result.size..])

  size = min(limit, @symbols_left())
  if size < least_bulk_piece {
    var piece = List<T>()
    piece.reserve_exact(size)
    for at in 0..size {
      invariant piece.size == at,
        identical(piece, whole[..at]),
        identical(@remaining(), whole[at..])

      piece.push(@next() else panic("symbols are left"))
    }

    return piece
  }

  @summary.grammar.next_piece(edit @cursor, size, @summary.alphabet.symbols)
}

// Passes over that many symbols, or all that are left, without expanding them. It takes a step for
// each entry that it passes, whatever that entry's size and count.
pub fn Expansion.skip(edit self, count: Count) {
  spec whole = (old self).remaining()

  claim identical(@remaining(), whole[min(count, whole.size)..])

  @summary.grammar.skip(edit @cursor, min(count, @symbols_left()))
}

pub fn Expansion.symbols_left(self) -> Int {
  claim result == @remaining().size

  @cursor.symbols_left
}
