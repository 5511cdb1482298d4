// Folds a stream of symbols into nested, counted phrases, and expands them back to the input.

pub module

import ./core/alphabet { Alphabet }
import ./core/cursor { Cursor }
import ./core/grammar { PhraseId, Range, id_of, is_phrase, phrase_item, top }
import ./core/store { Store }

const block_size = 1024

// A grammar of the phrases that repeat among the symbols that have been pushed so far.
pub type Summary<T: Copy> { alphabet: Alphabet<T>, grammar: Store }

pub fn Summary.new() -> Summary<T> { Summary { alphabet: Alphabet.new(), grammar: Store.new() } }

// Adds a symbol to the end of the input, in amortized constant time.
//
// Pass the same `equal` and `hash` on every call, and give equal symbols equal hashes. Of the
// symbols that are equal, only the first is kept, and it stands for all of them.
pub fn Summary.push(edit self, symbol: T, equal: fn(T, T) -> Bool, hash: fn(T) -> u64) {
  from symbol

  symbol_hash = hash(symbol)

  // Pairs are hashed by their ids, which anyone can predict. With this seed, a caller's keyed hash
  // also keeps hostile input from making pairs collide.
  if @alphabet.symbols.is_empty() { @grammar.set_seed(symbol_hash) }
  @grammar.append(@alphabet.intern(symbol, symbol_hash, equal))
}

// Pushes each of the symbols in turn.
pub fn Summary.extend(edit self, symbols: [T], equal: fn(T, T) -> Bool, hash: fn(T) -> u64) {
  from symbols

  // Working in blocks only pays once the summary may have outgrown the cache.
  if symbols.size < 32 or @size() + symbols.size < 20_000 {
    for symbol in symbols { @push(symbol, equal, hash) }
    return
  }

  // Each stage handles a whole block, so that it can wait for several cache misses at once.
  var hashes = [u64(0); block_size], ids = [Size(0); block_size]
  for block in symbols.chunks(block_size) {
    for at, symbol in block { hashes[at] = hash(symbol) }
    if @alphabet.symbols.is_empty() { @grammar.set_seed(hashes[0]) }
    @alphabet.prefetch(hashes[..block.size])
    for at, symbol in block { ids[at] = @alphabet.intern(symbol, hashes[at], equal) }
    @grammar.append_all(ids[..block.size])
  }
}

// The number of symbols that have been pushed.
pub fn Summary.size(self) -> Int { @grammar.size() }

// The entries at the top level, which together stand for the whole input.
pub fn Summary.entries(self) -> Entries<T> {
  Entries { summary: self, range: @grammar.range_of(top) }
}

// The input so far, a symbol or a piece at a time.
pub fn Summary.expand(self) -> Expansion<T> {
  Expansion { summary: self, cursor: @grammar.cursor_for(top) }
}

// Every phrase, each before all those that it uses. It takes time in proportion to the grammar.
pub fn Summary.phrases(self) -> List<CountedPhrase<T>> {
  @grammar.list_phrases((id, occurrences) => {
    CountedPhrase { phrase: Phrase { summary: self, id }, occurrences }
  })
}

// Writes out the grammar, with a line for the top level and one for each phrase, in the order of
// `phrases`. A line such as "#1 = #2^3 c" says that phrase 1 is three copies of phrase 2 and then a
// c. `show` writes a symbol. This is for people to read, so nothing is escaped.
pub fn Summary.describe(self, show: fn(T) -> Text) -> Text {
  phrases = @phrases().map(counted => counted.phrase)
  var numbers = Map<Int, Int>()
  for at, phrase in phrases { numbers[phrase.id] = at + 1 }

  var lines = "top ={describe_entries(@entries(), numbers, show)}"
  for phrase in phrases {
    lines.add("\n#{numbers[phrase.id]} ={describe_entries(phrase.entries(), numbers, show)}")
  }

  lines
}

fn describe_entries<T: Copy>(
  entries: Entries<T>,
  numbers: Map<Int, Int>,
  show: fn(T) -> Text,
) -> Text {
  var line = ""
  for entry in copy entries {
    match entry.item {
      :symbol(symbol) => line.add(" {show(symbol)}")
      :phrase(phrase) => line.add(" #{numbers[phrase.id]}")
    }

    if entry.count > 1 { line.add("^{entry.count}") }
  }

  line
}

// `occurrences` is the number of copies of the phrase that an expansion of the input goes through.
// The same symbols may also occur in places where the grammar groups them differently.
pub data CountedPhrase<T: Copy> { phrase: Phrase<T>, occurrences: Int }

// One or more consecutive copies of an item. Its neighbors have other items.
pub data Entry<T: Copy> { item: Item<T>, count: Int }

pub type Item<T: Copy> = symbol(read T) | phrase(Phrase<T>)

// A sequence of entries that's used at least twice. It borrows its summary, because the next symbol
// may change or remove any phrase.
pub type Phrase<T: Copy> { summary: read Summary<T>, id: PhraseId }

// Tells this phrase from the summary's others, as a key in a Map. It only holds until the next
// push.
pub fn Phrase.id(self) -> Int { @id }

pub fn Phrase.entries(self) -> Entries<T> {
  Entries { summary: @summary, range: @summary.grammar.range_of(@id) }
}

// The symbols that one copy of the phrase stands for.
pub fn Phrase.expand(self) -> Expansion<T> {
  Expansion { summary: @summary, cursor: @summary.grammar.cursor_for(@id) }
}

// The number of symbols that it expands to.
pub fn Phrase.size(self) -> Int { @summary.grammar.size_of(phrase_item(@id)) }

// The sum of the counts of the entries that have this phrase as their item.
pub fn Phrase.uses(self) -> Int { @summary.grammar.uses_of(@id) }

// Goes through the entries of a phrase or of the top level, in order.
pub type Entries<T: Copy> { summary: read Summary<T>, range: Range }

pub Entries<T> is Iterator {
  fn next(edit self) -> Entry<T>? {
    (code, count) = try @summary.grammar.next_entry(edit @range)
    item: Item<T> = if is_phrase(code) {
      :phrase(Phrase { summary: @summary, id: id_of(code) })
    } else {
      :symbol(@summary.alphabet.symbols[id_of(code)])
    }

    Entry { item, count }
  }
}

// Gives a copy of each symbol of a phrase or of the whole input, in amortized constant time.
// Its memory depends only on how deeply the phrases nest.
pub type Expansion<T: Copy> { summary: read Summary<T>, cursor: Cursor }

pub Expansion<T> is Iterator {
  fn next(edit self) -> T? {
    @summary.alphabet.symbols[try @summary.grammar.next_symbol(edit @cursor)]
  }
}

// Returns the next symbols. There are fewer than `limit` only at the end.
pub fn Expansion.next_piece(edit self, limit: Size) -> List<T> {
  size = min(limit, @symbols_left())
  if size < 16 {
    return List.filled_by(size, _ => @next() else panic("symbols are left"))
  }

  @summary.grammar.next_piece(edit @cursor, size, @summary.alphabet.symbols)
}

// Passes over that many symbols, or all that are left, without expanding them. It takes a step for
// each entry that it passes, whatever that entry's size and count.
pub fn Expansion.skip(edit self, count: Size) { @summary.grammar.skip(edit @cursor, count) }

pub fn Expansion.symbols_left(self) -> Int { @cursor.symbols_left }
