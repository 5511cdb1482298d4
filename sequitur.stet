// Folds a stream of symbols into nested, counted phrases, and expands them back to the input.

pub module

import ./core/alphabet { Alphabet }
import ./core/grammar { Grammar, NodeId }

// A grammar of the phrases that repeat among the symbols that have been pushed so far.
pub type Summary<T: Copy> { alphabet: Alphabet<T>, grammar: Grammar }

pub fn Summary.new() -> Summary<T> { Summary { alphabet: Alphabet.new(), grammar: Grammar.new() } }

// Adds a symbol to the end of the input, in amortized constant time.
//
// Pass the same `equal` and `hash` on every call, and give equal symbols equal hashes. Of the
// symbols that are equal, only the first is kept, and it stands for all of them.
pub fn Summary.push(edit self, symbol: T, equal: fn(T, T) -> Bool, hash: fn(T) -> u64) {
  from symbol

  @grammar.append(@alphabet.intern(symbol, hash(symbol), equal))
}

// Pushes each of the symbols in turn.
pub fn Summary.extend(edit self, symbols: [T], equal: fn(T, T) -> Bool, hash: fn(T) -> u64) {
  from symbols

  for symbol in symbols { @push(symbol, equal, hash) }
}

// The number of symbols that have been pushed.
pub fn Summary.size(self) -> Size { @grammar.size }

// The entries at the top level, which together stand for the whole input.
pub fn Summary.entries(self) -> Entries<T> {
  Entries { summary: self, upcoming: @grammar.first_entry() }
}

// One or more consecutive copies of a symbol.
pub data Entry<T: Copy> { symbol: read T, count: Int }

pub type Entries<T: Copy> { summary: read Summary<T>, upcoming: NodeId? }

pub Entries<T> is Iterator {
  fn next(edit self) -> Entry<T>? {
    node = try @upcoming
    @upcoming = @summary.grammar.entry_after(node)
    Entry {
      symbol: @summary.alphabet.symbols[@summary.grammar.symbol_at(node)],
      count: @summary.grammar.count_at(node),
    }
  }
}
