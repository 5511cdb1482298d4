# sequitur
A Stet package that folds a stream of any symbols into nested, counted phrases, in linear time, and expands them back to exactly the input. It can uncover the loops in a call trace, or the motifs in a melody. It uses Sequitur, extended so that consecutive copies of a symbol or a phrase are one entry with a count.

Add it to your project with `stet add PATH/TO/THIS/FOLDER local/sequitur`.

```stet
import local/sequitur { Summary }

fn same(a: Char, b: Char) -> Bool { a == b }

fn hash(symbol: Char) -> u64 { u64(Int(symbol)) }

fn main() {
  var summary = Summary<Char>.new()
  for symbol in "abababcabababc".chars { summary.push(symbol, same, hash) }

  // top = #1^2
  // #1 = #2^3 c
  // #2 = a b
  Console.print(summary.describe(symbol => "{symbol}"))

  // 2 copies of a phrase of 7 symbols
  for entry in summary.entries() {
    match entry.item {
      :symbol(symbol) => Console.print("{entry.count} copies of {symbol}")
      :phrase(phrase) => Console.print("{entry.count} copies of a phrase of {phrase.size()} symbols")
    }
  }

  // ababa, then bcaba, then babc
  var expansion = summary.expand()
  while expansion.symbols_left() > 0 {
    Console.print(expansion.next_piece(5).map(symbol => "{symbol}").join(""))
  }
}
```

demo/main.stet summarises a call trace and a melody. Build it with `stet build demo/main.stet -o tmp/demo`, and run `tmp/demo`.

## Calls
| On a | Call | What it does |
|-|-|-|
| Summary | `push(symbol, equal, hash)`, `extend(symbols, equal, hash)` | Adds to the input. |
| | `phrases()` | Lists every phrase, outermost first, with the number of its occurrences. |
| | `describe(show)` | Writes out the grammar for people to read. |
| Summary or Phrase | `size()` | The number of symbols that it expands to. |
| | `entries()` | Goes through its entries. Each has a `count` and an `item`, which is a symbol or a Phrase. |
| | `expand()` | Returns an Expansion, which goes through its symbols. |
| Phrase | `uses()` | Adds up the counts of the entries that use it. |
| | `id()` | Tells it from the other phrases, until the next push. |
| Expansion | `next()`, `next_piece(limit)`, `list()` | Reads one symbol, several, or all the rest. |
| | `skip(count)`, `symbols_left()` | Passes over symbols without expanding them, and says how many remain. |

- A symbol can be of any type that can be copied. Each distinct one is stored once.
- Pass the same `equal` and `hash` on every call, and give equal symbols equal hashes. The hash needn't look random, so an integer can be its own. If someone hostile chooses the input, use a hash with a secret key, such as siphash.
- Phrases, entries and expansions borrow the summary, so the compiler won't let you use one after a push. To carry on reading later, call `expand()` again and `skip` what you've read. That takes a step for each entry that it passes.
- Phrases can nest thousands deep in a long stream. The package never recurses, and `phrases()` lets you visit them all without recursing.

## Time and memory
A push takes about 100 ns on repetitive input, and up to about 600 ns on ten million symbols that hardly repeat, where the tables outgrow the cache. Such input needs about 100 bytes a symbol, while a steady loop needs no more memory as it runs. To measure your machine, build the benchmark with `stet build bench/main.stet -o tmp/bench`, and run `tmp/bench 10000000`.

The grammar may be larger than the smallest possible. In `C D E C C D E C`, for example, the two middle notes become one entry. That is no longer the same as a single `C`, so only `D E` becomes a phrase.

## What's proved and what's tested
**Proved:** whatever the hash is, a symbol is only taken for an earlier one if `equal` says that they're the same. Otherwise it's stored as it is, and the symbols that were already stored don't change. The proof is checked for the symbol types and functions that this project uses.

**Only tested:** everything about the grammar.
- Expanding gives exactly the input, however it was divided between calls.
- Every phrase is used at least twice, no adjacent pair of entries occurs twice, and neighbors never have the same item.
- Browsing, counting occurrences, reading in pieces and skipping agree with the input.
- Time is linear. The tests count the work for each symbol, and run two million symbols of each of eight shapes.

The tests check the grammar's rules on every string of up to 13 symbols from two letters and up to 8 from three, and on generated input. They also compare it with a plain version of the algorithm. Indexes and arithmetic that aren't proved safe are checked at run time.
