# sequitur
This Stet package finds the phrases that repeat in a stream, such as the loops in a call trace or the motifs in a melody. You feed it symbols of any type, and it keeps a summary that expands back to exactly what you fed. Feeding takes time in proportion to the stream.

The summary is a grammar, made by the Sequitur algorithm. Its top level is a list of *entries*. Each entry is a symbol or a *phrase*, with a count of how many times it comes in a row. A phrase is another list of entries, which is used at least twice.

## Feed a stream and read its phrases
Add the package to your project with `stet add PATH/TO/THIS/FOLDER local/sequitur`, and run this program:

```stet
import local/sequitur { Summary }

fn same(a: Char, b: Char) -> Bool { a == b }

fn hash(symbol: Char) -> u64 { u64(Int(symbol)) }

fn text_of(symbols: [Char]) -> Text { symbols.map(symbol => "{symbol}").join("") }

fn main() {
  var summary = Summary<Char>.new()
  for symbol in "abababcabababc".chars { summary.push(symbol, same, hash) }
  Console.print(summary.describe(symbol => "{symbol}"))

  for found in summary.phrases() {
    Console.print("{text_of(found.phrase.expand().list())} occurs {found.occurrences} times")
  }

  places = summary.search("aba".char_list(), same, hash)
  Console.print("aba starts at {places.positions().list()}")
  Console.print("The input was {text_of(summary.expand().list())}")
}
```

It prints the following. In the first three lines, `#2` is a phrase, and `#2^3` means three copies of it.

```text
top = #1^2
#1 = #2^3 c
#2 = a b
abababc occurs 2 times
ab occurs 6 times
aba starts at [0, 2, 7, 9]
The input was abababcabababc
```

There are three things to know before you feed your own symbols:
- Pass the same equality and hash on every call, and give equal symbols equal hashes. An integer can be its own hash. If someone hostile chooses the input, use a hash with a secret key, such as siphash.
- Phrases and other answers borrow the summary, so the compiler won't let you use them after a push. Ask again instead.
- Phrases can nest thousands deep. The package never recurses, and `phrases()` lets you visit them all without recursing.

## What else you can do
Positions count from 0. In your project, `stet doc local/sequitur` describes every call, and NOTES.md has the finer rules.

| To do this | Call this |
|-|-|
| Feed a batch of symbols. | `summary.extend(symbols, equal, hash)` |
| Feed a run of one symbol, with no cost for each copy. | `summary.push_run(symbol, count, equal, hash)` |
| Go through the entries, each of which has an `item` and a `count`. | `entries()` on a summary or a phrase |
| Count the symbols that it expands to. | `size()` on a summary or a phrase |
| Read an expansion a little at a time, or pass over some of it. | `next()`, `next_piece(limit)` and `skip(count)` |
| Find where the grammar uses a phrase. | `phrase.places()` |
| Count some places, or list them from a position on. | `places.count()` and `places.positions(start)` |
| List the entries around a position, from the top level down. | `covering(position)` on `summary.locator()` |
| Read the input from a position on. | `expand_from(position)` on `summary.locator()` |

## Floats
If your symbols are floats, use one of these two pairs:

```stet
// By value: -0.0 is the same as 0.0, and each NaN is a new symbol that no search finds.
fn same_value(a: F64, b: F64) -> Bool { a == b }

fn hash_value(x: F64) -> u64 {
  if x == 0.0 { 0 } else { x.bits() }
}

// Bit for bit: the two zeros differ, NaNs are folded and found, and floats come back exactly.
fn same_bits(a: F64, b: F64) -> Bool { a.bits() == b.bits() }

fn hash_bits(x: F64) -> u64 { x.bits() }
```

**Don't mix the pairs.** `hash_bits` tells the two zeros apart, so with `same_value` a search for 0.0 would silently miss each -0.0.

## Loops that settle slowly
A loop that repeats exactly *settles*: the top level shows it as one counted phrase that's as long as a pass, and further passes take no more memory. That usually takes three to five passes, and at most ten, even if its inner loops are of uneven length. The phrase may start partway through a pass, and the first few passes may stand outside its count.

Three kinds of loop can take longer:
- A short pass may be made of a few pieces that are very alike, such as inner loops of only one to three copies, or pieces that earlier input has grouped in other ways. Now and then it takes more than ten passes, or settles as a phrase of two or three passes.
- The calls and the inner loops may be made of the same few symbols, so that it's unclear where an inner loop starts. That too is rare.
- An inner loop may be split deep inside a long phrase. The package puts a split loop back together, but only if that means writing out at most 32 entries.

## Time and memory
Each time is the median of 15 runs on a shared AMD EPYC machine. Reading means listing the phrases, going through their entries and expanding the input. The memory is the whole benchmark's, which includes about 60 MB of text for the words.

| Load | Feeding | Reading | Peak memory |
|-|-|-|-|
| 50 million calls from nested loops, pushed one at a time | 2.2 s | 0.2 s | 39 MB |
| 10 million words, in batches of 1,000 | 1.4 s | 0.3 s | 240 MB |
| 100,000 melodies of 200 notes, with a summary each | 0.6 s | 0.3 s | 315 MB if all are kept |

The slowest input to feed is one in which every symbol differs. In a stream of a million symbols, a push takes about 160 ns for that, 60 ns for noise made of two symbols, and 25 ns for nested loops. Input that hardly repeats needs about 20 bytes a symbol, and about 25 more for each distinct one, besides the symbol itself. `extend` is quicker than `push` on it, and `next_piece` is quicker than `next`.

No question expands the input. A search takes time in proportion to the grammar times the pattern at most. Each call of `places()` or `locator()` takes a pass over the grammar, so keep what it returns.

## What's proved and what's tested
These are **proved** of the code that runs, for any input and any hash:
- Expanding gives exactly the input so far, however you divide it between `push`, `extend` and `push_run`, and however you read it or skip through it. A symbol comes back as itself, or as one that your equality says is the same.
- The entries of the top level expand to the input, and those of a phrase expand to that phrase.
- No pair of neighboring entries, counts included, occurs twice, and neighbors never have the same item. Every phrase has at least two entries, and is used at least twice.
- Every position that you're given is true. A search gives each one once and in order, and its count is how many it gives. The same goes for a phrase's places.
- A search misses nothing, if your symbols are `Int`s that you compare by `==` and always hash alike.
- `covering` gives the entries that hold a position, and `expand_from` gives exactly the input from there on.

The proofs stop here:
- They're about calls that return. That no call panics or runs forever is only tested.
- They cover `Int` symbols and the other types that this project uses, with an equality and a hash that have no side effects. The rules about pairs and neighbors need the same `Int` symbols as the rule that a search misses nothing. For other symbols, those rules are only tested.
- Three facts that they need are checked on every call: that a run stays within its count and the summary's room, that the phrases in a rejoined loop still exist, and that a question visits inner phrases first.

These are **only tested**:
- `phrases()` lists each phrase once, outermost first, with the right number of occurrences. `describe` writes them out. The entries show each use of a phrase once, and none of its places is missing.
- The grammar is the same however the input is divided, and it's the one that two plain versions of the algorithm make.
- Steady loops settle.
- Feeding and reading take linear time, a run costs nothing for each copy, and questions take the time that's given above.
- Large inputs work. The tests go up to 70 million symbols of noise, phrases that nest about 3,000 deep, and runs that fill a summary to its limit of 2^56 symbols.

## Where things are
- sequitur.stet and sequitur/ have the calls, and demo/main.stet uses them on a call trace and a melody.
- core/ has the algorithm. Start with core/grammar.stet, which follows one push.
- proved.stet states the main promises as claims, and core/layout.stet is the model behind the proofs. `stet prove` checks them.
- tests/ has the tests, and test/ has scripts that try the built package. `stet test --scripts` runs both. slow/billions.sh feeds 4.4 billion symbols, and is run by hand.
- bench/timing/ has the benchmarks. To measure the loads above, run `stet build bench/timing/loads.stet -o tmp/loads`, and then `tmp/loads trace`, `words` or `melodies`.
- bench/checks/ has the programs that the scripts run, bench/work/ has the jobs whose work test/work.py limits, and bench/common/ has their inputs.
