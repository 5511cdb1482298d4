# sequitur
A Stet package that folds a stream of any symbols into nested, counted phrases, in linear time, and expands them back to exactly the input. It can uncover the loops in a call trace, or the motifs in a melody. It uses Sequitur, extended so that consecutive copies of a symbol or a phrase are one entry with a count.

Add it to your project with `stet add PATH/TO/THIS/FOLDER local/sequitur`.

```stet
import local/sequitur { Summary }

fn same(a: Char, b: Char) -> Bool { a == b }

fn hash(symbol: Char) -> u64 { u64(Int(symbol)) }

fn main() {
  var summary = Summary<Char>.new()
  for symbol in "abababcabababc".chars { summary.push(symbol, same, hash) }

  // top = #1^2
  // #1 = #2^3 c
  // #2 = a b
  Console.print(summary.describe(symbol => "{symbol}"))

  // 2 copies of a phrase of 7 symbols
  for entry in summary.entries() {
    match entry.item {
      :symbol(symbol) => Console.print("{entry.count} copies of {symbol}")
      :phrase(phrase) => Console.print("{entry.count} copies of a phrase of {phrase.size()} symbols")
    }
  }

  // ababa, then bcaba, then babc
  var expansion = summary.expand()
  while expansion.symbols_left() > 0 {
    Console.print(expansion.next_piece(5).map(symbol => "{symbol}").join(""))
  }
}
```

To find where things happen, search for a pattern, or ask what covers a position. Positions and copies count from 0. With the summary above:

```stet
// 4 times, and from position 3 on at [7, 9]
places = summary.search("aba".char_list(), same, hash)
Console.print("{places.count()} times, and from position 3 on at {places.positions(3).list()}")

// Make one locator after feeding, and ask it about any number of positions.
locator = summary.locator()

// copy 1 of 2 of abababc, from 7
// copy 2 of 3 of ab, from 11
// copy 0 of 1 of a, from 11
for cover in locator.covering(11) {
  symbols: Text = match cover.item {
    :symbol(symbol) => "{symbol}"
    :phrase(phrase) => phrase.expand().map(symbol => "{symbol}").join("")
  }

  Console.print("copy {cover.copy_number} of {cover.count} of {symbols}, from {cover.start}")
}

// abc
Console.print(locator.expand_from(11).map(symbol => "{symbol}").join(""))
```

If your stream arrives already counted, feed each run in one call:

```stet
var log = Summary<Char>.new()
for _ in 0..3 {
  log.push_run('a', 5_000_000_000, same, hash)
  log.push('b', same, hash)
}

// top = #1^3
// #1 = a^5000000000 b
Console.print(log.describe(symbol => "{symbol}"))
```

If your symbols are floats, use one of these two pairs:

```stet
// By value: -0.0 is the same as 0.0, and each NaN is a new symbol that no search finds.
fn same_value(a: F64, b: F64) -> Bool { a == b }

fn hash_value(x: F64) -> u64 {
  if x == 0.0 { 0 } else { x.bits() }
}

// Bit for bit: the two zeros differ, NaNs are folded and found, and floats come back exactly.
fn same_bits(a: F64, b: F64) -> Bool { a.bits() == b.bits() }

fn hash_bits(x: F64) -> u64 { x.bits() }
```

**Don't mix the pairs.** `hash_bits` tells the two zeros apart, so with `same_value` a search for 0.0 would silently miss each -0.0.

demo/main.stet summarises a call trace and a melody, and asks about them. Build it with `stet build demo/main.stet -o tmp/demo`, and run `tmp/demo`.

## Calls
| On a | Call | What it does |
|-|-|-|
| Summary | `push(symbol, equal, hash)`, `extend(symbols, equal, hash)` | Adds to the input. |
| | `push_run(symbol, count, equal, hash)` | Adds that many copies of a symbol at once, with the same result as pushing each. |
| | `phrases()` | Lists every phrase, outermost first, with the number of its occurrences. |
| | `describe(show)` | Writes out the grammar for people to read. |
| | `search(pattern, equal, hash)` | Returns the Places of every appearance of some symbols, however the grammar groups them, including those that overlap. |
| | `locator()` | Returns a Locator, which is an index of positions. |
| Summary or Phrase | `size()` | The number of symbols that it expands to. |
| | `entries()` | Goes through its entries. Each has a `count` and an `item`, which is a symbol or a Phrase. |
| | `expand()` | Returns an Expansion, which goes through its symbols. |
| Phrase | `uses()` | Adds up the counts of the entries that use it. |
| | `id()` | Tells it from the other phrases, until the next push. |
| | `places()` | Returns the Places of the copies that its occurrences count. To find its symbols anywhere, use `search`. |
| Places | `count()` | Says how many there are, without visiting them. |
| | `positions(start = 0)` | Goes through where they start, in rising order, from any position. |
| Locator | `covering(position)` | Lists the entries around a position, from the top level down to the symbol. Each has an `item`, a `count`, the `copy_number` that holds the position, and that copy's `start`. |
| | `expand_from(position)` | Returns an Expansion of the input from there on. |
| Expansion | `next()`, `next_piece(limit)`, `list()` | Reads one symbol, several, or all the rest. |
| | `skip(count)`, `symbols_left()` | Passes over symbols without expanding them, and says how many remain. |

- A symbol can be of any type that can be copied. Each distinct one is stored once.
- Pass the same `equal` and `hash` on every call, and give equal symbols equal hashes. The hash needn't look random, so an integer can be its own. If someone hostile chooses the input, use a hash with a secret key, such as siphash.
- A summary holds up to 2^56 symbols, which is 72,057,594,037,927,936. Feeding past that panics, by any call.
- A run's count may be 0, which changes nothing. A negative one panics. As with pushes, the first copies of a run can finish a phrase, which splits it for a while. A run of a symbol that isn't equal to itself is stored copy by copy.
- `skip` and `next_piece` take any Int from 0 up, and stop at the end. A position at or past the end gives nothing. An empty pattern appears nowhere, and nor does one with a symbol that was never fed or isn't equal to itself.
- Phrases, entries, expansions, places and locators borrow the summary, so the compiler won't let you use one after a push, and no answer is stale. To ask again, search again or make a new locator. To carry on reading later, call `expand()` again and `skip` what you've read. That takes a step for each entry that it passes, from the start. So if the input hardly repeats, doing it after every few pushes takes quadratic time.
- Phrases can nest thousands deep in a long stream. The package never recurses, and `phrases()` lets you visit them all without recursing.

## Steady loops
A loop that repeats exactly *settles*: the top level shows it as one counted phrase that's as long as a pass, and further passes add no entries. If each step is a call and then an inner loop of one symbol or several, whose length differs from step to step, that takes at most ten passes, and usually three to five. It leaves a few entries for each step, typically two or three. The phrase may start partway through a pass, and the first few passes may stand outside its count.

For that, an inner loop is kept in one piece. Its first copies may finish an earlier phrase, so `abxa` and then four `b` give `#1 x #1 b^3`. When a different symbol arrives, the loop is put back together, and a `y` makes that `a b x a b^4 y`.

Settling is only tested, and these kinds of loop can take longer:
- A short pass of a few pieces that are very alike, such as inner loops of only one to three copies, or pieces that earlier input has already grouped in other ways. Now and then it takes more than ten passes, or settles as a phrase of two or three passes.
- A pass whose calls and inner loops are made of the same few symbols, so that it's unclear where an inner loop starts. That too is rare.
- A pass whose inner loops are split deep inside long phrases. A loop is only put back together if that means writing out at most 32 entries.

## Time and memory
These times are from a 2.5 GHz Xeon. Each load is fed in, has its phrases listed and their entries read, and is expanded in pieces of 4,096. The memory is the whole benchmark's, including about 60 MB for the text itself.

| Load | Feeding | Reading | Peak memory |
|-|-|-|-|
| 50 million calls from nested loops, pushed one at a time | 2.4 s | 0.3 s | 37 MB |
| 10 million words, in batches of 1,000 | 1.5 s | 0.4 s | 235 MB |
| 100,000 melodies of 200 notes, with a summary each | 0.95 s | 0.4 s | 305 MB if all are kept |

- Input that hardly repeats needs about 20 bytes a symbol, and about 25 more for each distinct one, besides the symbol itself. The first figure doubles once a grammar has some 67 million entries or its input 2 billion symbols. The grammar is copied at that point, which briefly takes three times the memory. A loop that has settled needs no more memory as it runs, and even an empty summary takes about 2.5 KB.
- Noise made of only two or three symbols is the slowest to feed for its size, since short loops are split and put back together all the time.
- On long input that hardly repeats, `extend` is much faster than `push`, because it can fetch memory ahead. `next_piece` is likewise faster than `next`.

A run takes no time or memory for each copy. A log of 100,000 runs of ten billion takes from 0.05 to 0.4 s, depending on its shape, and test/runs.sh prints such times.
- `push_run` keeps an index, whose memory is in proportion to the grammar. A log that hardly repeats takes a few hundred bytes a run in all. A summary that's never fed a run has no index.
- Each run first indexes what has been pushed since the last, so one that follows ten million pushes of noise takes about 0.7 s.
- If the runs have only a few dozen copies or fewer, pushing them is quicker.

No question expands the input, and a summary keeps nothing for them.
- A search takes time in proportion to the grammar times the pattern at most, and never more than in proportion to the input plus the pattern. Each call of `places()` takes one pass over the grammar. Keep the Places to count them or to start from several positions, since that work isn't done again.
- A locator takes one pass too, and about 16 bytes for each entry. A question then takes a binary search for each level of nesting. Covering a million random positions in a million symbols of noise, and reading from each, takes about 3 s. test/asking.sh prints such times.

To measure your machine, run `stet build bench/timing/loads.stet -o tmp/loads`, and then `tmp/loads trace`, `words` or `melodies`. bench/timing/shapes.stet times eleven other shapes of input, and takes the number of symbols as its argument.

The grammar may be larger than the smallest possible. In `C D E C C D E C`, for example, the two middle notes become one entry. That is no longer the same as a single `C`, so only `D E` becomes a phrase.

## What's proved and what's tested
**Proved,** for any input and any hash, of the code that runs:
- Expanding gives exactly the input so far, however it was divided between `push`, `extend` and `push_run`. That holds for any mix of `next`, `next_piece` and `skip`, and for `size` and `symbols_left`. A symbol comes back as itself, or as one that `equal` says is the same.
- A run adds exactly its count of copies to what was there, and an empty one changes nothing at all. A summary's size is never above the limit.
- The entries of the top level expand to the input, and those of a phrase to what its `expand` gives.
- No adjacent pair of entries, counts included, occurs twice. Neighbors never have the same item, and a phrase has at least two entries.
- Every phrase is used at least twice, and `uses()` adds up the counts of its uses. That browsing shows each of those uses once is only tested.
- Equal symbols with the same hash are stored only once, if every call has the same `equal` and `hash`. That leaves out symbols that aren't equal to themselves.
- A search never invents a position. It gives each once and in rising order, from any start, and its count is how many it gives.
- A search misses nothing if your symbols are `Int`s, compared by `==` and with the same hash on every call. For other symbols, it misses nothing if each one in the pattern equals itself, and equals at most one stored symbol, which has the same hash. That feeding leaves them stored like that is only tested.
- A phrase's symbols are in the input at each of its places. The places rise, and their count is how many are given. That none is missing, and that they're just the copies which its occurrences count, is only tested.
- The covers of a position are an entry of the top level, then an entry of that one's phrase, and so on down to a symbol. Each names the copy that holds the position, and the input has its item at its `start`. There are none just when the position is at or past the end.
- `expand_from` gives exactly the input from that position on.
- A small grammar is stored in 16-bit or 32-bit numbers, and feeding never overflows them.
- On average, a pushed symbol folds at most one repeated pair, and looks for one in the table of pairs at most twice. So does each entry that's put back to rejoin a loop, and a push puts back at most 32. That leaves out the work of keeping the table, and of finding which loops to rejoin. The time that feeding takes is only tested.

Asking only reads the summary, so the compiler rules out its changing anything. test/stale.sh checks that the compiler also refuses places and locators after a push.

proved.stet states the round trip, runs, searching and the rules about pairs as a user would call them. core/layout.stet is the model behind the proofs.

**Where the proofs stop:**
- They're about calls that return. That no call panics or runs forever is only tested. Indexes and arithmetic that aren't proved safe are checked at run time, as are the narrow numbers that reading and the table of symbols use.
- A run adds most of its copies many at a time, in leaps. Each leap is checked at run time, and would panic if it added more copies than the run has left or the summary has room for.
- Rejoining a loop takes two entries off the end and puts others back. That the phrases which those use are still there is checked on every call.
- A search and `places()` need the phrases in order, innermost first. That order is checked on every call.
- They cover `Int` symbols with any `equal` and `hash` that edit nothing and use no ports. Other types run the same code, but the proofs only cover those that this project uses.
- The rules about pairs and neighbors are proved of the numbers that stand for symbols inside the grammar. That they hold of your own symbols is proved for `Int`, compared by `==` and with the same hash on every call, and is tested for others.

**Only tested:**
- `phrases()` lists each phrase once, outermost first, with the right number of occurrences, and `describe` writes them out.
- The grammar itself is the same however the input is divided, and is the one that two plain versions of the algorithm make. That includes feeding any of it as runs, which is compared with pushing each copy on generated logs.
- Steady loops settle. The tests feed drawn loops of uneven inner loops, and test/loops.sh feeds passes of up to 10,000 steps and five billion symbols.
- A run costs nothing for each copy. test/work.py limits the work of a call on nine shapes of log, with the same limit for runs of a hundred and of ten billion, and test/runs.sh feeds 100,000 runs of each shape.
- A summary can be filled right up to its limit, and still be asked about.
- Time is linear, and a skip takes a step for each entry. test/work.py counts the work of feeding and of each way of reading, on eleven shapes of input at three sizes up to 640,000 symbols, and limits it for each symbol. One shape is an attack on the table of pairs by someone who doesn't know the hash's key.
- Questions take the time that's given above. test/work.py limits the work of each on the same shapes, mostly for each entry of the grammar, and test/asking.sh asks about 20 million symbols and phrases 6,000 deep.
- Long streams work. The tests read grammars back on each side of the 16-bit limits, and test/widest.sh grows one to 64 bits. slow/billions.sh feeds in 4.4 billion symbols, and is run by hand. Both scripts also search, cover and read from a position.

The tests also check the grammar's rules on every string of up to 13 symbols from two letters and up to 8 from three, and on generated input. They compare searches with a plain scan, and places and covers with a full expansion.
