# Reviews

## 2027-01-07, of 308c455
**No bug was found.**

### What was tried
The callers were throwaway programs, in a project that added the package with `stet add`.
- The README's examples print what it says, and a program that imports the package passes `stet release`.
- 1.4 million generated logs of up to 4,000 runs, rich in near repeats, ties and growing runs. Mixing `push_run` with `extend`, splitting runs and copying the summary partway all gave the same grammar as pushes.
- Each of those logs, and a copy with counts up to billions, was checked by browsing: the expansion, the rules about uses, pairs and neighbors, and the order and occurrences in `phrases()`. Sampled searches, places, skips and covers agreed with the log.
- 10,000 generated logs of 100,000 runs each. The slowest took 0.34 s to feed.
- Ten shapes of stream at 1 and 4 million symbols, including a Fibonacci word, growing prefixes and suffixes, and 200,000 distinct symbols. Random batches mixed with runs gave the same grammar as pushes. The slowest took 0.9 s to push.
- 60,000 steady loops, each after some other input. None kept growing its grammar.
- Symbols that are Bools, optionals, texts, lists, records, empty arrays, NaN and another summary's phrases. Also a constant hash, an equality that isn't transitive, an empty summary, and positions of `Int.max_value()`.

### For the owner to decide
None of these breaks SPEC.md, README.md or NOTES.md, but each could hurt a user.
1. **Should a run always be one entry?** NOTES.md asks this too. Feed `x`, 5,000,000,000 `a`, `x` and 7,000,000,000 `a`. The grammar is `top = #1^2 a^2000000000` with `#1 = x a^5000000000`, and `covering` gives the last position a count of 2,000,000,000. No entry shows the 7,000,000,000, so a profiler that reports counts as the lengths of idle spells would be wrong.
2. **Should searching for a long run be quick?** Feed 100,000 runs of a billion `a`, each followed by a new symbol. A search for 1,000 `a` takes 0.5 s, for 10,000 it takes 5 s, and for 100,000 it takes 55 s. That's the README's "grammar times the pattern". A pattern can't have counts, so a run of billions can't be searched for as a whole.
3. **Should a reader be able to keep up with a live stream?** Push noise, and after every ten symbols call `expand()`, `skip` what has been read and read the rest. 100,000 symbols take 4 s and 200,000 take 18 s. The README warns that this is quadratic, but there's no quicker way, since a new locator takes a pass too.
4. **Is the memory for one run acceptable?** Ten million pushes of noise peak at 209 MB. One run of 2 copies after them raises that to 369 MB, and one of 5,000,000,000 to 805 MB. A run of NaN takes about 50 bytes a copy (970 MB for 20 million), so a log line with billions of them would use up the memory.
5. **Should `skip` take any Int?** `skip(Int.max_value())` panics, because its count is a Size, which stops at 2^56, and so is the limit of `next_piece`. NOTES.md says that skipping past the end isn't an error, and the calls that take a position do accept that number.

## 2027-01-07, second review, of 2c26174
**One bug was found.**

### Bug: a steady loop can go on taking memory for thousands of passes, and doesn't show as a loop
**Input.** The same pass, over and over. A pass is `n` waits of uneven length, each after an `x`, as in a profiler's log. `same` and `hash` are the README's.

```stet
var summary = Summary<Char>.new()
for _ in 0..passes {
  var r = 1  // Every pass is the same.
  for _ in 0..n {
    r = r * 48271 % 2147483647
    summary.push('x', same, hash)
    summary.push_run('a', 1 + r % longest, same, hash)
  }
}
```

**The right answer.** README.md says "A steady loop needs no more memory as it runs", and SPEC.md's first use is to uncover the loops in a call trace. So after the first few passes, the grammar should stay near the size of one pass, about `2 * n` entries, with the pass as a phrase that has a count. The rules allow such a grammar, and a similar loop gets one: feed the `x` as a run of `1 + r / 7 % longest`, and the last row below is 20,064 entries, in 13 MB and 4 s.

**What it did.** Each pass adds up to as many entries as the first, as if the input were noise. Entries are counted over the top level and all phrases.

| `n` | `longest` | `passes` | Entries after one pass | Entries at the end | Peak memory | Passes in the largest counted phrase at the top |
|-|-|-|-|-|-|-|
| 100 | 100 | 30 | 199 | 3,626 | | none |
| 1,000 | 1,000 | 1,000 | 1,997 | 1,054,746 | 148 MB | none |
| 1,000 | 1,000 | 5,000 | 1,997 | 3,749,871 | 700 MB | 1,307 |
| 100,000 | 1,000,000 | 50 | 200,000 | 9,983,084 | 1.8 GB | none |
| 10,000 | 1,000,000 | 1,000 | 20,000 | 16,497,103 | 3.0 GB, after 65 s | none |

- It isn't only `push_run`. Pushing each `a` gives the same 1,054,746 entries for the second row, in 35 MB.
- The loops of up to 1,000 waits did stop growing in the end, the third row's after about 3,700 passes. The last row's had passed 4 GB when it was stopped at two minutes.
- It also happens with a `y` after each wait, or with ten different symbols in place of `x`. Loops whose waits only rise or only fall settled within four passes.

### What else was tried
The callers were throwaway programs, in a project that added the package with `stet add`.
- 300,000 generated logs, with every count multiplied by up to 2^56 over the log's size, or placed after a run so that they cross 2^15, 2^16, 2^31, 2^32 or 2^53, or end at the limit. Each gave exactly the grammar and the places of the small log, scaled. Sampled reads, skips and searches agreed.
- A thousand of those, built as JavaScript and as Wasm, gave the same answers as the native build.
- Ten shapes of log at up to 4 million runs, and noise at up to 30 million symbols. Time was near linear, and noise took the memory that README.md gives.
- Hashes that are shifted, strided or a float's bits, and counts that are multiples of a timer's unit or of about 2^32. None was slow.
- An equality and a hash that answer at random. The expansion stayed exact, and no search invented a position.
- A released program with siphash, a hash that uses a port, symbols of 4 KB, summaries in a Map and in a Frozen, and tasks that share a locator. Also a summary fed its own expansion.
- The compiler refused phrases, entries, covers and expansions that were kept across a `push_run`, and symbols that borrow a text which is then dropped.

### For the owner to decide
Neither of these breaks SPEC.md, README.md or NOTES.md, but each could hurt a user.
1. **Should listing the places of every phrase be quick?** The demo does that for its melody, so callers will copy it. Each `places()` is a pass over the grammar, as README.md says. For 200,000 random notes out of 88, counting the 94,399 places of the 8,850 phrases takes 22 s.
2. **Should README.md say how to hash floats under `==`?** It says that -0.0 is then the same as 0.0, but the only hash that it names is `bits()`, which tells them apart. With those two, feed 0.0, -0.0, NaN, 0.0, -0.0, NaN. A search for 0.0 gives 0 and 3, and silently misses 1 and 4. NOTES.md allows that of a hash that gives equal symbols different values.
