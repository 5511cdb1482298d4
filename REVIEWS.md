# Reviews

## 2027-01-07, of 308c455
**No bug was found.**

### What was tried
The callers were throwaway programs, in a project that added the package with `stet add`.
- The README's examples print what it says, and a program that imports the package passes `stet release`.
- 1.4 million generated logs of up to 4,000 runs, rich in near repeats, ties and growing runs. Mixing `push_run` with `extend`, splitting runs and copying the summary partway all gave the same grammar as pushes.
- Each of those logs, and a copy with counts up to billions, was checked by browsing: the expansion, the rules about uses, pairs and neighbors, and the order and occurrences in `phrases()`. Sampled searches, places, skips and covers agreed with the log.
- 10,000 generated logs of 100,000 runs each. The slowest took 0.34 s to feed.
- Ten shapes of stream at 1 and 4 million symbols, including a Fibonacci word, growing prefixes and suffixes, and 200,000 distinct symbols. Random batches mixed with runs gave the same grammar as pushes. The slowest took 0.9 s to push.
- 60,000 steady loops, each after some other input. None kept growing its grammar.
- Symbols that are Bools, optionals, texts, lists, records, empty arrays, NaN and another summary's phrases. Also a constant hash, an equality that isn't transitive, an empty summary, and positions of `Int.max_value()`.

### For the owner to decide
None of these breaks SPEC.md, README.md or NOTES.md, but each could hurt a user.
1. **Should a run always be one entry?** NOTES.md asks this too. Feed `x`, 5,000,000,000 `a`, `x` and 7,000,000,000 `a`. The grammar is `top = #1^2 a^2000000000` with `#1 = x a^5000000000`, and `covering` gives the last position a count of 2,000,000,000. No entry shows the 7,000,000,000, so a profiler that reports counts as the lengths of idle spells would be wrong.
2. **Should searching for a long run be quick?** Feed 100,000 runs of a billion `a`, each followed by a new symbol. A search for 1,000 `a` takes 0.5 s, for 10,000 it takes 5 s, and for 100,000 it takes 55 s. That's the README's "grammar times the pattern". A pattern can't have counts, so a run of billions can't be searched for as a whole.
3. **Should a reader be able to keep up with a live stream?** Push noise, and after every ten symbols call `expand()`, `skip` what has been read and read the rest. 100,000 symbols take 4 s and 200,000 take 18 s. The README warns that this is quadratic, but there's no quicker way, since a new locator takes a pass too.
4. **Is the memory for one run acceptable?** Ten million pushes of noise peak at 209 MB. One run of 2 copies after them raises that to 369 MB, and one of 5,000,000,000 to 805 MB. A run of NaN takes about 50 bytes a copy (970 MB for 20 million), so a log line with billions of them would use up the memory.
5. **Should `skip` take any Int?** `skip(Int.max_value())` panics, because its count is a Size, which stops at 2^56, and so is the limit of `next_piece`. NOTES.md says that skipping past the end isn't an error, and the calls that take a position do accept that number.
