# Notes

## Open questions
- **What does "exactly the input" mean if the caller's equality is loose,** as when it ignores case? Equal symbols are taken to be the same symbol. The first one to arrive is kept, and stands for the later ones in every expansion.
- **Should reading between pushes be linear too?** A reader has to start again after a push, and skip what it has read. Doing that every 100 symbols of noise takes 0.5 s for 100,000 symbols, and about a minute for 800,000. The alternative is to keep an index of positions, which costs every user some memory and some time on each push.
- **Does a "well-behaved hash" have to be keyed, if someone hostile chooses the input?** It's taken to. An attacker who knows the hash can make pairs collide, even if no two symbols do. The alternative is a random seed, which needs the Random port or another argument to `new`.

## Rules that must always hold
1. I get back exactly what I fed in, at any point in the stream.
2. It makes no difference how I divide the input between calls.
3. Every phrase is used at least twice, where a counted repeat contributes its count.
4. No adjacent pair of entries, counts included, occurs twice in the grammar.
5. Consecutive copies of a symbol or a phrase are one entry with a count.
6. Twice the input takes about twice the time, if my hash is well behaved.
7. A poor hash only costs me time. It never makes two different symbols into one.

## Other rules
- A pair only repeats if its counts do too, so `a^2 b` and `a b` don't share a phrase.
- A phrase has at least two entries. A run of one symbol is just an entry with a count.
- A hash that gives equal symbols different values may miss repeats, but the expansion is still exact.
- A symbol that isn't equal to itself, such as NaN, is taken to equal nothing. Each copy is stored and comes back, in linear time, but is never part of a run or a phrase. To tell, each new symbol is compared with itself once.
- Reading or skipping past the end of an expansion stops at the end, and isn't an error.
- A phrase's occurrences count only the places where the grammar uses it, and not every place where its symbols appear.
- The numbers in `describe` are positions in `phrases()`, counted from 1, and aren't ids.
- `extend` may hash up to 1,024 symbols before it compares or adds any of them. Each is still hashed once.
