# Notes

## Rules that must always hold
1. I get back exactly what I fed in, at any point in the stream. A run comes back as exactly that many copies.
2. It makes no difference how I divide the input between calls, or whether I feed a run at once or push each copy.
3. Every phrase is used at least twice, where a counted repeat contributes its count.
4. No adjacent pair of entries, counts included, occurs twice in the grammar.
5. Consecutive copies of a symbol or a phrase are one entry with a count.
6. Twice the input takes about twice the time to feed and to read once, if my hash is well behaved. Against hostile input, that means a keyed one.
7. A long run of a symbol that's equal to itself doesn't cost me time or memory for each copy.
8. A poor hash only costs me time. It never makes two different symbols into one.
9. Every position that I'm told is true: reading from it gives that pattern, phrase or symbol. A search gives exactly the positions that I'd find by scanning the expanded input, each once, and its count is how many there are.
10. Asking never changes the summary, or what later feeding makes of it.
11. Reading or skipping past the end stops at the end, however far past I ask for.
12. A loop that repeats exactly, with inner loops of uneven length, shows as one counted phrase and stops taking memory within ten passes. Three kinds of loop are exceptions, and needn't settle that soon:
    - A short pass of a few pieces that are very alike. It may also settle as a phrase of two or three passes.
    - A pass whose calls and inner loops are made of the same few symbols.
    - A pass whose inner loops are split so deep inside long phrases that rejoining one would write out more than 32 entries.

## Other rules
- A symbol can be of any type that can be copied, and each distinct one is stored once. With a loose equality, the first symbol to arrive stands for later equal ones.
- A hash that gives equal symbols different values may miss repeats, but the expansion is still exact.
- A search takes the equality to be symmetric and transitive, as feeding does. If it isn't, or the hash gives equal symbols different values, a search may miss appearances, but never invents one.
- A symbol that isn't equal to itself, such as NaN, is taken to equal nothing. Each copy is stored and comes back, in linear time, but is never part of a run or a phrase. To tell, each new symbol is compared with itself once, and so is the symbol of each run.
- `extend` may hash up to 1,024 symbols before it compares or adds any of them. Each is still hashed once.
- A run of 0 copies changes nothing. A negative count, position or distance is the caller's mistake, and panics.
- Feeding past the limit on a summary's size panics. A run does so before any of its copies is added.
- The first copies of a loop or a run may finish an earlier phrase, which splits it. It's only put back together when a symbol arrives that differs from the last. So the end of the input may show it split, and a push may remove a phrase that the loop had made.
- A phrase's occurrences and places are only the copies that the grammar uses, and not everywhere that its symbols appear. A search finds them all, including those that overlap.
- A phrase's id only holds until the next push. The numbers in `describe` are positions in `phrases()`, counted from 1, and aren't ids.
- A position at or past the end gives nothing, and isn't an error. An empty pattern appears nowhere, and nor does one with a symbol that was never fed.
- A search never takes more time than in proportion to the input plus the pattern. Counting doesn't visit each appearance, and taking the first few positions doesn't pay for the rest.
- A locator takes about 16 bytes for each entry, and then a binary search for each level of nesting in a question. The summary itself keeps nothing for questions.
- A skip takes a step for each entry that it passes. So starting to read again after each push may cost time in proportion to the grammar.
- Runs need an index, whose memory is in proportion to the grammar. Each run first indexes what has been pushed since the last, and a summary that's never fed a run has no index.
- A grammar's memory doubles once it has some 67 million entries or its input 2 billion symbols. It's copied at that point, which briefly takes three times the memory.
