# Notes

## Open questions
- **What does "exactly the input" mean if the caller's equality is loose,** as when it ignores case? Equal symbols are taken to be the same symbol. The first one to arrive is kept, and stands for the later ones in every expansion.

## Rules that must always hold
1. I get back exactly what I fed in, at any point in the stream.
2. It makes no difference how I divide the input between calls.
3. Every phrase is used at least twice, where a counted repeat contributes its count.
4. No adjacent pair of entries, counts included, occurs twice in the grammar.
5. Consecutive copies of a symbol or a phrase are one entry with a count.
6. Twice the input takes about twice the time, if my hash is well behaved.
7. A poor hash only costs me time. It never makes two different symbols into one.
