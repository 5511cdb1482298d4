// The hints that tell rejoining.stet where a loop may be split, so that most pushes needn't look.
//
// The last two cells can split a loop in two ways, and in both the first of them is a phrase:
// - The phrase ends with copies of the last cell's item, as `x a^2` does before `a^3`.
// - The last cell finishes a copy that the phrase has started, as `bc` does after `(abc)^2 a`.
//
// The `update_hints` functions are all that change the hints. No proof relies on one, so a
// wrong hint could change which loops are rejoined, but never the input or the grammar's rules.

part of grammar

// The hints about the end of the input.
type EndHints<W: Word> {
  // The item of the last symbol.
  ending: W,
  // This is false if the last two cells are sure not to split a loop.
  may_be_split: Bool = false,
}

// The hints about a phrase.
type PhraseHints<W: Word = Int> {
  // The item of its last symbol.
  ending: W,
  // Of the phrases that have a count anywhere inside it, the one whose next copy would end furthest
  // past it, and the number of symbols from its start to there. Both are 0 if there's none.
  repeated: W,
  reach: W,
}

const no_hints = PhraseHints<Int> { ending: 0, repeated: top, reach: 0 }

inline fn EndHints.new() -> EndHints<W> { EndHints { ending: fit(0) } }

inline fn EndHints.to<W: Word, V: Word>(self) -> EndHints<V> {
  proved require fits<V>(@ending.int())

  EndHints { ending: convert(@ending), may_be_split: @may_be_split }
}

inline fn PhraseHints.to<W: Word, V: Word>(self) -> PhraseHints<V> {
  proved require @fit_in<V>()

  PhraseHints { ending: convert(@ending), repeated: convert(@repeated), reach: convert(@reach) }
}

inline fn PhraseHints.unpacked(self) -> PhraseHints<Int> {
  PhraseHints { ending: @ending.int(), repeated: @repeated.int(), reach: @reach.int() }
}

spec fn PhraseHints.fit_in<W: Word, V: Word>(self) -> Bool {
  fits<V>(@ending.int()) and fits<V>(@repeated.int()) and fits<V>(@reach.int())
}

// Copies of an item are about to be added to the input. That ends in one of the three ways below,
// so the hints about the end are then right, whatever they were before.
inline fn Grammar.update_hints_for_item(edit self, item: Item) {
  proved require fits<W>(item)

  @hints.ending = if is_phrase(item) { @phrases[id_of(item)].hints.ending } else { fit(item) }
}

// The last two cells make a new pair.
inline fn Grammar.update_hints_for_pair(edit self, before: Cell, item: Item, count: Int) {
  @hints.may_be_split = @may_split_a_loop(before, item, count)
}

// The last cell is a repeat cell. That's its phrase's home, where no loop is rejoined.
inline fn Grammar.update_hints_for_repeat(edit self) { @hints.may_be_split = false }

// The last cell is the home of the newest phrase. That has gained an entry, which ends that many
// symbols from the phrase's start.
inline fn Grammar.update_hints_for_phrase(edit self, item: Item, count: Int, end: Int) {
  proved require @has_phrases()
  claim @has_phrases()

  @hints.may_be_split = false
  @phrases[@phrases.size - 1].hints.ending = @hints.ending
  if not is_phrase(item) { return }
  inner = @phrase(id_of(item))
  (repeated, due) = if count > 1 {
    (id_of(item), inner.size)
  } else {
    (inner.hints.repeated, inner.due())
  }

  edit hints = @phrases[@phrases.size - 1].hints
  if due > 0 and end + due > hints.reach.int() {
    hints.repeated = W.of_int(repeated)
    hints.reach = W.of_int(end + due)
  }
}

// Whether there may be a loop to rejoin before this symbol is added.
inline fn Grammar.should_rejoin_before(self, symbol: Size) -> Bool {
  @hints.may_be_split and symbol_item(symbol) != @hints.ending.int()
}

// A quick test for each of the two ways, which rules out most pairs.
inline fn Grammar.may_split_a_loop(self, before: Cell, item: Item, count: Int) -> Bool {
  if not is_phrase(before.item) { return false }
  phrase = @phrase(id_of(before.item))
  size = @size_of(item)
  (@ends_like_the_input(phrase) and size < phrase.size) or @may_finish(phrase, size * count)
}

// Whether the last few symbols could be the rest of the copy that a phrase leaves unfinished.
inline fn Grammar.may_finish(self, phrase: Phrase, symbols: Int) -> Bool {
  phrase.due() == symbols and @ends_like_the_input(@phrase(phrase.hints.repeated))
}

inline fn Grammar.ends_like_the_input(self, phrase: Phrase) -> Bool {
  phrase.hints.ending == @hints.ending.int()
}

// The symbols that are missing from the copy that it leaves unfinished, or else 0 or less.
inline fn Phrase.due(self) -> Int { @hints.reach.int() - @size.int() }
