// The records that a grammar stores. They hold narrow numbers, which are read out as Ints.

part of grammar

data Cell<W: Word = Int> { item: W, count: W, edge: W }

inline fn Cell.to<W: Word, V: Word>(self) -> Cell<V> {
  proved require fits<V>(@item.int()), fits<V>(@count.int()), fits<V>(@edge.int())

  Cell { item: convert(@item), count: convert(@count), edge: convert(@edge) }
}

// A phrase, and the entry that is its first use.
type Phrase<W: Word = Int> {
  start: W,
  end: W,
  edge: W,
  // The number of symbols that it expands to.
  size: W,
  // The sum of the counts of the entries that use it.
  uses: W,
  // The phrases that start at one cell form a ring. Each names the next one in, which is its first
  // entry, and the innermost names the outermost.
  inner: W,
  // Its last entry when it was made or lengthened, in the form that a Twin has.
  last: W,
  hints: PhraseHints<W>,
}

inline fn Phrase.to<W: Word, V: Word>(self) -> Phrase<V> {
  proved require fits<V>(@start.int()),
    fits<V>(@end.int()),
    fits<V>(@edge.int()),
    fits<V>(@size.int())
  proved require fits<V>(@uses.int()), fits<V>(@inner.int()), fits<V>(@last.int())
  proved require @hints.fit_in<V>()

  Phrase {
    start: convert(@start),
    end: convert(@end),
    edge: convert(@edge),
    size: convert(@size),
    uses: convert(@uses),
    inner: convert(@inner),
    last: convert(@last),
    hints: @hints.to(),
  }
}

inline fn Grammar.cell(self, at: Int) -> Cell {
  cell = @cells[at]
  Cell { item: cell.item.int(), count: cell.count.int(), edge: cell.edge.int() }
}

inline fn Grammar.last_cell(self) -> Cell { @cell(@cells.size - 1) }

inline fn Grammar.phrase(self, id: PhraseId) -> Phrase {
  Phrase { start, end, edge, size, uses, inner, last, hints } = @phrases[id]
  Phrase {
    start: start.int(),
    end: end.int(),
    edge: edge.int(),
    size: size.int(),
    uses: uses.int(),
    inner: inner.int(),
    last: last.int(),
    hints: hints.unpacked(),
  }
}

// The count of a phrase's first use.
inline fn Grammar.first_count(self, id: PhraseId) -> Int {
  claim if @layout.has_homes() and @has_phrase(id) and @has_cell(@phrase(id).end) {
    result == @layout.first_count(id)
  }

  next = @cell(@phrase(id).end)
  if next.edge == repeat and next.item == phrase_item(id) { next.count + 1 } else { 1 }
}

inline fn Grammar.set_edge(edit self, first_use: PhraseId, cell: Int, edge: Edge) {
  proved require fits<W>(edge)

  if first_use == one_cell {
    @cells[cell].edge = fit(edge)
  } else {
    @phrases[first_use].edge = fit(edge)
  }
}

inline fn Grammar.add_uses(edit self, id: PhraseId, count: Int) {
  proved require 0 <= id < @phrases.size, fits<W>(@phrases[id].uses.int() + count)

  @phrases[id].uses = fit(@phrases[id].uses.int() + count)
}
