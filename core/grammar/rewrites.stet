// The rewrites that a fold chooses among. Each makes, lengthens or removes the newest phrase.

part of grammar

// Makes a phrase of the twin, and puts it in the open cell.
inline fn Grammar.add_phrase(edit self, twin: Twin, end: Int, size: Int) {
  proved require @can_rewrite(twin, end), not @layout.loses_a_use(twin.model())
  proved require size == @layout.size_at(@cells.size - 1) + @layout.size_at(@cells.size)
  claim @is_valid(), @layout.input == old @layout.input, @layout.keeps_texts(old @layout)

  proof {
    layout.describe_twin(@layout, twin.model())
    layout.describe_links(@layout, twin.model())
    layout.fold(@layout, twin.model())
  }

  id = @phrases.size
  Twin { left_edge, right_edge, .. } = twin
  start = if twin.left == one_cell { twin.at - 1 } else { @phrase(twin.left).start }
  inner = @join_ring(twin, start)
  edge = if opens(left_edge) { left_edge } else if closes(right_edge) { right_edge } else { middle }
  @phrases.push(
    Phrase<Int> { start, end, edge, size, uses: 1, inner, last: twin.right, hints: no_hints }.to()
  )
  @enclose(twin, id)

  at = @cells.size - 1
  before = @cell(at - 1)
  @open_hash = @pairs.hash(before.item, before.count, phrase_item(id), 1)
  open_edge = if end == at { repeat } else { middle }
  @cells[at] = Cell<Int> { item: phrase_item(id), count: 1, edge: open_edge }.to()
  @layout = proof_only(@layout.with_phrase(twin.model()))

  proof {
    prove @has_cell(at), @has_open_hash()
    prove every settled in 0..at {
      @layout.is_repeat(settled) == (old @layout).is_repeat(settled)
    }

    prove every settled in 0..@cells.size - 1 { @has_cell(settled) }
    prove @has_phrase(id)

    prove every other in 1..id { @has_phrase(other) } by { prove (old self).has_phrase(other) }
    prove every settled in 0..@cells.size - 1 { @has_claim(settled) }
  }
}

// Makes way for a phrase of the twin in its ring, and returns the next one in. It goes after the
// phrase that it opens, or else is the outermost.
inline fn Grammar.join_ring(edit self, twin: Twin, start: Int) -> PhraseId {
  spec owner = (old @layout).ring_owner(twin.model())

  proved require @can_fold(twin), start == @layout.start_of(twin.model())
  claim @phrases.size == old @phrases.size, fits<W>(result)
  claim result == if owner == 0 { @phrases.size } else { @layout.phrases[owner].inner }
  claim every other, phrase in @phrases {
    was = (old @phrases)[other]
    identical(phrase, Phrase { ..was, inner: phrase.inner })
      and phrase.inner.int()
        == if owner != 0 and other == owner { @phrases.size } else { was.inner.int() }
  }

  proof {
    layout.describe_twin(@layout, twin.model())
    layout.describe_links(@layout, twin.model())
    prove @has_cell(start), owner == 0 or @has_phrase(owner)
  }

  id = @phrases.size
  edge = if opens(twin.left_edge) { twin.left_edge } else { @cell(start).edge }
  if not opens(edge) { return id }
  prove phrase_of(edge) == owner
  replace(edit @phrases[phrase_of(edge)].inner, fit<W>(id)).int()
}

// Marks the twin's entries as the first and last of a phrase.
inline fn Grammar.enclose(edit self, twin: Twin, id: PhraseId) {
  proved require fits<W>(4 * id + 1), fits<W>(4 * id + 2)
  claim @cells.size == old @cells.size, @phrases.size == old @phrases.size
  claim every at, cell in @cells {
    was = (old @cells)[at]
    cell.item.int() == was.item.int()
      and cell.count.int() == was.count.int()
      and cell.edge.int()
        == if twin.right == one_cell and at == twin.at {
          4 * id + 2
        } else if twin.left == one_cell and at == twin.at - 1 {
          4 * id + 1
        } else {
          was.edge.int()
        }
  }

  claim every other, phrase in @phrases {
    was = (old @phrases)[other]
    identical(phrase, Phrase { ..was, edge: phrase.edge })
      and phrase.edge.int()
        == if other != one_cell and other == twin.right {
          4 * id + 2
        } else if other != one_cell and other == twin.left {
          4 * id + 1
        } else {
          was.edge.int()
        }
  }

  @set_edge(twin.left, twin.at - 1, opening(id))
  @set_edge(twin.right, twin.at, closing(id))
}

// Moves the twin's second entry into the phrase before it. That has the effect of making a phrase
// of the two and dissolving the old one, whose only other use is the open cell.
inline fn Grammar.lengthen_phrase(edit self, twin: Twin, end: Int, added_size: Int) {
  proved require @can_rewrite(twin, end), @layout.loses_a_use(twin.model())
  proved require added_size == @layout.size_at(@cells.size)
  claim @is_valid_but_for_open_hash(), @layout.input == old @layout.input
  claim @layout.keeps_texts(old @layout)
  claim if (old self).has_open_hash() { @has_open_hash() }

  proof {
    layout.describe_twin(@layout, twin.model())
    layout.describe_links(@layout, twin.model())
    layout.fold(@layout, twin.model())
  }

  id = twin.left
  @set_edge(@phrase(id).last, twin.at - 1, middle)
  @set_edge(twin.right, twin.at, closing(id))
  edit phrase = @phrases[id]
  if closes(twin.right_edge) { phrase.edge = fit(twin.right_edge) }
  phrase.size = fit(phrase.size.int() + added_size)
  phrase.end = fit(end)
  phrase.last = fit(twin.right)
  if end == @cells.size - 1 { @cells[end].edge = fit(repeat) }
  @layout = proof_only(@layout.lengthened(twin.model()))

  proof {
    prove @has_cell(@cells.size - 1)
    prove every settled in 0..@cells.size - 1 { @has_cell(settled) }
    prove @has_phrase(id)
    prove every other in 1..id { @has_phrase(other) }
    prove every settled in 0..@cells.size - 1 { @has_claim(settled) }
  }
}

// Hands the entries of the twin's first phrase, which is the newest, back to the one that it opens.
inline fn Grammar.dissolve(edit self, twin: Twin) {
  proved require @can_reuse(twin), @layout.loses_a_use(twin.model())
  claim @is_pending(phrase_item(phrase_of(twin.left_edge)), 1)
  claim @layout.input == old @layout.input, @cells.size == @layout.cells.size
  claim @layout.keeps_texts(old @layout)

  proof {
    layout.describe_twin(@layout, twin.model())
    layout.describe_links(@layout, twin.model())
    layout.fold(@layout, twin.model())
  }

  @remove_newest_phrase()
  @layout = proof_only(@layout.dissolved(twin.model()))

  proof {
    prove every settled in 0..@cells.size - 1 { @has_cell(settled) }
    prove every other in 1..@phrases.size { @has_phrase(other) }
    prove every settled in 0..@cells.size - 1 { @has_claim(settled) }
  }
}

// Hands the newest phrase's entries back to the phrase around it, or to the top level.
inline fn Grammar.remove_newest_phrase(edit self) {
  id = @phrases.size - 1
  Phrase { start, end, edge, inner, last, .. } = @phrase(id)
  innermost = phrase_of(@cell(start).edge)
  @phrases[if opens(edge) { phrase_of(edge) } else { innermost }].inner = @phrases[id].inner
  first = if innermost == id { one_cell } else { inner }
  @set_edge(first, start, if opens(edge) { edge } else { middle })
  @set_edge(last, end - 1, if closes(edge) { edge } else { middle })
  @phrases.truncate(id)
}
