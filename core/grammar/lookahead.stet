// Asks the processor for the memory that the next symbols are about to need.
//
// In a large grammar with little repetition, a push waits for one cache miss after another. Here
// each step is guessed for a group of symbols before the next, so that their misses overlap. The
// guesses change nothing, so a wrong one only costs time.

part of grammar

const stride = 48
const most_cached_cells = 50_000

// A pair that may be looked for, the symbols that it covers, and the cell where its twin may end.
type Guess { hash: u64 = 0, first: Int = 0, last: Int = 0, twin: Int = 0 }

// Adds symbols to the end of the input.
internal fn Grammar.append_all(edit self, symbols: [Size]) {
  proved require @is_valid(), @can_take(symbols.size), every id in symbols { fits<W>(2 * id + 1) }
  claim @is_valid(), @layout.input == old @layout.input + symbols

  if @cells.size > most_cached_cells { return @append_looking_ahead(symbols) }
  for at, symbol in symbols {
    invariant @can_take(symbols.size - at)

    @append(symbol)
  }
}

fn Grammar.append_looking_ahead(edit self, symbols: [Size]) {
  proved require @is_valid(), @can_take(symbols.size), every id in symbols { fits<W>(2 * id + 1) }
  claim @is_valid(), @layout.input == old @layout.input + symbols

  var guesses = [Guess {}; 2 * stride], twins = [Guess {}; 2 * stride], is_growing = true
  for at in 1..min(stride, symbols.size) { guesses[at] = @guess_symbols(symbols, at) }
  for start in 0..symbols.size by stride {
    invariant @is_valid(), @layout.input == old @layout.input + symbols[..min(start, symbols.size)]

    end = min(start + stride, symbols.size)
    if is_growing {
      @follow_guesses(symbols, edit guesses, end - start, edit twins)
    }

    // Repetitive input adds few cells, and keeps to memory that it has just used.
    cells_before = @cells.size
    for at in start..end {
      invariant @is_valid(), @layout.input == old @layout.input + symbols[..at]
      invariant @can_take(symbols.size - at)

      if is_growing and at + stride < symbols.size {
        guesses[at - start] = @guess_symbols(symbols, at + stride)
      }

      @append(symbols[at])
    }

    is_growing = @cells.size - cells_before > stride / 8
  }
}

// Goes from the first `count` guesses to their twins, and on to the pairs that those would lead to.
fn Grammar.follow_guesses(
  self,
  symbols: [Size],
  edit guesses: [Guess],
  count: Int,
  edit twins: [Guess],
) {
  var guess_count = count
  for _ in 0..2 {
    var twin_count = 0
    for guess in guesses[..guess_count] {
      slot = @pairs.likely_slot(guess.hash)
      twins[twin_count] = Guess { ..guess, twin: slot }
      twin_count += Int(slot >= 0)
    }

    for twin in twins[..twin_count] { @pairs.prefetch_slot(twin.twin) }
    for edit twin in twins[..twin_count] {
      twin.twin = @pairs.cell(twin.twin)
      @cells.prefetch(twin.twin - 2)
      @cells.prefetch(twin.twin + 1)
    }

    guess_count = @guess_neighbors(symbols, twins[..twin_count], edit guesses)
  }
}

// A twin that starts a phrase will probably be replaced by it, and then be paired with what's on
// each side. Returns the number of guesses.
inline fn Grammar.guess_neighbors(
  self,
  symbols: [Size],
  twins: [Guess],
  edit guesses: [Guess],
) -> Int {
  var count = 0, previous = Guess { last: -2 }, previous_item = 0
  for twin in twins {
    if not (0 < twin.twin < @cells.size) or count > guesses.size - 2 { continue }
    edge = @cell(twin.twin - 1).edge
    if not opens(edge) or twin.first == previous.last { continue }
    @phrases.prefetch(phrase_of(edge))
    item = phrase_item(phrase_of(edge))
    if twin.first > 0 {
      follows_phrase = twin.first == previous.last + 1
      before = if follows_phrase { previous_item } else { symbol_item(symbols[twin.first - 1]) }
      first = if follows_phrase { previous.first } else { twin.first - 1 }
      guesses[count] = @guess(before, item, first, twin.last)
      count += 1
    }

    if symbols.get(twin.last + 1) is some(after) {
      guesses[count] = @guess(item, symbol_item(after), twin.first, twin.last + 1)
      count += 1
    }

    (previous, previous_item) = (twin, item)
  }

  count
}

// Guesses that a symbol will be paired with the one before. Its slot is then either read or
// written.
inline fn Grammar.guess_symbols(self, symbols: [Size], at: Int) -> Guess {
  guess = @guess(symbol_item(symbols[at - 1]), symbol_item(symbols[at]), at - 1, at)
  @pairs.prefetch_slots(guess.hash)
  guess
}

inline fn Grammar.guess(self, left: Item, right: Item, first: Int, last: Int) -> Guess {
  hash = @pairs.hash(left, 1, right, 1)
  @pairs.prefetch_tags(hash)
  Guess { hash, first, last }
}

// An entry is often followed by another copy, and a single copy by the rest of the phrase that it
// opens. Either then makes a new pair with the cell before, which is seldom in the cache if that's
// a phrase. A loop's next count has often been seen there before, so its slot is fetched too.
inline fn Grammar.prefetch_next_pairs(self, hash: u64, before: Cell, item: Item, count: Int) {
  if @cells.size <= most_cached_cells or not is_phrase(before.item) { return }
  @pairs.prefetch_slots(hash)
  one_more = @pairs.hash(before.item, before.count, item, count + 1)
  @pairs.prefetch_tags(one_more)
  @pairs.prefetch_slots(one_more)
  if count > 1 { return }
  opened = phrase_item(phrase_of(@phrase(phrase_or_top(item)).edge))
  @pairs.prefetch_tags(@pairs.hash(before.item, before.count, opened, 1))
}
