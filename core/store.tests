import random

fn Store.listing(self) -> List<(Int, Int, List<Entry>)> {
  phrases: List<(Int, Int)> = [(top, 1)]
  (phrases + @list_phrases((id, occurrences) => (id, occurrences))).map(((id, occurrences)) => {
    var range = @range_of(id), entries = List<Entry>()
    while @next_entry(edit range) is some(entry) { entries.push(entry) }
    (occurrences, if id == top { @size() } else { @size_of(phrase_item(id)) }, entries)
  })
}

// Reads the input back in each of the three ways.
fn Store.expect_input(self, input: [Size]) {
  var cursor = @cursor_for(top)
  for id in input { expect @next_symbol(edit cursor) == id }
  expect @next_symbol(edit cursor) is none

  ids = List.filled_by((input.max() else 0) + 1, id => Size(id))
  cursor = @cursor_for(top)
  expect @next_piece(edit cursor, input.size, ids) == input

  for skipped in [1, input.size / 2, input.size - 1] {
    cursor = @cursor_for(top)
    @skip(edit cursor, Size(skipped))
    expect @next_piece(edit cursor, Size(input.size - skipped), ids) == input[skipped..]
  }
}

fn Store.bits(self) -> Int {
  match @grammar {
    :small(_) => 16
    :medium(_) => 32
    :large(_) => 64
  }
}

fn widest_store() -> Store { Store { grammar: :large(Grammar.new()) } }

test "the grammar is the same wherever it's widened" (seed: u32, first: u8, second: u8) {
  var rng = random.new(seed), narrow = Store.new(), widened = Store.new(), input = List<Size>()
  for at in 0..600 {
    if at == first { widened.widen() }
    if at == Int(first) + second { widened.widen() }
    symbol = Size(rng.below(3))
    input.push(symbol)
    narrow.append(symbol)
    widened.append(symbol)
  }

  expect narrow.grammar is :small(_) and widened.grammar is :large(_)
  expect narrow.listing() == widened.listing()
  widened.expect_input(input)
}

test "it widens before a count, an id or a position stops fitting" {
  set_time_limit(120s)
  period = each(1, 2, 70_000)
  input = List.filled_by(70_000, at => Size(at % period))
  var store = Store.new()
  for id in input { store.append(id) }
  expect store.grammar is :medium(_) and store.size() == 70_000
  store.expect_input(input)
}

// Each of these fills 16 bits in another way: by a count, by a phrase's uses or its size, by the
// cells, and by the phrases.
type Filler = run | short_loop | doubling | all_different | coin_flips

fn Filler.symbol(self, at: Int, edit rng: random.Rng) -> Size {
  match self {
    :run => 0
    :short_loop => Size(at % 2)
    :doubling => Size(u64(at + 1).trailing_zeros())
    :all_different => Size(at)
    :coin_flips => Size(rng.below(2))
  }
}

test "it reads the same as a 64-bit grammar, just before it widens and just after" {
  set_time_limit(120s)
  filler = each(Filler.all)
  var rng = random.new(1), store = Store.new(), widest = widest_store(), input = List<Size>()
  while store.grammar is :small(_) {
    symbol = filler.symbol(input.size, edit rng)
    if not store.has_room(1, symbol) {
      expect store.listing() == widest.listing()
      store.expect_input(input)
    }

    input.push(symbol)
    store.append(symbol)
    widest.append(symbol)
  }

  expect input.size > 1000 and store.grammar is :medium(_)
  expect store.listing() == widest.listing()
  store.expect_input(input)
  widest.expect_input(input)
}

test "a batch that doesn't fit widens it first" {
  set_time_limit(120s)
  input = List.filled_by(each(32, 33, 1023, 1024, 40_000), at => Size(at % 30_000))
  var store = Store.new()
  store.append_all(input)
  expect (store.grammar is :small(_)) == (input.size == 32)
  store.expect_input(input)
}

test "it widens for an id that doesn't fit, by two steps if it has to" {
  (id, bits) = each((0x7fff, 16), (0x8000, 32), (0x7fff_ffff, 32), (0x8000_0000, 64))
  input: List<Size> = [0, 1, 0, 1, Size(id), 0, 1, Size(id)]
  var store = Store.new()
  if each(true, false) {
    store.append_all(input)
  } else {
    for symbol in input { store.append(symbol) }
  }

  expect store.bits() == bits

  var cursor = store.cursor_for(top)
  for symbol in input { expect store.next_symbol(edit cursor) == symbol }
}

test "a run widens it only when its size stops fitting" {
  (count, bits) = each((1 << 15, 16), ((1 << 15) + 1, 32), (1 << 31, 32), ((1 << 31) + 1, 64))
  var store = Store.new()
  store.append_run(0, Size(count))
  expect store.bits() == bits and store.listing() == [(1, count, [(1, count)])]
}
