import random

fn Store.listing(self) -> List<(Int, Int, List<(Item, Int)>)> {
  phrases: List<(Int, Int)> = [(top, 1)]
  (phrases + @list_phrases((id, occurrences) => (id, occurrences))).map(((id, occurrences)) => {
    var range = @range_of(id), entries = List<(Item, Int)>()
    while @next_entry(edit range) is some(entry) { entries.push(entry) }
    (occurrences, if id == top { @size() } else { @size_of(phrase_item(id)) }, entries)
  })
}

test "the grammar is the same wherever it's widened" (seed: u32, first: u8, second: u8) {
  var rng = random.new(seed), narrow = Store.new(), widened = Store.new()
  for at in 0..600 {
    if at == first { widened.widen() }
    if at == Int(first) + second { widened.widen() }
    symbol = Size(rng.below(3))
    narrow.append(symbol)
    widened.append(symbol)
  }

  expect narrow.grammar is :small(_) and widened.grammar is :large(_)
  expect narrow.listing() == widened.listing()
}

test "it widens before a count, an id or a position stops fitting" {
  period = each(1, 2, 70_000)
  var store = Store.new()
  for at in 0..70_000 { store.append(Size(at % period)) }
  expect store.grammar is :medium(_) and store.size() == 70_000
}
