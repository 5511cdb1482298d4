// Compares the package with the two plain versions.

import random
import sequitur { Entries, Summary }
import ./helpers { nested, repetitive_input, summarize }

fn Model.nested(self, id: Int) -> Text {
  parts = @bodies[id].map(entry => {
    item = match entry.item {
      :symbol(symbol) => "{Char(u8(symbol))}"
      :phrase(inner) => "({@nested(inner)})"
    }

    if entry.count == 1 { item } else { "{item}{entry.count}" }
  })

  parts.join("")
}

test "it finds the same phrases as the plain version" (seed: u32) {
  set_time_limit(120s)
  input = repetitive_input(seed, 200)
  var model = Model {}
  for symbol in input { model.push(symbol) }
  summary = summarize(input)
  expect nested(summary.entries()) == model.nested(0)
}

// All that a caller can see of a phrase. Entries name a phrase by its position in the listing.
type Listed { entries: List<(Item, Int)>, size: Int, uses: Int, occurrences: Int }

// The top level, and then each phrase once all its uses have been listed.
fn Linked.listing(self, input_size: Int) -> List<Listed> {
  var order: List<Int> = [0], positions = List.filled(@phrases.size, 0), at = 0
  var uses = List.filled(@phrases.size, 0), occurrences = List.filled(@phrases.size, 0)
  occurrences[0] = 1
  while order.get(at) is some(outer) {
    positions[outer] = at
    at += 1
    for (item, count) in @entries(outer) {
      :phrase(inner) = item else continue
      uses[inner] += count
      occurrences[inner] += count * occurrences[outer]
      if uses[inner] == @phrases[inner].uses { order.push(inner) }
    }
  }

  order.map(id => Listed {
    entries: @entries(id).map(((item, count)) => {
      (if item is :phrase(inner) { Item.phrase(positions[inner]) } else { item }, count)
    }),
    size: if id == 0 { input_size } else { @phrases[id].size },
    uses: uses[id],
    occurrences: occurrences[id],
  })
}

fn listing(summary: Summary<Char>) -> List<Listed> {
  phrases = summary.phrases()
  var positions = Map<Int, Int>()
  for at, counted in phrases { positions[counted.phrase.id()] = at + 1 }

  entries = listed_entries(summary.entries(), positions)
  top = Listed { entries, size: summary.size(), uses: 0, occurrences: 1 }
  [top] + phrases.map(counted => Listed {
    entries: listed_entries(counted.phrase.entries(), positions),
    size: counted.phrase.size(),
    uses: counted.phrase.uses(),
    occurrences: counted.occurrences,
  })
}

fn listed_entries(entries: Entries<Char>, positions: Map<Int, Int>) -> List<(Item, Int)> {
  (copy entries).map(entry => match entry.item {
    :symbol(symbol) => (Item.symbol(Int(symbol)), entry.count)
    :phrase(phrase) => (Item.phrase(positions[phrase.id()]), entry.count)
  })
}

fn expect_same_answers(input: [Char]) {
  var linked = Linked {}
  for symbol in input { linked.push(Int(symbol)) }
  summary = summarize(input)
  expect listing(summary) == linked.listing(input.size)
  expect summary.expand().list() == input
}

test "it agrees with the linked version on repetitive input" (seed: u32) {
  set_time_limit(120s)
  expect_same_answers(repetitive_input(seed, 600))
}

test "it agrees with the linked version on random input" (seed: u32) {
  set_time_limit(120s)
  var rng = random.new(seed)
  letters = 2 + rng.below(6)
  expect_same_answers(List.filled_by(400, _ => Char(u8(rng.below(letters)))))
}

test "it agrees with the linked version on long input" {
  set_time_limit(120s)
  expect_same_answers(repetitive_input(u32(each(0..4)), 70_000))
}

test "it agrees with the linked version on a grammar that's large enough to look ahead in" {
  set_time_limit(120s)
  var rng = random.new(1)
  words = List.filled_by(90_000, _ => Char(256 + rng.below(1 + rng.below(1 + rng.below(9000)))))
  expect_same_answers(words + repetitive_input(1, 3000) + words[..3000])
}

const source: [u8] = embed "../README.md"

test "it agrees with the linked version on English" {
  expect_same_answers(source.utf8_lossy().char_list())
}
