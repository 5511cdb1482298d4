import sequitur { Entries }
import ./helpers { expect_places, repetitive_input, summarize, summary_of }

fn places_of(input: Str, symbols: Str, start: Int) -> List<Int> {
  summary = summary_of(input)
  phrases = summary.phrases().map(counted => counted.phrase)
  phrase = phrases.first_where(each => each.expand().list() == symbols.char_list())
    else panic("it has that phrase")
  phrase.places().positions(start).list()
}

test places_of {
  "abababcabababc", "ab", 0               => [0, 2, 4, 7, 9, 11]
  "abababcabababc", "ab", 5               => [7, 9, 11]
  "abababcabababc", "ab", 12              => []
  "abababcabababc", "ab", Int.max_value() => []
  "abababcabababc", "abababc", 0          => [0, 7]
  "CDECCDEC", "DE", 0                     => [1, 5]
  // The last a is part of a run, so the ab at 7 isn't a copy of the phrase.
  "abxabyaab", "ab", 0                    => [0, 3]
}

// Goes through every copy of every entry, and returns where the last one ends.
fn add_places(entries: Entries<Char>, start: Int, edit places: Map<Int, List<Int>>) -> Int {
  var position = start
  for entry in copy entries {
    for _ in 0..entry.count {
      match entry.item {
        :symbol(_) => position += 1
        :phrase(phrase) => {
          places.get_or_insert(phrase.id(), []).push(position)
          position = add_places(phrase.entries(), position, edit places)
        }
      }
    }
  }

  position
}

test "a phrase's places are the copies that a full expansion goes through" (seed: u32) {
  input = repetitive_input(seed, 200)
  summary = summarize(input)
  var expected = Map<Int, List<Int>>()
  _ = add_places(summary.entries(), 0, edit expected)

  locator = summary.locator()
  for counted in summary.phrases() {
    places = counted.phrase.places()
    expect_places(places, expected[counted.phrase.id()], input.size)
    expect places.count() == counted.occurrences

    symbols = counted.phrase.expand().list()
    for position in places.positions() {
      expect locator.expand_from(position).next_piece(symbols.size) == symbols
    }
  }
}
