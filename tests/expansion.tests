import sequitur { Summary }
import sim
import tasks
import ./helpers { hash_char, repetitive_input, same_char, summarize, summary_of }

test "an empty summary expands to nothing" {
  summary = summary_of("")
  var expansion = summary.expand()
  expansion.skip(3)
  expect expansion.symbols_left() == 0 and expansion.next() is none
  expect expansion.next_piece(3).is_empty()
}

test "a phrase expands to one copy of itself" {
  summary = summary_of("abababcabababc")
  :phrase(phrase) = (try summary.entries().first()).item else panic("it starts with a phrase")
  expect phrase.expand().list() == "abababc".char_list()
}

test "a piece of a phrase may be empty, or all the rest" {
  summary = summary_of("abababcabababc")
  var expansion = summary.phrases()[0].phrase.expand()
  expect expansion.next_piece(0).is_empty() and expansion.symbols_left() == 7

  expansion.skip(2)
  expect expansion.next_piece(Int.max_value()) == "ababc".char_list()
  expect expansion.symbols_left() == 0
}

test "the largest Int skips or reads all the rest" {
  summary = summary_of("abcabc")
  var expansion = summary.expand()
  expect expansion.next() == 'a'
  if each(true, false) {
    expansion.skip(Int.max_value())
  } else {
    expect expansion.next_piece(Int.max_value()) == "bcabc".char_list()
  }

  expect expansion.symbols_left() == 0 and expansion.next() is none
}

// Every call that takes a position or a number of symbols to read.
type Reach = skip | next_piece | expand_from | covering | positions

// How many of the symbols of `aaaaaa` a call finds from that far in, or none if it panics.
fn symbols_beyond(reach: Reach, distance: Int) -> Int? {
  sim.allow_panics(1)
  tasks.isolated(() => {
    summary = summary_of("aaaaaa")
    locator = summary.locator()
    var expansion = summary.expand()
    match reach {
      :skip => {
        expansion.skip(distance)
        expansion.symbols_left()
      }
      :next_piece => 6 - expansion.next_piece(distance).size
      :expand_from => locator.expand_from(distance).symbols_left()
      :covering => locator.covering(distance).sum(cover => cover.count - cover.copy_number)
      :positions => summary.search(['a'], same_char, hash_char).positions(distance).count()
    }
  }) catch _ {
    return none
  }
}

test "each call goes any distance from 0 up, and stops at the end" (drawn: Int) {
  (reach, distance) = (each(Reach.all), each(drawn, drawn % 8, drawn | (1 << 62)))
  expect symbols_beyond(reach, distance) == if distance < 0 { none } else { max(6 - distance, 0) }
}

type Read = one | piece(u8) | skip(u8)

test "any mix of reading and skipping agrees with the input" (seed: u32, reads: List<Read>) {
  input = repetitive_input(seed, 400)
  summary = summarize(input)
  var expansion = summary.expand(), at = 0
  for step in reads {
    match step {
      :one => {
        expect expansion.next() == input.get(at)
        at += 1
      }
      :piece(limit) => {
        expect expansion.next_piece(limit) == input[at..].first_items(limit)
        at += limit
      }
      :skip(count) => {
        expansion.skip(count)
        at += count
      }
    }

    at = min(at, input.size)
    expect expansion.symbols_left() == input.size - at
  }

  expect (take expansion).list() == input[at..]
}

test "a skip can stop at every position" {
  input = repetitive_input(u32(each(0..4)), 200)
  summary = summarize(input)
  for at in 0..=input.size {
    var expansion = summary.expand()
    expansion.skip(at)
    expect (take expansion).list() == input[at..]
  }
}

test "symbols that own their data come back whole" {
  calls: List<Text> = ["open", "read", "read", "close", "open", "read", "read", "close"]
  var summary = Summary<Text>.new()
  summary.extend(calls, (a, b) => a == b, call => u64(call.size))

  var expansion = summary.expand()
  expect expansion.next_piece(5) == calls[..5]
  expect expansion.next() == "read"
}

test "a symbol that's none doesn't end the expansion" {
  melody: List<Int?> = List.filled_by(40, at => if at % 3 == 0 { none } else { at % 4 })
  var summary = Summary<Int?>.new()
  summary.extend(melody, (a, b) => a == b, note => u64(note else 9))
  expect summary.expand().list() == melody

  var expansion = summary.expand()
  expect expansion.next_piece(5) == melody[..5] and expansion.next_piece(99) == melody[5..]
}

test "pieces of any size agree with a long input" {
  set_time_limit(120s)
  input = repetitive_input(u32(each(0..3)), 40_000)
  summary = summarize(input)
  for limit in [15, 16, 17, 4096, 50_000] {
    var expansion = summary.expand()
    for piece in input.chunks(limit) { expect expansion.next_piece(limit) == piece }
    expect expansion.symbols_left() == 0
  }
}

test "a phrase is the same whether it's read by symbols, by pieces or after a skip" (seed: u32) {
  summary = summarize(repetitive_input(seed, 300))
  for counted in summary.phrases() {
    symbols = counted.phrase.expand().list()
    for skipped in [0, 1, symbols.size / 2, symbols.size - 1] {
      var expansion = counted.phrase.expand()
      expansion.skip(skipped)
      expect expansion.next_piece(1000) == symbols[skipped..]
    }
  }
}
