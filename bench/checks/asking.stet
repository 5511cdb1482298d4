// Times many questions about long streams, and checks the answers. It fails if one is wrong.

import random
import sequitur { Summary }
import ../common/keys { hash, same, summarize }
import ../common/shapes { Shape, stream }

fn timed(title: Str, is_right: fn() -> Bool) -> Bool {
  started = Clock.monotonic()
  result = is_right()
  Console.print(
    "{title}: {if result { "right" } else { "wrong" }}, in {(Clock.monotonic() - started).ms()} ms"
  )
  result
}

fn searches_a_long_loop() -> Bool {
  (a, b, c) = (u64(0), u64(1), u64(2))
  var summary = Summary<u64>.new()
  for _ in 0..10_000_000 { summary.extend([a, b], same, hash) }
  summary.push(c, same, hash)

  timed("1,000 pairs of searches in a loop", () => {
    for _ in 0..1000 {
      baba = summary.search([b, a, b, a], same, hash)
      if baba.count() != 9_999_998 or baba.positions().first() != 1 { return false }
      if baba.positions(19_999_994).list() != [19_999_995] { return false }
      bc = summary.search([b, c], same, hash)
      if bc.count() != 1 or bc.positions().list() != [19_999_999] { return false }
    }

    true
  })
}

fn locates(shape: Shape, size: Size, questions: Int) -> Bool {
  input = stream(shape, size)
  summary = summarize(input)
  timed("{questions} positions in {shape.name}", () => {
    locator = summary.locator()
    var rng = random.new(2)
    for _ in 0..questions {
      position = rng.below(size)
      covers = locator.covering(position)
      innermost = covers[covers.size - 1]
      if not (innermost.item is :symbol(symbol) and symbol == input[position]) { return false }
      if innermost.start != position { return false }
      if locator.expand_from(position).next() != input[position] { return false }
    }

    true
  })
}

fn searches(shape: Shape, size: Size) -> Bool {
  input = stream(shape, size)
  summary = summarize(input)
  timed("searches in {shape.name}", () => {
    short = input[size / 2..][..5]
    var positions = summary.search(short, same, hash).positions()
    for at in 0..=size - short.size {
      if input[at..][..short.size] == short and positions.next() != at { return false }
    }

    long = summary.search(input[size / 4..][..size / 2], same, hash)
    positions.next() is none and long.positions(size / 4).first() == size / 4
  })
}

fn main() -> u8 {
  var checks: List<Bool> = [
    searches_a_long_loop(),
    locates(:random_bytes, 1_000_000, 1_000_000),
    locates(:all_different, 1_000_000, 1_000_000),
    // These phrases nest about 3,000 deep.
    locates(:growing_prefixes, 20_000_000, 1000),
    searches(:growing_prefixes, 20_000_000),
  ]

  for shape in Shape.all { checks.push(searches(shape, 2_000_000)) }
  if checks.has(false) { 1 } else { 0 }
}
