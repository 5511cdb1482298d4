// Floats as symbols, compared in the ways that README.md shows.

import sequitur { Summary }

// By value: -0.0 is the same as 0.0, and each NaN is a new symbol that no search finds.
fn same_value(a: F64, b: F64) -> Bool { a == b }

fn hash_value(x: F64) -> u64 {
  if x == 0.0 { 0 } else { x.bits() }
}

// Bit for bit: the two zeros differ, NaNs are folded and found, and floats come back exactly.
fn same_bits(a: F64, b: F64) -> Bool { a.bits() == b.bits() }

fn hash_bits(x: F64) -> u64 { x.bits() }

const readme: [u8] = embed "../README.md"
const this_file: [u8] = embed "floats.tests"

test "README.md shows the functions above" {
  example =
    try readme.utf8_lossy().split_text("```stet\n").first_where(code => code.contains("F64"))
  expect this_file.contains(example.cut_text("```").0)
}

type Way = by_value | bit_for_bit

fn find(way: Way, input: [F64], sought: F64) -> List<Int> {
  match way {
    :by_value => search(input, sought, same_value, hash_value)
    :bit_for_bit => search(input, sought, same_bits, hash_bits)
  }
}

fn search(
  input: [F64],
  sought: F64,
  equal: fn(F64, F64) -> Bool,
  hash: fn(F64) -> u64,
) -> List<Int> {
  var summary = Summary<F64>.new()
  summary.extend(input, equal, hash)
  summary.search([sought], equal, hash).positions().list()
}

test "the two zeros are one value, and NaN is only found bit for bit" {
  nan = 0.0 / 0.0
  input = [0.0, -0.0, nan, 0.0, -0.0, nan]
  expect find(:by_value, input, 0.0) == [0, 1, 3, 4]
  expect find(:by_value, input, nan).is_empty()
  expect find(:bit_for_bit, input, 0.0) == [0, 3]
  expect find(:bit_for_bit, input, -0.0) == [1, 4]
  expect find(:bit_for_bit, input, nan) == [2, 5]
}

test "by value, the first zero to arrive stands for both" {
  var summary = Summary<F64>.new()
  summary.extend([-0.0, 0.0, 1.0, 0.0], same_value, hash_value)
  expect summary.entries().map(entry => entry.count) == [2, 1, 1]
  expect summary.expand().map(x => x.bits()) == [-0.0, -0.0, 1.0, -0.0].map(x => x.bits())
}

test "bit for bit, a run of NaN is one entry" {
  (nan, count) = (0.0 / 0.0, 1_000_000_000_000)
  var summary = Summary<F64>.new()
  summary.push_run(nan, count, same_bits, hash_bits)
  expect summary.entries().map(entry => entry.count) == [count]
  expect summary.search([nan, nan], same_bits, hash_bits).count() == 999_999_999_999
}

test "each way finds what a scan does" (drawn: List<F64>, way: Way) {
  input = drawn.flat_map(x => [x, -x])
  for sought in input {
    is_match =
      input.map(x => if way is :by_value { x == sought } else { x.bits() == sought.bits() })
    expect find(way, input, sought)
      == List.filled_by(input.size, at => at).filter(at => is_match[at])
  }
}

test "a symbol that isn't equal to itself comes back each time" {
  var summary = Summary<F64>.new()
  summary.extend([0.0 / 0.0, 1.0, 0.0 / 0.0], same_value, hash_value)
  expect summary.expand().map(x => x.is_nan()) == [true, false, true]
}

test "a NaN isn't compared with every earlier one" {
  readings = List.filled_by(2000, at => if at % 10 == 0 { 0.0 / 0.0 } else { F64(at % 10) })
  var summary = Summary<F64>.new(), comparisons = 0
  summary.extend(readings, (a, b) => {
    comparisons += 1
    a == b
  }, hash_value)

  expect comparisons <= readings.size
}

test "a run of NaN is stored copy by copy" {
  var summary = Summary<F64>.new()
  summary.push_run(0.0 / 0.0, 3, same_value, hash_value)
  summary.push_run(1.0, 2, same_value, hash_value)
  expect summary.size() == 5
  expect summary.describe(x => "{x}") == "top = NaN NaN NaN 1^2"
}

test "a NaN matches nothing" {
  nan = 0.0 / 0.0
  var summary = Summary<F64>.new()
  summary.extend([1.0, nan, 1.0, nan], same_value, hash_value)
  expect summary.search([1.0], same_value, hash_value).positions().list() == [0, 2]
  expect summary.search([1.0, nan], same_value, hash_value).count() == 0
}

test "a NaN is covered by itself alone" {
  var summary = Summary<F64>.new()
  summary.extend([1.0, 0.0 / 0.0, 1.0, 0.0 / 0.0], same_value, hash_value)
  [cover] = summary.locator().covering(3) else panic("there's one cover")
  expect cover.item is :symbol(symbol) and symbol.is_nan()
  expect (cover.count, cover.copy_number, cover.start) == (1, 0, 3)
}
