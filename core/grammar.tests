import random

test "the cells are the top level, with each phrase written out at its first use" {
  var grammar = Grammar<Int>.new()
  for symbol in "xabcabcabcyab".bytes { grammar.append(symbol) }
  cells = grammar.cells[1..].map(cell => {
    item = if is_phrase(cell.item) { "#" } else { "{Char(u8(id_of(cell.item)))}" }
    "{item}{cell.count}"
  })

  expect cells.join(" ") == "x1 a1 b1 c1 #2 y1 #1"
  expect grammar.phrases[1..].map(phrase => (phrase.start, phrase.end)) == [(2, 5), (2, 4)]
}

test "nothing is left behind by a rewrite" (seed: u32) {
  var rng = random.new(seed), grammar = Grammar<Int>.new()
  for _ in 0..500 { grammar.append(Size(rng.below(3))) }

  var entries = 0
  for id in 0..grammar.id_limit() {
    var range = grammar.range_of(id)
    while grammar.next_entry(edit range) is not none { entries += 1 }
    expect id == top or grammar.uses_of(id) >= 2
  }

  // Each entry is a cell or a first use, and the placeholder counts as a repeat cell.
  repeats = grammar.cells.count(cell => cell.edge == repeat)
  expect entries == grammar.cells.size - repeats + grammar.id_limit() - 1

  // The table has each settled cell that still makes a pair, and no cell that's gone.
  settled = grammar.cells.size - 1
  var paired = 0
  for at in 1..settled { paired += Int(grammar.are_neighbors(at)) }
  expect paired <= grammar.pairs.count() < settled
}

// All that a grammar stores, but for the table of pairs and the slots in it.
fn contents(grammar: Grammar<Int>) -> (List<Cell>, List<Phrase>, Int) {
  cells = grammar.cells.map(cell => {
    Cell { ..cell, edge: if cell.edge % 4 == 0 { middle } else { cell.edge } }
  })

  (cells, grammar.phrases, grammar.size)
}

test "without its last cell, a grammar is as it was, and goes on as it would have" (seed: u32) {
  var rng = random.new(seed), grammar = Grammar<Int>.new(), earlier: List<Grammar<Int>> = []
  for _ in 0..400 {
    earlier.push(grammar)
    var undisturbed = copy grammar
    for _ in 0..rng.below(12) {
      if grammar.cells.size > 2 and rng.chance(0.1) {
        grammar.remove_last_cell()
        undisturbed = copy try earlier.last_where(was => was.cells.size == grammar.cells.size)
        expect contents(grammar) == contents(undisturbed)
      }
    }

    is_symbol = grammar.id_limit() == 1 or rng.chance(0.9)
    id = rng.below(if is_symbol { 3 } else { grammar.id_limit() - 1 })
    item = if is_symbol { symbol_item(Size(id)) } else { phrase_item(id + 1) }
    count = 1 + Int(rng.chance(0.1))
    grammar.append_entry(item, count)
    undisturbed.append_entry(item, count)
    expect contents(grammar) == contents(undisturbed)
  }
}

test "a loop that keeps running needs no more memory" {
  var grammar = Grammar<Int>.new(), sizes = List<(Int, Int, Int)>()
  for _ in 0..2 {
    for _ in 0..1000 {
      for symbol in [0, 1, 2, 1, 2, 3, 3, 4] { grammar.append(Size(symbol)) }
    }

    sizes.push((grammar.cells.size, grammar.phrases.size, grammar.pairs.count()))
  }

  expect sizes[0] == sizes[1]
}

test "cells that no longer make a pair don't pile up in its search" {
  var grammar = Grammar<Int>.new()
  for fresh in 2..3000 by 3 {
    for symbol in [fresh, 0, 1, fresh + 1, fresh, 0, fresh + 2] { grammar.append(Size(symbol)) }
    hash = grammar.pairs.hash(symbol_item(0), 1, symbol_item(1), 1)
    var search = grammar.pairs.search(hash), candidates = 0
    while grammar.pairs.next_slot(edit search, hash) is not none { candidates += 1 }
    expect candidates <= 4
  }
}
