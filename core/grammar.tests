import random

test "the work for each symbol is bounded, on average" (seed: u32) {
  letters = each(2, 3, 20)
  var rng = random.new(seed), grammar = Grammar.new(), checks = 0
  for _ in 0..500 {
    grammar.add_last_entry(Size(rng.below(letters)))
    while grammar.unchecked.pop() is some(node) {
      grammar.check_pair(node)
      checks += 1
    }
  }

  // A symbol queues one pair, and allows two rewrites that each queue at most four.
  expect checks <= 9 * 500
}

test "nothing is left behind by a rewrite" (seed: u32) {
  var rng = random.new(seed), grammar = Grammar.new()
  for _ in 0..500 { grammar.append(Size(rng.below(3))) }

  entries = grammar.nodes.count(node => node.count > 0)
  heads = grammar.phrases.size - grammar.spare_phrases.size
  expect grammar.nodes.size == entries + heads + grammar.spare_nodes.size
  expect grammar.pairs.size == entries - heads
}

test "a loop that keeps running needs no more memory" {
  var grammar = Grammar.new(), sizes = List<(Int, Int, Int)>()
  for _ in 0..2 {
    for _ in 0..1000 {
      for symbol in [0, 1, 2, 1, 2, 3, 3, 4] { grammar.append(Size(symbol)) }
    }

    sizes.push((grammar.nodes.size, grammar.phrases.size, grammar.pairs.size))
  }

  expect sizes[0] == sizes[1]
}

test "pairs that were chosen to collide under one seed don't under another" {
  var crowded = List<Pair>()
  for first_code in 0..200 {
    for second_code in 0..200 {
      pair = Pair { first_code, first_count: 1, second_code, second_count: 1 }
      if home(pair, 0) == 0 { crowded.push(pair) }
    }
  }

  expect crowded.size > 100
  expect Set.of(crowded.map(pair => home(pair, 1))).size > crowded.size / 2
}

// Where a pair belongs in an index of 256 slots.
fn home(pair: Pair, seed: u64) -> u64 { scramble(pair_hash(pair, seed)) % 256 }
