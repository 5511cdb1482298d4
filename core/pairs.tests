import random

test "it agrees with a stack, however many cells share a hash" (seed: u32) {
  hash_count = each(1, 5, 1000)
  var rng = random.new(seed), pairs = Pairs<i16>.new(), keys: List<Int> = [-1], slots = List<Int>()
  for _ in 0..200 {
    key = rng.below(40)
    hash = pairs.hash((key + seed) % hash_count, 1, 0, 1)
    match pairs.search(hash, cell => keys[cell] == key) {
      :found(cell) => expect keys.find(key) == cell
      :vacant(slot) => {
        expect not keys.has(key) and slot == pairs.vacancy(hash)
        pairs.put(slot, hash, keys.size)
        keys.push(key)
        slots.push(slot)
      }
    }

    while rng.chance(0.3) and slots.pop() is some(slot) {
      pairs.remove_newest(slot)
      _ = keys.pop()
    }

    expect pairs.count() == slots.size
  }
}

test "pairs that were chosen to collide under one seed don't under another" {
  var pairs = Pairs<i16>.new(), crowded = List<(Int, Int)>()
  for first in 0..200 {
    for second in 0..200 {
      if pairs.home(pairs.hash(first, 1, second, 1)) == 0 { crowded.push((first, second)) }
    }
  }

  pairs.set_seed(1)
  homes = crowded.map(((first, second)) => pairs.home(pairs.hash(first, 1, second, 1)))
  expect crowded.size > 100
  expect Set.of(homes).size > crowded.size / 2
}
