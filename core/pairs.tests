import random

test "it agrees with a stack, however many cells share a hash or a pair" (seed: u32) {
  hash_count = each(1, 5, 1000)
  var rng = random.new(seed), pairs = Pairs<u16>.new()
  var keys: List<Int?> = [none], slots: List<Int> = [no_slot]
  pairs.skip_cell()
  for _ in 0..200 {
    key = rng.below(40)
    hash = pairs.hash((key + seed) % hash_count, 1, 0, 1)
    while pairs.unwritten < pairs.size { pairs.write_next(slots[pairs.unwritten]) }
    var search = pairs.search(hash), found: Int? = none
    while found is none and pairs.next_slot(edit search, hash) is some(slot) {
      if keys[pairs.cell(slot)] == key { found = pairs.cell(slot) }
    }

    expect found == keys.find_last_where(known => known == key)
    keys.push(key)
    if found is some(cell) {
      expect pairs.glance(hash) is not :absent
      pairs.cover(slots[cell])
      slots.push(slots[cell])
    } else {
      slots.push(pairs.claim_slot(hash, proof_only(Pair { left: (key, 1), right: (0, 1) })))
    }

    while rng.chance(0.3) and slots.size > 1 {
      pairs.release_newest(try slots.pop())
      _ = keys.pop()
    }

    expect pairs.count() == Set.of(slots).size - 1
  }
}

test "pairs that were chosen to collide under one seed don't under another" {
  var pairs = empty_pairs<u16>(256, 0), crowded = List<(Int, Int)>()
  for first in 0..200 {
    for second in 0..200 {
      if pairs.home(pairs.hash(first, 1, second, 1)) == 0 { crowded.push((first, second)) }
    }
  }

  pairs.set_seed(1)
  homes = crowded.map(((first, second)) => pairs.home(pairs.hash(first, 1, second, 1)))
  expect crowded.size > 100
  expect Set.of(homes).size > crowded.size / 2
}

test "pairs are spread out even if their counts differ only above 32 bits, or make up for that" {
  (first_step, second_step) = each((1 << 32, -1), (-1, 1 << 32), (1 << 32, 0), (0, 1 << 32))
  pairs = empty_pairs<Int>(256, 1)
  homes = List.filled_by(200, at => {
    pairs.home(pairs.hash(1, 200 + at * first_step, 3, 200 + at * second_step))
  })

  expect Set.of(homes).size > homes.size / 2
}
