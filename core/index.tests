import random

test "it agrees with a Set, however many keys share a hash" (seed: u32) {
  hash_count = each(1, 5, 1000)
  var rng = random.new(seed), index = Index.new(), model = Set<Int>()
  for _ in 0..200 {
    key = rng.below(40)
    hash = u64((key + seed) % hash_count)
    if rng.chance(0.6) {
      expected: Int? = if model.has(key) { key } else { none }
      expect index.find_or_add(hash, key, id => id == key) == expected
      model.add(key)
    } else {
      index.remove(hash, key)
      _ = model.swap_remove(key)
    }

    expect index.size == model.size
  }
}

test "hashes that differ in only their low or high bits don't crowd together" {
  shift = each(0, 12, 32, 50)
  var index = Index.new()
  for key in 0..4000 {
    _ = index.find_or_add(u64(key) << shift, key, id => id == key)
  }

  var detours = 0
  for at, slot in index.slots {
    if slot.id != vacant { detours += index.distance(index.home(slot.hash), at) }
  }

  expect detours < index.size
}
