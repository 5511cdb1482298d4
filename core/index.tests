import random

test "it agrees with a list, however many keys share a hash" (seed: u32) {
  hash_count = each(1, 5, 1000)
  var rng = random.new(seed), index = Index.new(), keys = List<Int>()
  for _ in 0..200 {
    key = rng.below(100)
    hash = u64((key + seed) % hash_count)
    expect index.find(hash, id => keys[id] == key) == keys.find(key)
    if not keys.has(key) {
      index.add(hash)
      keys.push(key)
    }
  }
}

test "hashes that differ in only their low or high bits don't crowd together" {
  shift = each(0, 12, 32, 50)
  var index = Index.new()
  for key in 0..4000 { index.add(u64(key) << shift) }

  :narrow(slots) = index.slots else panic("there are few keys")
  var detours = 0
  for at, slot in slots {
    if slot != vacant {
      detours += (at - home(index.hashes[slot - 1], slots.size)) & (slots.size - 1)
    }
  }

  expect detours < 4000
}

test "it still finds every key once their ids need wider slots" {
  var index = Index.new()
  for key in 0..70_000 {
    index.add(u64(key))
    expect index.find(u64(key), id => id == key) == key
    expect index.find(u64(key / 2), id => id == key / 2) == key / 2
  }
}
