// A hash table that numbers keys, which are kept elsewhere. The caller supplies each key's hash and
// says which id matches it, which a Map can't do with functions that arrive with each call.
//
// It uses linear probing. While it's small it's kept sparse, so the first slot is usually right.

import ./word { Word, fold_multiply }

const vacant = 0
const first_slot_count = 256
const most_narrow_keys = 0xffff

// A slot holds one more than an id. The number of slots is a power of two.
type Slots = narrow(List<u16>) | wide(List<Int>)

// An id is a position in `hashes`. The slots are made again when there are more than `capacity`.
pub type Index { slots: Slots, pub readonly hashes: List<u64>, capacity: Int }
  claim @slots.hold(@hashes)

spec fn Slots.hold(self, hashes: [u64]) -> Bool {
  match self {
    :narrow(slots) => holds(slots, hashes)
    :wide(slots) => holds(slots, hashes)
  }
}

// A search for each id's hash comes to that id before it comes to a vacant slot.
spec fn holds<W: Word>(slots: [W], hashes: [u64]) -> Bool {
  is_power_of_two(slots.size) and every id, hash in hashes { leads_to(slots, hash, id) }
}

spec fn leads_to<W: Word>(slots: [W], hash: u64, id: Int) -> Bool {
  any at in 0..slots.size {
    slots[at].int() == id + 1 and is_filled_up_to(slots, hash, at)
  }
}

spec fn is_filled_up_to<W: Word>(slots: [W], hash: u64, end: Int) -> Bool {
  every at in 0..slots.size {
    if is_on_the_way(home(hash, slots.size), at, end) { slots[at].int() != vacant }
  }
}

// Whether a walk from `start`, which wraps around, passes `at` before it gets to `end`.
spec fn is_on_the_way(start: Int, at: Int, end: Int) -> Bool {
  if start <= end { start <= at < end } else { start <= at or at < end }
}

spec fn is_power_of_two(count: Int) -> Bool { 0 < count <= 1 << 62 and (count & (count - 1)) == 0 }

pub fn Index.new() -> Index {
  claim result.hashes.is_empty()

  var hashes = List<u64>()
  hashes.reserve(32)
  (slots, capacity) = make_slots(hashes, first_slot_count)
  Index { slots, hashes, capacity }
}

// Returns the id that was added with this hash and passes the test.
pub inline fn Index.find(self, hash: u64, matches: fn(Int) -> Bool) -> Int? {
  claim if result is some(id) { matches(id) }
  claim if result is none {
    every id, known in @hashes { known != hash or not matches(id) }
  }

  match @slots {
    :narrow(slots) => search(slots, @hashes, hash, matches)
    :wide(slots) => search(slots, @hashes, hash, matches)
  }
}

inline fn search<W: Word>(slots: [W], hashes: [u64], hash: u64, matches: fn(Int) -> Bool) -> Int? {
  proved require holds(slots, hashes)
  claim if result is some(id) { matches(id) }
  claim if result is none {
    every id, known in hashes { known != hash or not matches(id) }
  }

  var at = home(hash, slots.size)
  while slots[at].int() != vacant {
    invariant every passed in 0..slots.size {
      other = slots[passed].int() - 1
      if is_on_the_way(home(hash, slots.size), passed, at) and 0 <= other < hashes.size {
        hashes[other] != hash or not matches(other)
      }
    }

    id = slots[at].int() - 1
    if hashes[id] == hash and matches(id) { return id }
    at = slot_after(at, slots.size)
  }

  none
}

pub inline fn Index.prefetch_slot(self, hash: u64) {
  match @slots {
    :narrow(slots) => slots.prefetch(home(hash, slots.size))
    :wide(slots) => slots.prefetch(home(hash, slots.size))
  }
}

// Returns the id that a search will try first, or -1, and prefetches what it needs for that.
pub inline fn Index.prefetch_first_id(self, hash: u64) -> Int {
  id = match @slots {
    :narrow(slots) => Int(slots[home(hash, slots.size)]) - 1
    :wide(slots) => slots[home(hash, slots.size)] - 1
  }

  @hashes.prefetch(id)
  id
}

// Gives the next id to a key with this hash.
pub fn Index.add(edit self, hash: u64) {
  claim @hashes == old @hashes + [hash]

  @hashes.push(hash)
  if @hashes.size > @capacity {
    count = @slots.count() * 2
    @slots = :narrow([])  // This frees the old table before the new one is made.
    (@slots, @capacity) = make_slots(@hashes, count)
    return
  }

  match edit @slots {
    :narrow(slots) => place(edit slots, hash, @hashes.size - 1)
    :wide(slots) => place(edit slots, hash, @hashes.size - 1)
  }
}

// Returns the slots, and their capacity.
fn make_slots(hashes: [u64], count: Int) -> (Slots, Int) {
  proved require is_power_of_two(count)
  claim result.0.hold(hashes)

  if hashes.size <= most_narrow_keys {
    (:narrow(filled_slots(hashes, count)), min(count / 4, most_narrow_keys))
  } else {
    (:wide(filled_slots(hashes, count)), count / 8 * 5)
  }
}

fn Slots.count(self) -> Int {
  match self {
    :narrow(slots) => slots.size
    :wide(slots) => slots.size
  }
}

// Keys that came early are likely to be common, and going in order gives them their first choice.
fn filled_slots<W: Word>(hashes: [u64], count: Int) -> List<W> {
  proved require is_power_of_two(count)
  claim holds(result, hashes)

  var slots = List.filled(count, W.of_int(vacant))
  for id, hash in hashes {
    // Placing an id moves no other.
    invariant holds(slots, hashes[..id])

    if hashes.get(id + 16) is some(later) { slots.prefetch(home(later, count)) }
    place(edit slots, hash, id)
  }

  slots
}

inline fn place<W: Word>(edit slots: [W], hash: u64, id: Int) {
  proved require is_power_of_two(slots.size), id >= 0
  claim leads_to(slots, hash, id)
  claim every at in 0..slots.size {
    if (old slots)[at].int() != vacant { slots[at] == (old slots)[at] }
  }

  var at = home(hash, slots.size)
  while slots[at].int() != vacant {
    invariant is_filled_up_to(slots, hash, at)

    at = slot_after(at, slots.size)
  }

  slots[at] = W.of_int(id + 1)
}

inline fn slot_after(at: Int, slot_count: Int) -> Int {
  proved require is_power_of_two(slot_count), 0 <= at < slot_count
  claim result == if at + 1 == slot_count { 0 } else { at + 1 }

  (at + 1) & (slot_count - 1)
}

// The slot where a search starts. Hashes that differ in only a few bits, such as aligned addresses,
// are spread out first.
fn home(hash: u64, slot_count: Int) -> Int {
  spread = fold_multiply(hash, 0xbf58_476d_1ce4_e5b9) *% 0x94d0_49bb_1331_11eb
  Int(spread.mul_high(u64(slot_count)))
}
