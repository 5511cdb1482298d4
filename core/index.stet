// A hash table that numbers keys, which are kept elsewhere. The caller supplies each key's hash and
// says which id matches it, which a Map can't do with functions that arrive with each call.
//
// It uses linear probing. While it's small it's kept sparse, so the first slot is usually right.

import ./word { Word, fold_multiply }

const vacant = 0
const first_slot_count = 256
const most_narrow_keys = 0xffff

// A slot holds one more than an id. The number of slots is a power of two.
type Slots = narrow(List<u16>) | wide(List<Int>)

// An id is a position in `hashes`. The slots are made again when there are more than `capacity`.
pub type Index { slots: Slots, hashes: List<u64>, capacity: Int }

pub fn Index.new() -> Index {
  var index = Index { slots: :narrow([]), hashes: [], capacity: 0 }
  index.hashes.reserve(32)
  index.make_slots(first_slot_count)
  index
}

// Returns the id that was added with this hash and passes the test.
pub inline fn Index.find(self, hash: u64, matches: fn(Int) -> Bool) -> Int? {
  claim if result is some(id) { matches(id) }

  match @slots {
    :narrow(slots) => search(slots, @hashes, hash, matches)
    :wide(slots) => search(slots, @hashes, hash, matches)
  }
}

inline fn search<W: Word>(slots: [W], hashes: [u64], hash: u64, matches: fn(Int) -> Bool) -> Int? {
  claim if result is some(id) { matches(id) }

  var at = home(hash, slots.size)
  while slots[at].int() != vacant {
    id = slots[at].int() - 1
    if hashes[id] == hash and matches(id) { return id }
    at = (at + 1) & (slots.size - 1)
  }

  none
}

pub inline fn Index.prefetch_slot(self, hash: u64) {
  match @slots {
    :narrow(slots) => slots.prefetch(home(hash, slots.size))
    :wide(slots) => slots.prefetch(home(hash, slots.size))
  }
}

// Returns the id that a search will try first, or -1, and prefetches what it needs for that.
pub inline fn Index.prefetch_first_id(self, hash: u64) -> Int {
  id = match @slots {
    :narrow(slots) => Int(slots[home(hash, slots.size)]) - 1
    :wide(slots) => slots[home(hash, slots.size)] - 1
  }

  @hashes.prefetch(id)
  id
}

// Gives the next id to a key with this hash.
pub fn Index.add(edit self, hash: u64) {
  @hashes.push(hash)
  if @hashes.size > @capacity { return @make_slots(@slot_count() * 2) }
  match edit @slots {
    :narrow(slots) => place(edit slots, hash, @hashes.size - 1)
    :wide(slots) => place(edit slots, hash, @hashes.size - 1)
  }
}

fn Index.make_slots(edit self, count: Int) {
  @slots = :narrow([])  // This frees the old table before the new one is made.
  if @hashes.size <= most_narrow_keys {
    (@slots, @capacity) = (:narrow(filled_slots(@hashes, count)), min(count / 4, most_narrow_keys))
  } else {
    (@slots, @capacity) = (:wide(filled_slots(@hashes, count)), count / 8 * 5)
  }
}

fn Index.slot_count(self) -> Int {
  match @slots {
    :narrow(slots) => slots.size
    :wide(slots) => slots.size
  }
}

// Keys that came early are likely to be common, and going in order gives them their first choice.
fn filled_slots<W: Word>(hashes: [u64], count: Int) -> List<W> {
  var slots = List.filled(count, W.of_int(vacant))
  for id, hash in hashes {
    if hashes.get(id + 16) is some(later) { slots.prefetch(home(later, count)) }
    place(edit slots, hash, id)
  }

  slots
}

inline fn place<W: Word>(edit slots: [W], hash: u64, id: Int) {
  var at = home(hash, slots.size)
  while slots[at].int() != vacant { at = (at + 1) & (slots.size - 1) }
  slots[at] = W.of_int(id + 1)
}

// The slot where a search starts. Hashes that differ in only a few bits, such as aligned addresses,
// are spread out first.
fn home(hash: u64, slot_count: Int) -> Int {
  spread = fold_multiply(hash, 0xbf58_476d_1ce4_e5b9) *% 0x94d0_49bb_1331_11eb
  Int(spread.mul_high(u64(slot_count)))
}
