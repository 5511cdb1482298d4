// A hash table that finds a cell by the pair of entries that ends there. It uses linear probing.
//
// Only the newest cell is ever removed. No search for an older one passes over its slot, so
// removing it is just a matter of emptying that slot.

import ./word { Word }

const vacant = 0
const first_slot_count = 256

// The number of slots is a power of two, and more than any cell's position. So a slot has the
// position in the bits under `mask`, and room above for more of the hash, which settles most
// searches without reading a cell.
pub type Pairs<W: Word> { slots: List<W>, seed: u64 = 0 }

pub type Search = found(Int) | vacant(Int)

pub fn Pairs.new() -> Pairs<W> { Pairs { slots: vacant_slots(first_slot_count) } }

// An empty table of the same size and seed.
pub fn Pairs.widened<W: Word, V: Word>(self) -> Pairs<V> {
  Pairs { slots: vacant_slots(@slots.size), seed: @seed }
}

fn vacant_slots<W: Word>(count: Int) -> List<W> { List.filled(count, W.of_int(vacant)) }

// The table has to be empty.
pub fn Pairs.set_seed(edit self, seed: u64) { @seed = seed }

// How many cells it should hold at most.
pub fn Pairs.capacity(self) -> Int { @slots.size / 2 }

pub fn Pairs.clear_and_grow(edit self) {
  slot_count = @slots.size * 2
  @slots = []  // This frees the old table before the new one is made.
  @slots = vacant_slots(slot_count)
}

pub inline fn Pairs.hash(
  self,
  first: Int,
  first_count: Int,
  second: Int,
  second_count: Int,
) -> u64 {
  once = fold_multiply(entry_bits(first, first_count) ^ @seed, 0xbf58_476d_1ce4_e5b9)
  fold_multiply(once ^ entry_bits(second, second_count), 0x94d0_49bb_1331_11eb)
}

fn entry_bits(item: Int, count: Int) -> u64 { u64.wrap(item) +% u64.wrap(count).rotate_left(32) }

fn fold_multiply(a: u64, b: u64) -> u64 { (a *% b) ^ a.mul_high(b) }

// Returns the cell that was added with this hash and passes the test, or else a slot for it.
pub inline fn Pairs.search(self, hash: u64, matches: fn(Int) -> Bool) -> Search {
  tag = @tag(hash)
  var slot = @home(hash)
  while @slots[slot].int() != vacant {
    cell = @slots[slot].int() ^ tag
    if cell <= @mask() and matches(cell) { return :found(cell) }
    slot = (slot + 1) & @mask()
  }

  :vacant(slot)
}

// Returns a slot for a pair that's known to be new.
pub inline fn Pairs.vacancy(self, hash: u64) -> Int {
  var slot = @home(hash)
  while @slots[slot].int() != vacant { slot = (slot + 1) & @mask() }
  slot
}

pub inline fn Pairs.put(edit self, slot: Int, hash: u64, cell: Int) {
  @slots[slot] = W.of_int(@tag(hash) | cell)
}

pub inline fn Pairs.remove_newest(edit self, slot: Int) { @slots[slot] = W.of_int(vacant) }

fn Pairs.mask(self) -> Int { @slots.size - 1 }

fn Pairs.home(self, hash: u64) -> Int { Int.wrap(hash) & @mask() }

fn Pairs.tag(self, hash: u64) -> Int { Int(hash >> (65 - W.bits)) & ~@mask() }

// How many cells it holds. This looks at every slot.
pub fn Pairs.count(self) -> Int { @slots.count(slot => slot.int() != vacant) }
