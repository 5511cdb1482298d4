// A hash table of ids, whose keys are kept elsewhere. The caller supplies each key's hash and says
// which id matches it, which a Map can't do with functions that arrive with each call.
//
// It uses linear probing, and is never more than three quarters full.

const vacant = -1
const first_capacity = 8

// The hash has been through `scramble`.
type Slot { hash: u64 = 0, id: Int = vacant }

// The number of slots is a power of two.
pub type Index {
  slots: List<Slot> = List.filled(first_capacity, Slot {}),
  pub readonly size: Size = 0,
}

pub fn Index.new() -> Index { Index {} }

// Returns the id that was added with this hash and passes the test. If there isn't one, it adds
// new_id and returns none.
pub fn Index.find_or_add(edit self, hash: u64, new_id: Size, matches: fn(Int) -> Bool) -> Int? {
  claim if result is some(id) { matches(id) }

  scrambled = scramble(hash)
  var at = @home(scrambled)
  while @slots[at].id != vacant {
    slot = @slots[at]
    if slot.hash == scrambled and matches(slot.id) { return slot.id }
    at = @after(at)
  }

  @slots[at] = Slot { hash: scrambled, id: new_id }
  @size += 1
  if @size * 4 > @slots.size * 3 { @grow() }
  none
}

// Removes an id that was added with this hash, or does nothing if it isn't there.
pub fn Index.remove(edit self, hash: u64, id: Size) {
  var gap = @home(scramble(hash))
  while @slots[gap].id != id {
    if @slots[gap].id == vacant { return }
    gap = @after(gap)
  }

  // A search stops at a vacant slot, so each later id whose search crosses the gap moves into it.
  var at = @after(gap)
  while @slots[at].id != vacant {
    if @distance(@home(@slots[at].hash), at) >= @distance(gap, at) {
      @slots[gap] = @slots[at]
      gap = at
    }

    at = @after(at)
  }

  @slots[gap] = Slot {}
  @size -= 1
}

fn Index.grow(edit self) {
  capacity = @slots.size * 2
  for slot in replace(edit @slots, List.filled(capacity, Slot {})) {
    if slot.id == vacant { continue }
    var at = @home(slot.hash)
    while @slots[at].id != vacant { at = @after(at) }
    @slots[at] = slot
  }
}

// The slot where the search for a scrambled hash starts.
fn Index.home(self, scrambled: u64) -> Int { Int(scrambled & u64(@slots.size - 1)) }

fn Index.after(self, at: Int) -> Int { (at + 1) & (@slots.size - 1) }

// How many steps a search takes from one slot to another, wrapping around at the end.
fn Index.distance(self, start: Int, end: Int) -> Int { (end - start) & (@slots.size - 1) }

// Spreads every bit of a number over all the others, so that hashes which differ in only a few
// bits, such as aligned addresses, don't crowd together. This is SplitMix64's last step, which
// never gives two numbers the same result.
pub fn scramble(number: u64) -> u64 {
  once = (number ^ (number >> 30)) *% 0xbf58_476d_1ce4_e5b9
  twice = (once ^ (once >> 27)) *% 0x94d0_49bb_1331_11eb
  twice ^ (twice >> 31)
}
