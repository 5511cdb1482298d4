// A hash table that finds a cell by the pair of entries that ends there.
//
// Slots come in groups of eight, which fill from the front and overflow into the next group. Each
// slot has a tag, which is a byte of its hash, and a group's tags are compared all at once. Most
// searches find nothing, and so only read the tags, which are a small part of the table.
//
// A cell that's released has to be the newest, so its slot can simply go back to what it was. An
// older one can be dropped, which leaves a mark that searches pass over and a new cell can take.

part pairs/claims

import ./word { Word, fit, fits, fold_multiply }

const group_size = 8
const first_group_count = 32
const low_bits: u64 = 0x0101_0101_0101_0101
const high_bits: u64 = 0x8080_8080_8080_8080

// A vacant slot's tag is 0, and a cell's is above this.
const dropped: u64 = 1

// A slot, above a bit for the tag that it had before it was claimed.
pub type Ticket = Int

pub fn slot_of(ticket: Ticket) -> Int { ticket >> 1 }

// The number of groups is a power of two. `capacity` is how many cells it should hold at most.
// `claims` has an item for each cell, oldest first.
pub type Pairs<W: Word> {
  tags: List<u64>,
  pub readonly cells: List<W>,
  pub readonly seed: u64,
  pub readonly capacity: Int,
  pub readonly claims: ProofOnly<List<Claim>> = proof_only([]),
}

// What a cell was given. It's live until it's dropped, and a cell that was skipped has no slot.
pub spec data Claim { hash: u64, ticket: Int, has_slot: Bool, is_live: Bool }

pub spec fn Claim.slot(self) -> Int { @ticket / 2 }

pub spec fn Pairs.is_valid(self) -> Bool {
  is_group_count(@tags.size)
    and @cells.size == group_size * @tags.size
    and 5 * @tags.size <= @capacity
    and holds_claims(@tags, @claims)
}

// Whether a search will come to a slot, if it's carried on.
pub spec fn Pairs.is_ahead(self, search: Search, hash: u64, slot: Int) -> Bool {
  is_ahead(@tags, search, hash, slot)
}

pub fn Pairs.new() -> Pairs<W> {
  claim result.is_valid(),
    result.claims.is_empty(),
    result.cells.size == first_group_count * group_size

  empty_pairs(first_group_count, 0)
}

fn empty_pairs<W: Word>(group_count: Int, seed: u64) -> Pairs<W> {
  claim if is_group_count(group_count) { result.is_valid() }
  claim result.claims.is_empty(), result.seed == seed, result.cells.size == group_count * group_size

  Pairs {
    tags: List.filled(group_count, u64(0)),
    cells: List.filled(group_count * group_size, fit<W>(0)),
    seed,
    capacity: group_count * cells_per_group(group_count),
  }
}

// Full groups make searches longer. Once the table is far larger than the cache, its memory and the
// work of growing it matter more.
fn cells_per_group(group_count: Int) -> Int {
  if group_count < 1 << 20 { 5 } else { 7 }
}

// An empty table of the same size and seed.
pub fn Pairs.widened<W: Word, V: Word>(self) -> Pairs<V> {
  claim if @is_valid() { result.is_valid() and result.cells.size == @cells.size }
  claim result.claims.is_empty(), result.seed == @seed

  empty_pairs(@tags.size, @seed)
}

// The table has to be empty.
pub fn Pairs.set_seed(edit self, seed: u64) { @seed = seed }

pub fn Pairs.clear_and_grow(edit self) {
  claim if (old self).is_valid() { @is_valid() and @cells.size == 2 * old @cells.size }
  claim @claims.is_empty(), @seed == old @seed

  group_count = @tags.size * 2
  (@tags, @cells) = ([], [])  // This frees the old table before the new one is made.
  self = empty_pairs(group_count, @seed)
}

pub inline fn Pairs.hash(
  self,
  first: Int,
  first_count: Int,
  second: Int,
  second_count: Int,
) -> u64 {
  claim result == seeded_hash<W>(@seed, first, first_count, second, second_count)

  seeded_hash<W>(@seed, first, first_count, second, second_count)
}

pub inline fn seeded_hash<W: Word>(
  seed: u64,
  first: Int,
  first_count: Int,
  second: Int,
  second_count: Int,
) -> u64 {
  var mixed = fold_multiply(side_by_side(first, second) ^ seed, 0xbf58_476d_1ce4_e5b9)

  // Counts this large overlap when they're side by side. Unless their upper halves were mixed in
  // first, runs could be chosen to collide under any seed.
  if W.bits == 64 and max(first_count, second_count) >= 1 << 32 {
    upper_halves = side_by_side(first_count >> 32, second_count >> 32)
    mixed = fold_multiply(mixed ^ upper_halves, 0xbf58_476d_1ce4_e5b9)
  }

  fold_multiply(mixed ^ side_by_side(first_count, second_count), 0x94d0_49bb_1331_11eb)
}

fn side_by_side(a: Int, b: Int) -> u64 { u64.wrap(a) +% u64.wrap(b).rotate_left(32) }

pub type Glance = absent | likely(Int) | unknown

pub inline fn Pairs.glance(self, hash: u64) -> Glance {
  claim if @is_valid() and result is :absent {
    every known in @claims { not known.is_live or known.hash != hash }
  }

  group = @home(hash)
  tags = @tags[group]
  proof if @is_valid() { search_covers_claims(@tags, @claims, hash) }
  matches = matching_bytes(tags, hash)
  if matches != 0 {
    return :likely(@cell(group * group_size + (matches.trailing_zeros() >> 3)))
  }

  if is_full(tags) { :unknown } else { :absent }
}

// Returns the slot that a glance would try, or a negative number. It doesn't branch on which.
pub inline fn Pairs.likely_slot(self, hash: u64) -> Int {
  Search { group, matches } = @search(hash)
  (group * group_size + (matches.trailing_zeros() >> 3)) | -Int(matches == 0)
}

pub inline fn Pairs.prefetch_tags(self, hash: u64) { @tags.prefetch(@home(hash)) }

pub inline fn Pairs.prefetch_slots(self, hash: u64) { @cells.prefetch(@home(hash) * group_size) }

pub inline fn Pairs.prefetch_slot(self, slot: Int) { @cells.prefetch(slot) }

// How far a search has got. `matches` has a bit for each slot of the group that's yet to be tried.
pub type Search { group: Int, matches: u64 }

pub inline fn Pairs.search(self, hash: u64) -> Search {
  claim if @is_valid() {
    every known in @claims {
      not known.is_live or known.hash != hash or @is_ahead(result, hash, known.slot())
    }
  }

  proof if @is_valid() { search_covers_claims(@tags, @claims, hash) }
  @search_group(@home(hash), hash)
}

inline fn Pairs.search_group(self, group: Int, hash: u64) -> Search {
  Search { group, matches: matching_bytes(@tags[group], hash) }
}

// Returns each slot that was claimed with this hash, and a few others.
pub inline fn Pairs.next_slot(self, edit search: Search, hash: u64) -> Int? {
  claim if @is_valid() {
    every slot in 0..@cells.size {
      if @is_ahead(old search, hash, slot) {
        result is some(found) and (found == slot or @is_ahead(search, hash, slot))
      }
    }
  }

  while search.matches == 0 {
    invariant if @is_valid() {
      every slot in 0..@cells.size {
        not @is_ahead(old search, hash, slot) or @is_ahead(search, hash, slot)
      }
    }

    proof if @is_valid() and 0 <= search.group < @tags.size { search_moves_on(@tags, search, hash) }
    if not is_full(@tags[search.group]) { return none }
    search = @search_group(@after(search.group), hash)
  }

  proof search_takes_a_match(@tags, search, hash)
  slot = search.group * group_size + (search.matches.trailing_zeros() >> 3)
  search.matches &= search.matches - 1
  slot
}

// Takes a slot for a new cell. Until the cell is written to it, it has whatever was there before.
pub inline fn Pairs.claim_slot(edit self, hash: u64) -> Ticket {
  claim if (old self).is_valid() { @is_valid() and 0 <= result < 2 * @cells.size }
  claim @claims == old @claims + [Claim { hash, ticket: result, has_slot: true, is_live: true }]

  var group = @home(hash)
  loop {
    invariant if @is_valid() { is_full_between(@tags, home_of(hash, @tags.size), group) }

    tags = @tags[group]
    free = zero_bytes(tags & ~low_bits)
    proof free_bytes_are_found(tags, hash)
    if free != 0 {
      shift = free.trailing_zeros() & 56
      old_tag = (tags >> shift) & 1
      @tags[group] = tags ^ ((tag_of(hash) ^ old_tag) <<% shift)
      ticket = group * group_size * 2 + (shift >> 2) + Int(old_tag)
      spec added = Claim { hash, ticket, has_slot: true, is_live: true }
      proof if (old self).is_valid() {
        group_is_retagged(old @tags, @tags, added.slot(), tag_of(hash))
        claiming_holds(old @tags, @tags, @claims, added)
      }

      @claims = proof_only(@claims + [added])
      return ticket
    }

    group = @after(group)
  }
}

// Notes that a new cell gets no slot. This and `forget_newest` only matter to proofs.
pub inline fn Pairs.skip_cell(edit self) {
  claim if (old self).is_valid() { @is_valid() }
  claim @claims == old @claims + [Claim { hash: 0, ticket: 0, has_slot: false, is_live: false }]

  @claims = proof_only(@claims + [Claim { hash: 0, ticket: 0, has_slot: false, is_live: false }])
}

pub inline fn Pairs.forget_newest(edit self) {
  claim if (old self).is_valid() { @is_valid() }
  claim @claims == (old @claims)[..max(old @claims.size - 1, 0)]

  @claims = proof_only(@claims[..max(@claims.size - 1, 0)])
}

pub inline fn Pairs.release_newest(edit self, ticket: Ticket) {
  spec is_newest = (old self).is_valid()
    and (old @claims).last() is some(newest)
    and newest.has_slot
    and newest.ticket == ticket

  claim if is_newest { @is_valid() }
  claim @claims == (old @claims)[..max(old @claims.size - 1, 0)]

  @set_tag(slot_of(ticket), u64(ticket & 1))
  @claims = proof_only(@claims[..max(@claims.size - 1, 0)])
}

pub fn Pairs.drop(edit self, slot: Int) {
  claim if (old self).is_valid() { @is_valid() }
  claim @claims.size == old @claims.size
  claim every at, was in old @claims {
    @claims[at] == Claim { ..was, is_live: was.is_live and was.slot() != slot }
  }

  // A search that's under way still finds the other slots.
  claim every search: Search {
    every hash: u64 {
      every other in 0..@cells.size {
        other == slot
          or not (old self).is_ahead(search, hash, other)
          or @is_ahead(search, hash, other)
      }
    }
  }

  @set_tag(slot, dropped)
  @claims =
    proof_only(@claims.map(was => Claim { ..was, is_live: was.is_live and was.slot() != slot }))
}

inline fn Pairs.set_tag(edit self, slot: Int, tag: u64) {
  proved require tag <= dropped
  claim is_retagged(old @tags, @tags, slot, tag)

  shift = (slot & 7) * 8
  edit tags = @tags[slot >> 3]
  tags = (tags & ~(u64(0xff) <<% shift)) | (tag <<% shift)
  proof {
    setting_changes_one_byte((old @tags)[slot / 8], slot % 8, tag)
  }
}

internal inline fn Pairs.write(edit self, slot: Int, cell: Int) {
  proved require fits<W>(cell)

  @cells[slot] = fit(cell)
}

pub inline fn Pairs.cell(self, slot: Int) -> Int { @cells[slot].int() }

fn Pairs.home(self, hash: u64) -> Int {
  claim if is_group_count(@tags.size) { result == home_of(hash, @tags.size) }

  Int.wrap(hash) & (@tags.size - 1)
}

fn Pairs.after(self, group: Int) -> Int {
  claim if is_group_count(@tags.size) and 0 <= group < @tags.size {
    result == group_after(group, @tags.size)
  }

  (group + 1) & (@tags.size - 1)
}

fn tag_of(hash: u64) -> u64 { max(hash >> 56, dropped + 1) }

fn is_full(tags: u64) -> Bool { tags >> 56 != 0 }

fn matching_bytes(tags: u64, hash: u64) -> u64 { zero_bytes(tags ^ (tag_of(hash) *% low_bits)) }

// Sets the top bit of each byte that's 0. It may do the same for a 1 that's just above such a byte.
fn zero_bytes(word: u64) -> u64 { (word -% low_bits) & ~word & high_bits }

// How many slots aren't vacant. This looks at every group.
pub fn Pairs.count(self) -> Int { @tags.sum(tags => tags.bit_width().ceil_div(8)) }
