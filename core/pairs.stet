// A hash table that finds the latest cell to end a pair of entries.
//
// Slots come in groups of eight, which fill from the front and overflow into the next group. Each
// slot has a tag, which is a byte of its hash, and a group's tags are compared all at once. Most
// searches find nothing, and so only read the tags, which are a small part of the table.
//
// Cells come and go as on a stack, so releasing one puts the table back as it was. Any number of
// them may end the same pair. Those share a slot, and each covers the one before until it's
// released.

part pairs/claims

import ./layout { Pair }
import ./word { Word, fit, fits, fold_multiply }

const group_size = 8
const first_group_count = 32
const low_bits: u64 = 0x0101_0101_0101_0101
const high_bits: u64 = 0x8080_8080_8080_8080

pub const no_slot = -1

type Cover { cell: Int, covered: Int }

// The number of groups is a power of two. A slot that's vacant has 0 for its tag and its cell.
// `capacity` is how many cells it should hold at most.
pub type Pairs<W: Word> {
  tags: List<u64>,
  pub readonly cells: List<W>,
  covers: List<Cover> = [],
  // The cells that it has been given are those before this one.
  pub readonly size: Int = 0,
  // The cells from here on haven't been written to their slots yet.
  pub readonly unwritten: Int = 0,
  pub readonly seed: u64,
  pub readonly capacity: Int,
  pub readonly claims: ProofOnly<List<Claim>> = proof_only([]),
}
  claim @size == @claims.size

// What a cell was given. `covered` is the cell that had its slot before, or 0.
pub spec data Claim { pair: Pair, hash: u64, slot: Int, covered: Int = 0 }

pub spec fn Pairs.is_valid(self) -> Bool {
  is_group_count(@tags.size)
    and @cells.size == group_size * @tags.size
    and 5 * @tags.size <= @capacity
    and 0 <= @unwritten <= @size
    and holds_claims(@tags, @claims)
    and shares_slots(@claims)
    and holds_cells(@cells, @claims, @unwritten)
    and holds_covers(@covers, @claims)
}

// Whether a cell has a slot, and no later one ends the same pair.
pub spec fn Pairs.is_latest(self, at: Int) -> Bool {
  0 < at < @size
    and @claims[at].slot != no_slot
    and every later in at + 1..@size { not @claims[later].is_for(@claims[at].pair) }
}

// Whether a slot is that of the cells which end a pair, and has the latest of them.
pub spec fn Pairs.has_pair(self, slot: Int, pair: Pair) -> Bool {
  if not (0 <= slot < @cells.size) { return false }
  at = @cells[slot].int()
  @is_latest(at)
    and @claims[at].pair == pair
    and every known in @claims { not known.is_for(pair) or known.slot == slot }
}

// Whether it's an earlier table with one more cell, which has a slot.
pub spec fn Pairs.has_claimed(self, earlier: Pairs<W>, added: Claim) -> Bool {
  @is_valid() and 0 <= added.slot < @cells.size and @claims == earlier.claims + [added]
}

pub spec fn Claim.is_for(self, pair: Pair) -> Bool { @slot != no_slot and @pair == pair }

// Whether a search will come to a slot, if it's carried on.
pub spec fn Pairs.is_ahead(self, search: Search, hash: u64, slot: Int) -> Bool {
  is_ahead(@tags, search, hash, slot)
}

pub fn Pairs.new() -> Pairs<W> {
  claim result.is_valid(), result.size == 0, result.cells.size == first_group_count * group_size

  empty_pairs(first_group_count, 0)
}

fn empty_pairs<W: Word>(group_count: Int, seed: u64) -> Pairs<W> {
  claim if is_group_count(group_count) { result.is_valid() }
  claim result.size == 0, result.seed == seed, result.cells.size == group_count * group_size

  Pairs {
    tags: List.filled(group_count, u64(0)),
    cells: List.filled(group_count * group_size, fit<W>(0)),
    seed,
    capacity: group_count * cells_per_group(group_count),
  }
}

// Full groups make searches longer. Once the table is far larger than the cache, its memory and the
// work of growing it matter more.
fn cells_per_group(group_count: Int) -> Int {
  if group_count < 1 << 20 { 5 } else { 7 }
}

// An empty table of the same size and seed.
pub fn Pairs.widened<W: Word, V: Word>(self) -> Pairs<V> {
  claim if @is_valid() { result.is_valid() and result.cells.size == @cells.size }
  claim result.size == 0, result.seed == @seed

  empty_pairs(@tags.size, @seed)
}

// The table has to be empty.
pub fn Pairs.set_seed(edit self, seed: u64) { @seed = seed }

pub fn Pairs.clear_and_grow(edit self) {
  claim if (old self).is_valid() { @is_valid() and @cells.size == 2 * old @cells.size }
  claim @size == 0, @seed == old @seed

  group_count = @tags.size * 2
  (@tags, @cells) = ([], [])  // This frees the old table before the new one is made.
  self = empty_pairs(group_count, @seed)
}

pub inline fn Pairs.hash(
  self,
  first: Int,
  first_count: Int,
  second: Int,
  second_count: Int,
) -> u64 {
  claim result == seeded_hash<W>(@seed, first, first_count, second, second_count)

  seeded_hash<W>(@seed, first, first_count, second, second_count)
}

pub inline fn seeded_hash<W: Word>(
  seed: u64,
  first: Int,
  first_count: Int,
  second: Int,
  second_count: Int,
) -> u64 {
  var mixed = fold_multiply(side_by_side(first, second) ^ seed, 0xbf58_476d_1ce4_e5b9)

  // Counts this large overlap when they're side by side. Unless their upper halves were mixed in
  // first, runs could be chosen to collide under any seed.
  if W.bits == 64 and max(first_count, second_count) >= 1 << 32 {
    upper_halves = side_by_side(first_count >> 32, second_count >> 32)
    mixed = fold_multiply(mixed ^ upper_halves, 0xbf58_476d_1ce4_e5b9)
  }

  fold_multiply(mixed ^ side_by_side(first_count, second_count), 0x94d0_49bb_1331_11eb)
}

fn side_by_side(a: Int, b: Int) -> u64 { u64.wrap(a) +% u64.wrap(b).rotate_left(32) }

pub type Glance = absent | likely(Int) | unknown

pub inline fn Pairs.glance(self, hash: u64) -> Glance {
  claim if @is_valid() and result is :absent {
    every known in @claims { known.slot == no_slot or known.hash != hash }
  }

  claim if @is_valid() and result is :likely(at) { at == 0 or @is_latest(at) }

  group = @home(hash)
  tags = @tags[group]
  proof if @is_valid() { search_covers_claims(@tags, @claims, hash) }

  matches = matching_bytes(tags, hash)
  if matches != 0 {
    return :likely(@cell(group * group_size + (matches.trailing_zeros() >> 3)))
  }

  if is_full(tags) { :unknown } else { :absent }
}

// Returns the slot that a glance would try, or a negative number. It doesn't branch on which.
pub inline fn Pairs.likely_slot(self, hash: u64) -> Int {
  Search { group, matches } = @search(hash)
  (group * group_size + (matches.trailing_zeros() >> 3)) | -Int(matches == 0)
}

pub inline fn Pairs.prefetch_tags(self, hash: u64) { @tags.prefetch(@home(hash)) }

pub inline fn Pairs.prefetch_slots(self, hash: u64) { @cells.prefetch(@home(hash) * group_size) }

pub inline fn Pairs.prefetch_slot(self, slot: Int) { @cells.prefetch(slot) }

// How far a search has got. `matches` has a bit for each slot of the group that's yet to be tried.
pub type Search { group: Int, matches: u64 }

pub inline fn Pairs.search(self, hash: u64) -> Search {
  claim if @is_valid() {
    every known in @claims {
      known.slot == no_slot or known.hash != hash or @is_ahead(result, hash, known.slot)
    }
  }

  proof if @is_valid() { search_covers_claims(@tags, @claims, hash) }
  @search_group(@home(hash), hash)
}

inline fn Pairs.search_group(self, group: Int, hash: u64) -> Search {
  Search { group, matches: matching_bytes(@tags[group], hash) }
}

// Returns each slot that was claimed with this hash, and a few others.
pub inline fn Pairs.next_slot(self, edit search: Search, hash: u64) -> Int? {
  claim if @is_valid() {
    every slot in 0..@cells.size {
      if @is_ahead(old search, hash, slot) {
        result is some(found) and (found == slot or @is_ahead(search, hash, slot))
      }
    }
  }

  while search.matches == 0 {
    invariant if @is_valid() {
      every slot in 0..@cells.size {
        not @is_ahead(old search, hash, slot) or @is_ahead(search, hash, slot)
      }
    }

    proof if @is_valid() and 0 <= search.group < @tags.size { search_moves_on(@tags, search, hash) }
    if not is_full(@tags[search.group]) { return none }
    search = @search_group(@after(search.group), hash)
  }

  proof search_takes_a_match(@tags, search, hash)
  slot = search.group * group_size + (search.matches.trailing_zeros() >> 3)
  search.matches &= search.matches - 1
  slot
}

// Takes a slot for the next cell, whose pair is new.
internal inline fn Pairs.claim_slot(edit self, hash: u64, pair: ProofOnly<Pair>) -> Int {
  proved require @is_valid(), @size > 0, every known in @claims { not known.is_for(pair) }
  claim @has_claimed(old self, Claim { pair, hash, slot: result })

  var group = @home(hash)
  while is_full(@tags[group]) { group = @after(group) }

  @claim_in(group, hash, pair)
}

// The same for any pair, if a glance shows that it's new.
internal inline fn Pairs.claim_if_absent(edit self, hash: u64, pair: ProofOnly<Pair>) -> Int? {
  proved require @is_valid(), @size > 0
  proved require every known in @claims { not known.is_for(pair) or known.hash == hash }
  claim if result is some(slot) {
    @has_claimed(old self, Claim { pair, hash, slot })
  } else {
    identical(self, old self)
  }

  group = @home(hash)
  proof search_covers_claims(@tags, @claims, hash)
  if matching_bytes(@tags[group], hash) != 0 or is_full(@tags[group]) { return none }
  @claim_in(group, hash, pair)
}

inline fn Pairs.claim_in(edit self, group: Int, hash: u64, pair: ProofOnly<Pair>) -> Int {
  proved require @is_valid(), @size > 0, every known in @claims { not known.is_for(pair) }
  proved require 0 <= group < @tags.size, not is_full(@tags[group])
  proved require is_full_between(@tags, home_of(hash, @tags.size), group)
  claim @has_claimed(old self, Claim { pair, hash, slot: result })

  tags = @tags[group]
  shift = zero_bytes(tags).trailing_zeros() & 56
  @tags[group] = tags | (tag_of(hash) <<% shift)
  slot = group * group_size + (shift >> 3)
  spec added = Claim { pair: pair, hash, slot }
  proof {
    vacant_byte_is_found(tags, hash)
    group_is_retagged(old @tags, @tags, slot, tag_of(hash))
    claiming_holds(old @tags, @tags, @claims, added)
  }

  @size += 1
  @claims = proof_only(@claims + [added])
  slot
}

// Gives the next cell the slot of an earlier one that ends the same pair.
internal fn Pairs.cover(edit self, slot: Int) {
  spec covered = (old self).cell(slot)

  proved require @is_valid(), @unwritten == @size, fits<W>(@size)
  proved require 0 <= slot < @cells.size, @cell(slot) != 0
  claim @is_valid(), @unwritten == @size, @cells.size == old @cells.size
  claim @claims == old @claims + [Claim { ..(old @claims)[covered], covered }]

  @covers.push(Cover { cell: @size, covered: @cell(slot) })
  @cells[slot] = fit(@size)
  @size += 1
  @unwritten = @size
  @claims = proof_only(@claims + [Claim { ..@claims[covered], covered }])
}

// Gives the next cell no slot.
internal inline fn Pairs.skip_cell(edit self) {
  spec added = Claim { pair: Pair { left: (0, 0), right: (0, 0) }, hash: 0, slot: no_slot }

  proved require @is_valid()
  claim @is_valid(), @claims == old @claims + [added]

  @size += 1
  @claims = proof_only(@claims + [added])
}

// Writes the first unwritten cell to its slot, if it has one.
internal inline fn Pairs.write_next(edit self, slot: Int) {
  proved require @is_valid(), @unwritten < @size, fits<W>(@size), slot == @claims[@unwritten].slot
  claim @is_valid(), @unwritten == old @unwritten + 1, @cells.size == old @cells.size

  if slot != no_slot { @cells[slot] = fit(@unwritten) }
  @unwritten += 1
}

internal inline fn Pairs.release_newest(edit self, slot: Int) {
  proved require @is_valid(), @size > 0, fits<W>(@size), slot == @claims[@size - 1].slot
  claim @is_valid(), @claims == (old @claims)[..old @size - 1], @cells.size == old @cells.size
  claim @unwritten == min(old @unwritten, @size)

  @size -= 1
  @claims = proof_only(@claims[..@size])
  if @size < @unwritten {
    @unwritten = @size
    if @covers.last() is some(cover) and cover.cell == @size {
      @cells[slot] = fit(cover.covered)
      _ = @covers.pop()
      return
    }

    if slot != no_slot { @cells[slot] = fit(0) }
  }

  if slot != no_slot { @clear_tag(slot) }
}

inline fn Pairs.clear_tag(edit self, slot: Int) {
  claim is_retagged(old @tags, @tags, slot, 0)

  @tags[slot >> 3] &= ~(u64(0xff) <<% ((slot & 7) * 8))
  proof clearing_changes_one_byte((old @tags)[slot / 8], slot % 8)
}

pub inline fn Pairs.cell(self, slot: Int) -> Int { @cells[slot].int() }

fn Pairs.home(self, hash: u64) -> Int {
  claim if is_group_count(@tags.size) { result == home_of(hash, @tags.size) }

  Int.wrap(hash) & (@tags.size - 1)
}

fn Pairs.after(self, group: Int) -> Int {
  claim if is_group_count(@tags.size) and 0 <= group < @tags.size {
    result == group_after(group, @tags.size)
  }

  (group + 1) & (@tags.size - 1)
}

fn tag_of(hash: u64) -> u64 { max(hash >> 56, 1) }

fn is_full(tags: u64) -> Bool { tags >> 56 != 0 }

fn matching_bytes(tags: u64, hash: u64) -> u64 { zero_bytes(tags ^ (tag_of(hash) *% low_bits)) }

// Sets the top bit of each byte that's 0. It may do the same for a 1 that's just above such a byte.
fn zero_bytes(word: u64) -> u64 { (word -% low_bits) & ~word & high_bits }

// How many slots aren't vacant. This looks at every group.
pub fn Pairs.count(self) -> Int { @tags.sum(tags => tags.bit_width().ceil_div(8)) }
