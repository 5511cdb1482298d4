// Proves that a search comes to every cell that was claimed with its hash, and that each slot holds
// the latest cell that has it.

part of pairs

spec fn is_group_count(count: Int) -> Bool {
  opaque

  claim if result { 0 < count <= 1 << 58 }

  0 < count <= 1 << 58 and (count & (count - 1)) == 0
}

spec fn home_of(hash: u64, group_count: Int) -> Int {
  opaque

  claim if is_group_count(group_count) { 0 <= result < group_count }

  if is_group_count(group_count) { Int.wrap(hash) & (group_count - 1) } else { 0 }
}

spec fn group_after(group: Int, group_count: Int) -> Int {
  if group + 1 == group_count { 0 } else { group + 1 }
}

spec fn byte_of(word: u64, at: Int) -> u64 {
  opaque

  if 0 <= at < 8 { (word >> (8 * at)) & 0xff } else { 0 }
}

spec fn tag_at(tags: [u64], slot: Int) -> u64 {
  opaque

  if 0 <= slot < 8 * tags.size { byte_of(tags[slot / 8], slot % 8) } else { 0 }
}

// Whether a walk from `start`, which wraps around, passes `at` before it gets to `end`.
spec fn is_on_the_way(start: Int, at: Int, end: Int) -> Bool {
  if start <= end { start <= at < end } else { start <= at or at < end }
}

spec fn is_full_between(tags: [u64], start: Int, end: Int) -> Bool {
  every group in 0..tags.size { not is_on_the_way(start, group, end) or is_full(tags[group]) }
}

spec fn holds_claims(tags: [u64], claims: [Claim]) -> Bool {
  opaque

  (every known in claims { holds_claim(tags, known) }) and every newer in 0..claims.size {
    every older in 0..newer {
      can_be_released_before(claims[newer], claims[older], tags.size)
    }
  }
}

spec fn holds_claim(tags: [u64], known: Claim) -> Bool {
  known.slot == no_slot
    or (0 <= known.slot < 8 * tags.size
      and is_full_between(tags, home_of(known.hash, tags.size), known.slot / 8)
      and tag_at(tags, known.slot) == tag_of(known.hash))
}

// Vacating the newer slot won't hide the older one, or end a search before it's reached.
spec fn can_be_released_before(newer: Claim, older: Claim, group_count: Int) -> Bool {
  newer.slot == no_slot
    or newer.covered != 0
    or older.slot == no_slot
    or (older.slot != newer.slot
      and (newer.slot % 8 != 7
        or not is_on_the_way(home_of(older.hash, group_count), newer.slot / 8, older.slot / 8)))
}

// Cells have the same slot just if they end the same pair, and each covers the last before it.
spec fn shares_slots(claims: [Claim]) -> Bool {
  opaque

  (every at, known in claims {
    (at > 0 or known.slot == no_slot)
      and (known.covered == 0
        or (0 < known.covered < at
          and known.slot != no_slot
          and claims[known.covered].slot == known.slot))
  })
    and every newer in 0..claims.size {
      every older in 0..newer {
        (a, b) = (claims[older], claims[newer])
        a.slot == no_slot
          or b.slot == no_slot
          or if a.slot == b.slot {
            a.pair == b.pair and older <= b.covered
          } else {
            a.pair != b.pair
          }
      }
    }
}

// Each slot has the latest cell that has been written to it, or else 0.
spec fn holds_cells<W: Word>(cells: [W], claims: [Claim], unwritten: Int) -> Bool {
  opaque

  0 <= unwritten <= claims.size
    and (every slot, cell in cells {
      cell.int() == 0 or (0 < cell.int() < unwritten and claims[cell.int()].slot == slot)
    })
    and every at, known in claims {
      known.slot == no_slot
        or (0 <= known.slot < cells.size
          and if at < unwritten { at <= cells[known.slot].int() } else { known.covered == 0 })
    }
}

// There's a Cover for each cell that covers another, in order.
spec fn holds_covers(covers: [Cover], claims: [Claim]) -> Bool {
  opaque

  decreases claims.size
  claim if result and covers.last() is some(cover) { cover.cell < claims.size }

  newest = claims.last() else return covers.is_empty()
  earlier = claims[..claims.size - 1]
  if newest.covered == 0 { return holds_covers(covers, earlier) }
  cover = covers.last() else return false
  cover.cell == earlier.size
    and cover.covered == newest.covered
    and holds_covers(covers[..covers.size - 1], earlier)
}

// What a slot's cell says about the claims.
pub proof fn describe_slots<W: Word>(pairs: Pairs<W>) {
  require pairs.is_valid()
  claim every slot in 0..pairs.cells.size {
    at = pairs.cells[slot].int()
    at == 0 or (0 < at < pairs.size and pairs.has_pair(slot, pairs.claims[at].pair))
  }

  claim every at, known in pairs.claims {
    known.slot == no_slot
      or (0 <= known.slot < pairs.cells.size
        and (at >= pairs.unwritten
          or (at <= pairs.cells[known.slot].int() < pairs.size
            and pairs.claims[pairs.cells[known.slot].int()].pair == known.pair)))
  }
}

// One slot has a new tag.
spec fn is_retagged(before: [u64], after: [u64], slot: Int, tag: u64) -> Bool {
  after.size == before.size
    and 0 <= slot < 8 * before.size
    and (every other in 0..8 * before.size {
      tag_at(after, other) == if other == slot { tag } else { tag_at(before, other) }
    })
    and every group in 0..before.size {
      is_full(after[group]) == if slot == 8 * group + 7 { tag != 0 } else { is_full(before[group]) }
    }
}

spec fn has_new_byte(before: u64, after: u64, at: Int, tag: u64) -> Bool {
  (every other in 0..8 {
    byte_of(after, other) == if other == at { tag } else { byte_of(before, other) }
  }) and is_full(after) == if at == 7 { tag != 0 } else { is_full(before) }
}

proof fn group_is_retagged(before: [u64], after: [u64], slot: Int, tag: u64) {
  require 0 <= slot < 8 * before.size, after.size == before.size
  require after == before.with_item_at(slot / 8, after[slot / 8])
  require has_new_byte(before[slot / 8], after[slot / 8], slot % 8, tag)
  claim is_retagged(before, after, slot, tag)
}

proof fn clearing_changes_one_byte(word: u64, at: Int) {
  require 0 <= at < 8
  claim has_new_byte(word, word & ~(u64(0xff) <<% (at * 8)), at, 0)
}

proof fn vacant_byte_is_found(word: u64, hash: u64) {
  spec shift = zero_bytes(word).trailing_zeros() & 56

  require not is_full(word)

  claim shift % 8 == 0, byte_of(word, shift / 8) == 0
  claim has_new_byte(word, word | (tag_of(hash) <<% shift), shift / 8, tag_of(hash))
}

proof fn claiming_holds(before: [u64], after: [u64], claims: [Claim], added: Claim) {
  require holds_claims(before, claims), is_retagged(before, after, added.slot, tag_of(added.hash))
  require is_full_between(before, home_of(added.hash, before.size), added.slot / 8)
  require tag_at(before, added.slot) == 0, not is_full(before[added.slot / 8])
  claim holds_claims(after, claims + [added])
}

spec fn has_match(matches: u64, at: Int) -> Bool {
  opaque

  0 <= at < 8 and ((matches >> (8 * at + 7)) & 1) == 1
}

spec fn is_ahead(tags: [u64], search: Search, hash: u64, slot: Int) -> Bool {
  0 <= search.group < tags.size
    and 0 <= slot < 8 * tags.size
    and if slot / 8 == search.group {
      has_match(search.matches, slot % 8) and (search.matches & ~high_bits) == 0
    } else {
      tag_at(tags, slot) == tag_of(hash) and is_full_between(tags, search.group, slot / 8)
    }
}

proof fn equal_bytes_match(word: u64, hash: u64) {
  claim (matching_bytes(word, hash) & ~high_bits) == 0
  claim every at in 0..8 {
    byte_of(word, at) != tag_of(hash)
      or (has_match(matching_bytes(word, hash), at) and matching_bytes(word, hash) != 0)
  }

  spread = tag_of(hash) *% low_bits
  spread_has_the_tag(tag_of(hash))
  zero_bytes_are_found(word ^ spread)
  equal_bytes_cancel(word, spread)
}

proof fn spread_has_the_tag(tag: u64) {
  require tag <= 0xff
  claim every at in 0..8 { byte_of(tag *% low_bits, at) == tag }
}

proof fn equal_bytes_cancel(a: u64, b: u64) {
  claim every at in 0..8 { byte_of(a, at) != byte_of(b, at) or byte_of(a ^ b, at) == 0 }
}

proof fn zero_bytes_are_found(word: u64) {
  claim (zero_bytes(word) & ~high_bits) == 0
  claim every at in 0..8 {
    byte_of(word, at) != 0 or (has_match(zero_bytes(word), at) and zero_bytes(word) != 0)
  }
}

proof fn search_covers_claims(tags: [u64], claims: [Claim], hash: u64) {
  require is_group_count(tags.size), holds_claims(tags, claims)

  spec group = home_of(hash, tags.size)
  spec search = Search { group, matches: matching_bytes(tags[group], hash) }

  claim every known in claims {
    if known.slot != no_slot and known.hash == hash {
      is_ahead(tags, search, hash, known.slot) and (search.matches != 0 or is_full(tags[group]))
    }
  }

  equal_bytes_match(tags[group], hash)
}

proof fn search_moves_on(tags: [u64], search: Search, hash: u64) {
  require 0 <= search.group < tags.size <= 1 << 58, search.matches == 0

  spec group = group_after(search.group, tags.size)
  spec next = Search { group, matches: matching_bytes(tags[group], hash) }

  claim every slot in 0..8 * tags.size {
    if is_ahead(tags, search, hash, slot) {
      is_full(tags[search.group]) and is_ahead(tags, next, hash, slot)
    }
  }

  equal_bytes_match(tags[group], hash)
}

proof fn search_takes_a_match(tags: [u64], search: Search, hash: u64) {
  require search.matches != 0

  spec first = search.matches.trailing_zeros() >> 3
  spec next = Search { ..search, matches: search.matches & (search.matches - 1) }

  claim every slot in 0..8 * tags.size {
    if is_ahead(tags, search, hash, slot) {
      slot == 8 * search.group + first or is_ahead(tags, next, hash, slot)
    }
  }
}
