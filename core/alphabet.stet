// Numbers the distinct symbols of a stream. The grammar holds only these numbers, so each symbol is
// stored once, and the caller's functions are needed only as a symbol arrives.

import ./index { Index }

// A symbol's id is its position in `symbols`.
pub type Alphabet<T: Copy> { pub readonly symbols: List<T>, ids: Index }
  claim @ids.hashes.size == @symbols.size

// The hash that each symbol is filed under.
pub spec fn Alphabet.hashes(self) -> [u64] {
  claim result.size == @symbols.size

  @ids.hashes
}

pub spec fn Alphabet.has_ids(self, ids: [Int]) -> Bool {
  every id in ids { 0 <= id < @symbols.size }
}

// The symbols that some ids stand for.
pub spec fn spelled<T: Exact>(symbols: [T], ids: [Int]) -> [T] {
  opaque
  spec has_ids = every id in ids { 0 <= id < symbols.size }

  claim if has_ids {
    result.size == ids.size and every at, id in ids { identical(result[at], symbols[id]) }
  }

  if (every id in ids { 0 <= id < symbols.size }) {
    range_list(0, ids.size).map(at => symbols[ids[at]])
  } else {
    []
  }
}

// Whether each symbol that's equal to itself is filed under its own hash, and none is equal to an
// earlier one that's filed under its hash.
pub spec fn Alphabet.has_each_once(self, equal: fn(T, T) -> Bool, hash: fn(T) -> u64) -> Bool {
  every id, symbol in @symbols {
    (@hashes()[id] == hash(symbol) or not equal(symbol, symbol)) and every earlier in 0..id {
      @hashes()[earlier] != hash(symbol) or not equal(@symbols[earlier], symbol)
    }
  }
}

pub fn Alphabet.new() -> Alphabet<T> {
  claim result.symbols.is_empty()

  Alphabet { symbols: [], ids: Index.new() }
}

// Returns the id of a symbol, and keeps a copy of the symbol if it's new.
pub inline fn Alphabet.intern(edit self, symbol: T, hash: u64, equal: fn(T, T) -> Bool) -> Size {
  from symbol

  // Whatever the hash is, the id stands for this symbol, and earlier ids keep their meaning.
  claim result < @symbols.size
  claim if result < old @symbols.size {
    equal(@symbols[result], symbol) and identical(@symbols, old @symbols)
  } else {
    identical(@symbols, old @symbols + [symbol])
  }

  // A symbol is only new if none that's filed under its hash is equal to it.
  claim every id, known in (old self).hashes() { @hashes().get(id) == known }
  claim if result == old @symbols.size and equal(symbol, symbol) { @hashes()[result] == hash }
  claim every id, known in old @symbols {
    if (old self).hashes()[id] == hash and equal(known, symbol) { result < old @symbols.size }
  }

  if @ids.find(hash, id => equal(@symbols[id], symbol)) is some(id) { return id }

  // A symbol such as NaN is new every time. Under its own hash, each copy would lengthen the search
  // for the next, so they're scattered.
  @ids.add(if equal(symbol, symbol) { hash } else { scattered(hash, @symbols.size) })
  @symbols.push(symbol)
  @symbols.size - 1
}

// Whether at most one symbol is equal to this one, and is then filed under its hash.
pub spec fn Alphabet.can_find(self, symbol: T, hash: u64, equal: fn(T, T) -> Bool) -> Bool {
  every id, known in @symbols {
    if equal(known, symbol) {
      equal(symbol, symbol)
        and @hashes()[id] == hash
        and every earlier in 0..id { not equal(@symbols[earlier], symbol) }
    }
  }
}

// The id of the symbol that's equal to this one, if there is one under its hash.
pub fn Alphabet.find(self, symbol: T, hash: u64, equal: fn(T, T) -> Bool) -> Int? {
  claim if result is some(id) { 0 <= id < @symbols.size and equal(@symbols[id], symbol) }
  claim if result is none and @can_find(symbol, hash, equal) {
    every known in @symbols { not equal(known, symbol) }
  }

  if not equal(symbol, symbol) { return none }
  @ids.find(hash, id => equal(@symbols[id], symbol))
}

fn scattered(hash: u64, id: Size) -> u64 { hash +% u64(id + 1) *% 0x9e37_79b9_7f4a_7c15 }

// Interns each symbol, and writes down its id. `_hash` is what gave the hashes, for the claims.
pub inline fn Alphabet.intern_all(
  edit self,
  symbols: [T],
  hashes: [u64],
  edit ids: [Size],
  equal: fn(T, T) -> Bool,
  _hash: fn(T) -> u64,
) {
  from symbols
  spec was_each_once = (old self).has_each_once(equal, _hash)
    and every at, symbol in symbols { hashes.get(at) == _hash(symbol) }

  claim @extends(old self), if was_each_once { @has_each_once(equal, _hash) }
  claim every at, symbol in symbols { at < ids.size and @stands_for(ids[at], symbol, equal) }

  for at, symbol in symbols { ids[at] = @intern(symbol, hashes[at], equal) }
}

spec fn Alphabet.extends(self, earlier: Alphabet<T>) -> Bool {
  earlier.symbols.size <= @symbols.size
    and every id, known in earlier.symbols { identical(@symbols[id], known) }
}

spec fn Alphabet.stands_for(self, id: Int, symbol: T, equal: fn(T, T) -> Bool) -> Bool {
  0 <= id < @symbols.size and (identical(@symbols[id], symbol) or equal(@symbols[id], symbol))
}

// Asks for the memory that interning symbols with these hashes will need, unless it's all likely to
// be in the cache.
pub fn Alphabet.prefetch(self, hashes: [u64]) {
  if @symbols.size < 4096 { return }
  for hash in hashes { @ids.prefetch_slot(hash) }
  for hash in hashes { @symbols.prefetch(@ids.prefetch_first_id(hash)) }
}
