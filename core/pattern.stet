// Matches a pattern against symbols that arrive one at a time, as Knuth, Morris and Pratt do.
//
// A state is the size of the longest start of the pattern, short of all of it, that the symbols so
// far end with.

part pattern/matching

import ./marks

// `fallbacks[at]` is the state after reading `ids[1..=at]`.
pub type Pattern { pub readonly ids: List<Int>, fallbacks: List<Int> }
  claim @ids.size > 0, @fallbacks.size == @ids.size, are_fallbacks(@ids, @fallbacks)

// Whether a pattern is in a text at a position.
pub spec fn starts_at(ids: [Int], text: [Int], position: Int) -> Bool {
  0 <= position <= text.size - ids.size and text[position..position + ids.size] == ids
}

spec fn are_fallbacks(ids: [Int], fallbacks: [Int]) -> Bool {
  fallbacks.size <= ids.size
    and every at, size in fallbacks { size == longest(ids, ids[..at + 1], at) }
}

pub fn Pattern.new(take ids: List<Int>) -> Pattern {
  require not ids.is_empty()
  claim result.ids == old ids

  var fallbacks: List<Int> = [0]
  for at in 1..ids.size {
    proof extend_longest(ids, ids[..at], at - 1, ids[at], at)
    fallbacks.push(matched(ids, fallbacks, fallbacks[at - 1], ids[at]))
  }

  Pattern { ids, fallbacks }
}

// Returns the state after one more symbol, and whether the pattern ends with that symbol.
pub inline fn Pattern.step(self, state: Int, id: Int) -> (Int, Bool) {
  require 0 <= state < @ids.size
  claim result.0 == next_state(@ids, state, id), result.1 == completes(@ids, state, id)

  size = matched(@ids, @fallbacks, state, id)
  if size == @ids.size { (@fallbacks[size - 1], true) } else { (size, false) }
}

// How much of the pattern is matched after one more symbol, which may be all of it.
inline fn matched(ids: [Int], fallbacks: [Int], state: Int, id: Int) -> Int {
  spec text = ids[..state]

  proved require are_fallbacks(ids, fallbacks), 0 <= state <= fallbacks.size, state < ids.size
  claim result == longest(ids, text + [id], state + 1)

  var size = state
  while ids[size] != id {
    // The text ends with this much of the pattern, and no longer match can go on.
    invariant 0 <= size <= state,
      ends_with(ids, text, size),
      longest(ids, text + [id], state + 1) <= size + 1

    proof fall_back(ids, text, id, size, state + 1)
    if size == 0 { return 0 }
    size = fallbacks[size - 1]
  }

  proof extend_match(ids, text, id, size)
  size + 1
}
