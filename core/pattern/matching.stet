// Says what reading a text does, from any state, and proves that this finds the pattern wherever
// it starts.

part of pattern

// Whether a text ends with that much of the pattern.
spec fn ends_with(ids: [Int], text: [Int], size: Int) -> Bool {
  opaque

  claim if result { 0 <= size <= ids.size and size <= text.size }
  claim if size == 0 { result }

  0 <= size <= ids.size and size <= text.size and text[text.size - size..] == ids[..size]
}

// The most of the pattern, up to a limit, that a text ends with.
spec fn longest(ids: [Int], text: [Int], limit: Int) -> Int {
  opaque

  decreases limit
  claim 0 <= result <= max(limit, 0), ends_with(ids, text, result)
  claim every size in result + 1..=limit { not ends_with(ids, text, size) }

  if limit <= 0 { return 0 }
  if ends_with(ids, text, limit) { limit } else { longest(ids, text, limit - 1) }
}

pub spec fn next_state(ids: [Int], state: Int, id: Int) -> Int {
  opaque

  claim 0 <= result <= max(ids.size - 1, 0), result <= max(state + 1, 0)

  if 0 <= state < ids.size { longest(ids, ids[..state] + [id], ids.size - 1) } else { 0 }
}

pub spec fn completes(ids: [Int], state: Int, id: Int) -> Bool {
  0 <= state == ids.size - 1 and ids[state] == id
}

pub spec fn state_after(ids: [Int], state: Int, text: [Int]) -> Int {
  claim if 0 <= state < ids.size { 0 <= result < ids.size and result <= state + text.size }

  if text.is_empty() { return state }
  next_state(ids, state_after(ids, state, text[..text.size - 1]), text[text.size - 1])
}

// Where the appearances that end in a text start, if the text is at that offset.
pub spec fn found(ids: [Int], state: Int, text: [Int], offset: Int) -> [Int] {
  if text.is_empty() { return [] }
  earlier = text[..text.size - 1]
  is_match = completes(ids, state_after(ids, state, earlier), text[text.size - 1])
  found(ids, state, earlier, offset) + if is_match { [offset + text.size - ids.size] } else { [] }
}

proof fn extend_match(ids: [Int], text: [Int], id: Int, size: Int) {
  claim if 0 <= size < ids.size {
    ends_with(ids, text + [id], size + 1) == (ends_with(ids, text, size) and ids[size] == id)
  }
}

// A shorter match is one that the longer match ends with.
proof fn shorten_match(ids: [Int], text: [Int], size: Int, shorter: Int) {
  claim if ends_with(ids, text, size) and shorter <= size {
    ends_with(ids, text, shorter) == ends_with(ids, ids[..size], shorter)
  }
}

// If a match can't go on, the next that could is its fallback.
proof fn fall_back(ids: [Int], text: [Int], id: Int, size: Int, limit: Int) {
  spec best = longest(ids, text + [id], limit)

  require ends_with(ids, text, size), size < ids.size, ids[size] != id, best <= size + 1

  spec fallback = longest(ids, ids[..size], size - 1)

  claim ends_with(ids, text, fallback), best <= if size == 0 { 0 } else { fallback + 1 }

  shorten_match(ids, text, size, best - 1)
}

// The next match depends only on the last one, and not on the rest of the text.
proof fn extend_longest(ids: [Int], text: [Int], limit: Int, id: Int, next_limit: Int) {
  spec state = longest(ids, text, limit)
  spec whole = longest(ids, text + [id], next_limit)
  spec part = longest(ids, ids[..state] + [id], min(state + 1, next_limit))

  require 0 <= limit <= next_limit <= limit + 1

  claim whole == part

  extend_match(ids, text, id, part - 1)
}

proof fn state_is_longest(ids: [Int], state: Int, text: [Int]) {
  require 0 <= state < ids.size
  claim state_after(ids, state, text) == longest(ids, ids[..state] + text, ids.size - 1)

  if not text.is_empty() {
    (earlier, id) = (text[..text.size - 1], text[text.size - 1])
    state_is_longest(ids, state, earlier)
    extend_longest(ids, ids[..state] + earlier, ids.size - 1, id, ids.size - 1)
  }
}

// Once the match is all within a text, the state that it was read from makes no difference.
pub proof fn forget_state(ids: [Int], state: Int, text: [Int]) {
  spec after = state_after(ids, state, text)
  spec fresh = state_after(ids, 0, text)

  require 0 <= state < ids.size, after <= text.size

  claim after == fresh

  state_is_longest(ids, state, text)
  prove ends_with(ids, ids[..0] + text, after)
}

pub proof fn read_both(ids: [Int], state: Int, first: [Int], second: [Int], offset: Int) {
  spec middle = state_after(ids, state, first)

  claim state_after(ids, state, first + second) == state_after(ids, middle, second)
  claim found(ids, state, first + second, offset)
    == found(ids, state, first, offset) + found(ids, middle, second, offset + first.size)

  if not second.is_empty() {
    read_both(ids, state, first, second[..second.size - 1], offset)
  }
}

pub proof fn find_none_in_short(ids: [Int], text: [Int], offset: Int) {
  require text.size < ids.size
  claim found(ids, 0, text, offset).is_empty()

  if not text.is_empty() { find_none_in_short(ids, text[..text.size - 1], offset) }
}

pub proof fn move_found(ids: [Int], state: Int, text: [Int], offset: Int, shift: Int) {
  claim found(ids, state, text, offset + shift)
    == marks.shifted(found(ids, state, text, offset), shift)

  if not text.is_empty() { move_found(ids, state, text[..text.size - 1], offset, shift) }
}

// Reading a text from the start finds each position where the pattern starts, once and in order.
pub proof fn find_all(ids: [Int], text: [Int]) {
  spec all = found(ids, 0, text, 0)

  require ids.size > 0

  claim marks.is_rising(all), every position in all { starts_at(ids, text, position) }
  claim every position in 0..text.size {
    if starts_at(ids, text, position) { all.has(position) }
  }

  if not text.is_empty() {
    (earlier, id) = (text[..text.size - 1], text[text.size - 1])
    find_all(ids, earlier)
    state_is_longest(ids, 0, earlier)
  }
}
