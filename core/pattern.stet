// Matches a pattern against symbols that arrive one at a time, as Knuth, Morris and Pratt do.
//
// A state is the size of the longest start of the pattern, short of all of it, that the symbols so
// far end with.

// `fallbacks[at]` is the state after reading `ids[1..=at]`.
pub type Pattern { pub readonly ids: List<Int>, fallbacks: List<Int> }

pub fn Pattern.new(take ids: List<Int>) -> Pattern {
  require not ids.is_empty()

  var fallbacks: List<Int> = [0]
  for at in 1..ids.size {
    fallbacks.push(matched(ids, fallbacks, fallbacks[at - 1], ids[at]))
  }

  Pattern { ids, fallbacks }
}

// Returns the state after one more symbol, and whether the pattern ends with that symbol.
pub inline fn Pattern.step(self, state: Int, id: Int) -> (Int, Bool) {
  size = matched(@ids, @fallbacks, state, id)
  if size == @ids.size { (@fallbacks[size - 1], true) } else { (size, false) }
}

// How much of the pattern is matched after one more symbol, which may be all of it.
inline fn matched(ids: [Int], fallbacks: [Int], state: Int, id: Int) -> Int {
  var size = state
  while ids[size] != id {
    if size == 0 { return 0 }
    size = fallbacks[size - 1]
  }

  size + 1
}
