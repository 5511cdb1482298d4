fn ends_with(text: [Int], end: [Int]) -> Bool { text.last_items(end.size) == end }

// The bits of a number, below its highest.
fn bits_of(number: Int) -> List<Int> {
  List.filled_by(u64(number).bit_width() - 1, at => (number >> at) & 1)
}

test "each step agrees with comparing the ends, for every short pattern and text" {
  ids = bits_of(each(2..128))
  pattern = Pattern.new(ids)
  for number in 512..1024 {
    text = bits_of(number)
    var state = 0
    for at, id in text {
      (next, is_match) = pattern.step(state, id)
      expect is_match == ends_with(text[..=at], ids)
      expect ends_with(text[..=at], ids[..next]) and next < ids.size
      for longer in next + 1..ids.size { expect not ends_with(text[..=at], ids[..longer]) }
      state = next
    }
  }
}
