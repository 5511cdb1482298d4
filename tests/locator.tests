import ./helpers { repetitive_input, summarize, summary_of }

fn read_from(input: Str, position: Int) -> Text {
  summary = summary_of(input)
  summary.locator().expand_from(position).map(symbol => "{symbol}").join("")
}

test read_from {
  "abababcabababc", 0               => "abababcabababc"
  "abababcabababc", 11              => "abc"
  "abababcabababc", 13              => "c"
  "abababcabababc", 14              => ""
  "abababcabababc", 99              => ""
  "abababcabababc", Int.max_value() => ""
  "", 0                             => ""
}

test "reading can start at every position, and go on in any way" (seed: u32, skipped: u8) {
  input = repetitive_input(seed, 200)
  summary = summarize(input)
  locator = summary.locator()
  for position in 0..=input.size {
    var expansion = locator.expand_from(position)
    expect expansion.symbols_left() == input.size - position
    expect expansion.next_piece(40) == input[position..].first_items(40)

    expansion = locator.expand_from(position)
    expansion.skip(skipped)
    expect expansion.next() == input.get(position + skipped)
  }
}
