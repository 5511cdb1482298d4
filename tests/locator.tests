import sequitur { Cover, Entries, Item }
import ./helpers { PlainItem, demo_trace, plain_item, repetitive_input, summarize, summary_of }

fn read_from(input: Str, position: Int) -> Text {
  summary = summary_of(input)
  summary.locator().expand_from(position).map(symbol => "{symbol}").join("")
}

test read_from {
  "abababcabababc", 0               => "abababcabababc"
  "abababcabababc", 11              => "abc"
  "abababcabababc", 13              => "c"
  "abababcabababc", 14              => ""
  "abababcabababc", 99              => ""
  "abababcabababc", Int.max_value() => ""
  "", 0                             => ""
}

test "reading can start at every position, and go on in any way" (seed: u32, skipped: u8) {
  input = repetitive_input(seed, 200)
  summary = summarize(input)
  locator = summary.locator()
  for position in 0..=input.size {
    var expansion = locator.expand_from(position)
    expect expansion.symbols_left() == input.size - position
    expect expansion.next_piece(40) == input[position..].first_items(40)

    expansion = locator.expand_from(position)
    expansion.skip(skipped)
    expect expansion.next() == input.get(position + skipped)
  }
}

// Each cover's symbols, count, copy and start.
fn covering(input: Str, position: Int) -> List<(Text, Int, Int, Int)> {
  summary = summary_of(input)
  summary.locator().covering(position).map(cover => {
    (symbols_of(cover.item).map(c => "{c}").join(""), cover.count, cover.copy_number, cover.start)
  })
}

fn symbols_of<T: Copy>(item: Item<T>) -> List<T> {
  match item {
    :symbol(symbol) => [symbol]
    :phrase(phrase) => phrase.expand().list()
  }
}

test covering {
  "abababcabababc", 11              => [("abababc", 2, 1, 7), ("ab", 3, 2, 11), ("a", 1, 0, 11)]
  "abababcabababc", 14              => []
  "abababcabababc", Int.max_value() => []
  "xaaaaay", 4                      => [("a", 5, 3, 4)]
  "", 0                             => []
}

test "a call is covered by the loops that the program was in" {
  calls = demo_trace()
  covers = calls.locator().covering(25_197)
  expect covers.map(cover => (cover.count, cover.copy_number, cover.start))
    == [(200, 99, 24_949), (50, 49, 25_195), (3, 1, 25_197)]
  expect covers.map(cover => symbols_of(cover.item).size) == [252, 5, 1]
  expect covers[2].item is :symbol("parse")
}

type PlainCover { item: PlainItem, count: Int, copy_number: Int, start: Int }

// Goes through every copy of every entry, and adds the covers of each symbol that it comes to.
fn add_covers(entries: Entries<Char>, outer: [PlainCover], edit all: List<List<PlainCover>>) {
  for entry in copy entries {
    for copy_number in 0..entry.count {
      item = plain_item(entry.item)
      covers = outer + [PlainCover { item, count: entry.count, copy_number, start: all.size }]
      match entry.item {
        :symbol(_) => all.push(covers)
        :phrase(phrase) => add_covers(phrase.entries(), covers, edit all)
      }
    }
  }
}

test "every position is covered by the entries that a full expansion is in there" (seed: u32) {
  input = repetitive_input(seed, 300)
  summary = summarize(input)
  var expected = List<List<PlainCover>>()
  add_covers(summary.entries(), [], edit expected)

  locator = summary.locator()
  for position in 0..input.size {
    covers = locator.covering(position).map(cover => {
      Cover { item, count, copy_number, start } = cover
      symbols = symbols_of(item)
      expect locator.expand_from(start).next_piece(symbols.size) == symbols
      PlainCover { item: plain_item(item), count, copy_number, start }
    })

    expect covers == expected[position]
  }
}
