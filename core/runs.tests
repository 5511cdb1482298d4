fn RunIndex.append_run(edit self, edit grammar: Grammar<Int>, symbol: Size, count: Int) {
  end = grammar.size + count
  while grammar.size < end {
    grammar.append(symbol)
    _ = @leap(edit grammar, symbol, end - grammar.size)
  }
}

test "a loop of runs that keeps going needs no more memory" {
  var grammar = Grammar<Int>.new(), index = RunIndex.new(), sizes = List<List<Int>>()
  for _ in 0..2 {
    for _ in 0..1000 {
      for (symbol, count) in [(0, 500), (1, 1), (2, 70), (1, 1), (2, 90), (1, 1), (2, 95)] {
        index.append_run(edit grammar, Size(symbol), count)
      }
    }

    sizes.push([index.starts.size, index.homes.size, index.stops.size(), index.changes.size])
  }

  expect sizes[0] == sizes[1]
}
