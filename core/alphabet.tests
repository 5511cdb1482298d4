test "symbols are numbered in the order that they first arrive" (symbols: List<u8>) {
  hash_count = each(1, 3, 256)
  var alphabet = Alphabet<u8>.new(), model = List<u8>()
  for symbol in symbols {
    model.push_unique(symbol)
    id = alphabet.intern(symbol, u64(Int(symbol) % hash_count), (a, b) => a == b)
    expect model.find(symbol) == id
  }

  expect alphabet.symbols == model
}
