import sequitur { Summary }

pub fn same_char(a: Char, b: Char) -> Bool { a == b }

pub fn hash_char(c: Char) -> u64 { u64(Int(c)) }

pub fn summary_of(input: Str) -> Summary<Char> {
  var summary = Summary<Char>.new()
  summary.extend(input.char_list(), same_char, hash_char)
  summary
}
