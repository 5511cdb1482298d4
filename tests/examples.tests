import sequitur { Summary }
import ./helpers { grammar_of, nested, summary_of }

fn folded(input: Str) -> Text { nested(summary_of(input).entries()) }

test folded {
  ""               => ""
  "a"              => "a"
  "aaaaa"          => "a5"
  "aabccca"        => "a2bc3a"
  "abab"           => "(ab)2"
  "ababab"         => "(ab)3"
  "abcdbc"         => "a(bc)d(bc)"
  "abcabc"         => "(abc)2"
  "abcdbcabcd"     => "(a(bc)d)(bc)(a(bc)d)"
  "aabaab"         => "(a2b)2"
  "aabab"          => "a2bab"
  "abbcabbb"       => "(ab2)c(ab2)b"
  "abababcabababc" => "((ab)3c)2"
  "xaayxaaaaa"     => "(xa2)y(xa2)a3"
  "xaayxaaaaaz"    => "xa2yxa5z"
  "xababyxabababz" => "x(ab)2yx(ab)3z"
  "ababayabababz"  => "(ab)2ay(ab)3z"
}

fn described(input: Str) -> Text { grammar_of(summary_of(input)) }

test described {
  ""               => "top ="
  "aab"            => "top = a^2 b"
  "abababcabababc" => "top = #1^2\n#1 = #2^3 c\n#2 = a b"
  "bcxabcdabcd"    => "top = #2 x #1^2\n#1 = a #2 d\n#2 = b c"
}

test "a phrase knows its size, and a counted repeat adds its count to the uses" {
  summary = summary_of("aabaabaabcaab")
  :phrase(phrase) = (try summary.entries().first()).item else panic("it starts with a phrase")
  expect phrase.size() == 3 and phrase.uses() == 4
}

expect summary_of("aabccca").size() == 7

test "a symbol may borrow, as a word of a text does" {
  var summary = Summary<Str>.new()
  for word in "to be be".words() { summary.push(word, (a, b) => a == b, w => u64(w.size)) }
  expect summary.entries().map(entry => entry.count) == [1, 2]
}

test "a symbol that owns its data needn't outlive the summary" {
  var summary = Summary<Text>.new()
  for n in 0..4 {
    summary.push("line {n / 2}", (a, b) => a == b, line => u64(line.size))
    batch: List<Text> = ["line {n / 2}"]
    summary.extend(batch, (a, b) => a == b, line => u64(line.size))
  }

  expect summary.entries().map(entry => entry.count) == [4, 4]
}

test "each symbol is hashed once, and only compared with those that have its hash" {
  var summary = Summary<Int>.new(), hashes = 0, comparisons = 0
  for n in 0..1000 {
    summary.push(
      n % 300,
      (a, b) => {
        comparisons += 1
        a == b
      },
      symbol => {
        hashes += 1
        u64(symbol)
      },
    )
  }

  // Each of the 300 new symbols is compared with itself.
  expect hashes == 1000 and comparisons == 700 + 300
}

test "a long batch hashes each symbol once, and keeps the first of those that are equal" {
  input = List.filled_by(30_000, at => at)
  var summary = Summary<Int>.new(), hashed = List<Int>()
  summary.extend(
    input,
    (a, b) => a % 300 == b % 300,
    symbol => {
      hashed.push(symbol)
      u64(symbol % 100)
    },
  )
  expect hashed == input
  expect summary.expand().list() == input.map(symbol => symbol % 300)
}
