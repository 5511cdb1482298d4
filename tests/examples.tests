import sequitur { Summary }
import ./helpers { summary_of }

fn runs_of(input: Str) -> Text {
  summary_of(input).entries().map(entry => "{entry.symbol}{entry.count}").join(" ")
}

test runs_of {
  ""        => ""
  "a"       => "a1"
  "aaaaa"   => "a5"
  "aabccca" => "a2 b1 c3 a1"
}

expect summary_of("aabccca").size() == 7

test "a symbol may borrow, as a word of a text does" {
  var summary = Summary<Str>.new()
  for word in "to be be".words() { summary.push(word, (a, b) => a == b, w => u64(w.size)) }
  expect summary.entries().map(entry => entry.count) == [1, 2]
}

test "a symbol that owns its data needn't outlive the summary" {
  var summary = Summary<Text>.new()
  for n in 0..4 {
    summary.push("line {n / 2}", (a, b) => a == b, line => u64(line.size))
    batch: List<Text> = ["line {n / 2}"]
    summary.extend(batch, (a, b) => a == b, line => u64(line.size))
  }

  expect summary.entries().map(entry => entry.count) == [4, 4]
}
