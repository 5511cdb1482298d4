// Finds the loops in a call trace and where things happen in it, and the motifs in a melody.

import sequitur { Summary }

data Call { name: Text }

fn same_call(a: Call, b: Call) -> Bool { a.name == b.name }

fn hash_call(call: Call) -> u64 { hash_text(call.name) }

// This is FNV-1a. If someone hostile chooses the symbols, use siphash with a secret key.
fn hash_text(text: Str) -> u64 {
  var hash: u64 = 0xcbf2_9ce4_8422_2325
  for byte in text.bytes { hash = (hash ^ u64(byte)) *% 0x100_0000_01b3 }
  hash
}

fn record(edit trace: Summary<Call>, name: Str) { trace.push(Call { name }, same_call, hash_call) }

fn show_loops() {
  var trace = Summary<Call>.new()
  record(edit trace, "start")
  for _ in 0..200 {
    record(edit trace, "open")
    for _ in 0..50 {
      for name in ["read", "parse", "parse", "parse", "write"] { record(edit trace, name) }
    }

    record(edit trace, "close")
  }

  record(edit trace, "exit")
  Console.print("A trace of {trace.size()} calls:")
  Console.print(trace.describe(call => call.name))

  var replay = trace.expand()
  replay.skip(25_199)
  Console.print("After 25199 calls: {replay.next_piece(4).map(call => call.name).join(" ")}")
  show_where(trace)
}

fn show_where(trace: Summary<Call>) {
  pattern = ["write", "close", "open"].map(name => Call { name })
  places = trace.search(pattern, same_call, hash_call)
  Console.print("write close open appears {places.count()} times")
  Console.print("From call 49500 on: {places.positions(49_500).list()}")

  locator = trace.locator()
  Console.print("Call 25197 is in:")
  for cover in locator.covering(25_197) {
    name: Text = match cover.item {
      :symbol(call) => call.name
      :phrase(phrase) => "a loop of {phrase.size()} calls"
    }

    Console.print("  copy {cover.copy_number} of {cover.count} of {name}, from {cover.start}")
  }

  calls = locator.expand_from(25_197).next_piece(4)
  Console.print("From there: {calls.map(call => call.name).join(" ")}")
}

const twinkle = """
  C C G G A A G F F E E D D C
  G G F F E E D G G F F E E D
  C C G G A A G F F E E D D C
  """

fn show_motifs() {
  var melody = Summary<Str>.new()
  melody.extend(twinkle.words().list(), (a, b) => a == b, hash_text)
  Console.print("Twinkle, Twinkle, Little Star:")
  Console.print(melody.describe(note => note))
  for motif in melody.phrases() {
    Console.print("{motif.occurrences} times: {motif.phrase.expand().list().join(" ")}")
    Console.print("  at {motif.phrase.places().positions().list()}")
  }
}

fn main() {
  show_loops()
  Console.print("")
  show_motifs()
}
