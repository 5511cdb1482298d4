// Times the package on three realistic loads, as a caller would use it. The arguments are a load's
// name and, to run less of it, a percentage.
//
// Only the package's calls are timed. Standard output gets a digest of every answer, so that two
// builds can be compared, and the times go to standard error.

import random
import sequitur { Entries, Summary }
import ../common/realistic { Program, Vocabulary, melody }

type Load = trace | words | melodies | kept_melodies

type Report {
  feeding: Duration = 0s,
  listing: Duration = 0s,
  browsing: Duration = 0s,
  expanding: Duration = 0s,
  phrases: Int = 0,
  entries: Int = 0,
  grammar_digest: u64 = 0,
  input_digest: u64 = 0,
  output_digest: u64 = 0,
}

fn mix(digest: u64, number: u64) -> u64 { digest.rotate_left(5) +% number }

fn Report.read<T: Copy>(edit self, summary: Summary<T>, number: fn(T) -> u64) {
  started = Clock.monotonic()
  phrases = summary.phrases()
  listed = Clock.monotonic()

  @phrases += phrases.size
  @read_entries(summary.entries(), number)
  for counted in phrases {
    @grammar_digest = mix(@grammar_digest, u64(counted.occurrences + counted.phrase.uses()))
    @read_entries(counted.phrase.entries(), number)
  }

  browsed = Clock.monotonic()
  var expansion = summary.expand(), digest = @output_digest
  while expansion.symbols_left() > 0 {
    for symbol in expansion.next_piece(4096) { digest = mix(digest, number(symbol)) }
  }

  @output_digest = digest
  @listing += listed - started
  @browsing += browsed - listed
  @expanding += Clock.monotonic() - browsed
}

fn Report.read_entries<T: Copy>(edit self, take entries: Entries<T>, number: fn(T) -> u64) {
  for entry in take entries {
    item = match entry.item {
      :symbol(symbol) => number(symbol)
      :phrase(phrase) => u64(phrase.size())
    }

    @entries += 1
    @grammar_digest = mix(@grammar_digest, item +% u64(entry.count))
  }
}

fn Report.note_input<T: Copy>(edit self, symbols: [T], number: fn(T) -> u64) {
  for symbol in symbols { @input_digest = mix(@input_digest, number(symbol)) }
}

fn Report.run_trace(edit self, size: Int) {
  var rng = random.new(1), summary = Summary<u64>.new(), calls = List<u64>()
  program = Program.new(edit rng)
  while summary.size() < size {
    program.run_a_task(edit rng, edit calls)
    calls.truncate(size - summary.size())
    @note_input(calls, address => address)
    started = Clock.monotonic()
    for call in calls { summary.push(call, (a, b) => a == b, address => address) }
    @feeding += Clock.monotonic() - started
  }

  @read(summary, address => address)
}

// This is FNV-1a.
fn hash_word(word: Str) -> u64 {
  var hash: u64 = 0xcbf2_9ce4_8422_2325
  for byte in word.bytes { hash = (hash ^ u64(byte)) *% 0x100_0000_01b3 }
  hash
}

fn Report.run_words(edit self, size: Int) {
  var rng = random.new(2), summary = Summary<Str>.new()
  vocabulary = Vocabulary.new(edit rng)
  text = vocabulary.text(edit rng, size)
  var words = text.words(), batch = List<Str>()
  while summary.size() < size {
    batch.clear()
    while batch.size < 1000 and words.next() is some(word) { batch.push(word) }
    @note_input(batch, word => u64(word.size))
    started = Clock.monotonic()
    summary.extend(batch, (a, b) => a == b, hash_word)
    @feeding += Clock.monotonic() - started
  }

  @read(summary, word => u64(word.size))
}

// Summarises `group_size` melodies before it reads and drops them.
fn Report.run_melodies(edit self, count: Int, group_size: Int) {
  var rng = random.new(3), summaries = List<Summary<u8>>()
  for at in 0..count {
    notes = melody(edit rng)
    @note_input(notes, note => u64(note))
    started = Clock.monotonic()
    var summary = Summary<u8>.new()
    summary.extend(notes, (a, b) => a == b, note => u64(note))
    summaries.push(summary)
    @feeding += Clock.monotonic() - started
    if summaries.size == group_size or at == count - 1 {
      for finished in summaries { @read(finished, note => u64(note)) }
      summaries.clear()
    }
  }
}

fn main() -> u8 {
  args = Env.args()
  percent = args.get(1)?.to_int() else 100
  load = Load.all.first_where(known => args.first() is some(name) and name == known.name) else {
    Log.line("usage: loads trace|words|melodies|kept_melodies [PERCENT]")
    return 2
  }

  var report = Report {}
  match load {
    :trace => report.run_trace(500_000 * percent)
    :words => report.run_words(100_000 * percent)
    :melodies => report.run_melodies(1000 * percent, 1)
    :kept_melodies => report.run_melodies(1000 * percent, 1000 * percent)
  }

  total = report.feeding + report.listing + report.browsing + report.expanding
  Log.line(
    "{total.ms()} ms: feed {report.feeding.ms()}, list {report.listing.ms()}, browse {report.browsing.ms()}, expand {report.expanding.ms()}"
  )
  Console.print(
    "{load.name}: {report.phrases} phrases, {report.entries} entries, digest {report.grammar_digest.hex(16)}"
  )
  if report.output_digest == report.input_digest { return 0 }
  Log.line("a summary didn't expand to its input")
  1
}
