// Makes up call traces, texts and melodies.

import random { Rng }

const function_count = 2000
const task_count = 40
const calls_per_task = 100_000

type Step = call(u64) | branch(Branch) | repeat(Loop)

type Branch { usual: u64, rare: List<u64> }

// Each time that it runs, its count is drawn from 1 to `most`.
type Loop { most: Int, body: List<Step> }

// Each task is a nest of loops, from one to six deep.
pub type Program { tasks: List<Loop> }

pub fn Program.new(edit rng: Rng) -> Program {
  Program { tasks: List.filled_by(task_count, at => any_loop(edit rng, 1 + at % 6)) }
}

fn any_address(edit rng: Rng) -> u64 { 0x5555_5555_4000 + u64(rng.below(function_count)) * 208 }

// allow(may-not-terminate): each inner loop has a smaller depth.
fn any_loop(edit rng: Rng, depth: Int) -> Loop {
  var body = List.filled_by(2 + rng.below(6), _ => any_call(edit rng))
  inner_loops = if depth > 1 { 1 + rng.below(3) } else { 0 }
  for _ in 0..inner_loops {
    body.insert(rng.below(body.size + 1), :repeat(any_loop(edit rng, depth - 1)))
  }

  Loop { most: 1 + rng.below(50), body }
}

fn any_call(edit rng: Rng) -> Step {
  usual = any_address(edit rng)
  if rng.chance(0.8) { return :call(usual) }
  :branch(Branch { usual, rare: List.filled_by(1 + rng.below(3), _ => any_address(edit rng)) })
}

// Replaces `calls` with those of one task, which is cut short if it runs for long.
pub fn Program.run_a_task(self, edit rng: Rng, edit calls: List<u64>) {
  calls.clear()
  @tasks[rng.below(@tasks.size)].run(edit rng, edit calls)
}

fn Loop.run(self, edit rng: Rng, edit calls: List<u64>) {
  for _ in 0..1 + rng.below(@most) {
    if calls.size >= calls_per_task { return }
    for step in @body {
      match step {
        :call(address) => calls.push(address)
        :branch(branch) => {
          if rng.chance(0.05) { calls.extend(branch.rare) } else { calls.push(branch.usual) }
        }
        :repeat(inner) => inner.run(edit rng, edit calls)
      }
    }
  }
}

const word_count = 50_000

// The words follow Zipf's law. `limits` has the running totals of their weights.
pub type Vocabulary { words: List<Text>, limits: List<F64> }

pub fn Vocabulary.new(edit rng: Rng) -> Vocabulary {
  var words = Set<Text>(), limits = List<F64>(), total = 0.0
  while words.size < word_count {
    var word = ""
    for _ in 0..1 + words.size.bit_width() / 4 + rng.below(5) {
      word.push_char(Char(u8(Int('a') + rng.below(26))))
    }

    if words.has(word) { continue }
    words.add(word)
    total += 1.0 / F64(words.size)
    limits.push(total)
  }

  Vocabulary { words: words.keys(), limits }
}

pub fn Vocabulary.text(self, edit rng: Rng, size: Int) -> Text {
  var text = ""
  for _ in 0..size {
    draw = rng.float() * @limits[word_count - 1]
    text.add("{@words[@limits.partition_point(limit => limit < draw)]} ")
  }

  text
}

// A few motifs, which are played in any order, sometimes with a note changed or added.
pub fn melody(edit rng: Rng) -> List<u8> {
  motifs = List.filled_by(4 + rng.below(5), _ => motif(edit rng))
  size = 180 + rng.below(41)
  var notes = List<u8>()
  while notes.size < size {
    notes.extend(motifs[rng.below(motifs.size)])
    if rng.chance(0.3) { notes[notes.size - 1 - rng.below(4)] = any_note(edit rng) }
    if rng.chance(0.2) { notes.push(any_note(edit rng)) }
  }

  notes.truncate(size)
  notes
}

fn any_note(edit rng: Rng) -> u8 { u8(55 + rng.below(24)) }

fn motif(edit rng: Rng) -> List<u8> {
  var note = Int(any_note(edit rng))
  List.filled_by(4 + rng.below(9), _ => {
    note += rng.below(7) - 3
    u8(note)
  })
}
