// Lists a grammar's phrases, and counts how often each occurs in the input.

import ./grammar { Grammar }
import ./items { PhraseId, phrase_or_top, top }
import ./word { Word, add }

// The uses of a phrase that are yet to be seen, and the occurrences that the others account for.
type Tally<W: Word> { uses_left: W, occurrences: W }

// Calls `report` for each phrase, before all those that it uses, with the number of its copies that
// an expansion of the input goes through.
pub fn list<W: Word, R>(grammar: Grammar<W>, report: fn(PhraseId, Int) -> R) -> List<R> {
  // Symbols are tallied under `top`, which saves a branch. It has more uses than they can take.
  var tallies = List.filled_by(grammar.id_limit(), id => {
    uses = if id == top { grammar.size + 1 } else { grammar.uses_of(id) }
    Tally { uses_left: W.of_int(uses), occurrences: W.of_int(0) }
  })

  // A phrase joins this queue once all its uses have been seen. The spare place is for a phrase
  // that's written there and then not counted.
  var queue = List.filled(tallies.size + 1, W.of_int(top)), queued = 1
  for at in 0..tallies.size {
    if at + 16 < queued { grammar.prefetch_phrase(queue[at + 16].int()) }
    if at + 8 < queued { grammar.prefetch_cells_of(queue[at + 8].int()) }
    outer = queue[at].int()
    outer_occurrences = if outer == top { 1 } else { tallies[outer].occurrences.int() }
    var range = grammar.range_of(outer)
    while grammar.next_entry(edit range) is some((item, count)) {
      if grammar.upcoming_phrase(range) is some(later) { tallies.prefetch(later) }
      inner = phrase_or_top(item)
      edit tally = tallies[inner]
      add(edit tally.uses_left, -count)
      add(edit tally.occurrences, count * outer_occurrences)
      queue[queued] = W.of_int(inner)
      queued += Int(tally.uses_left.int() == 0)
    }
  }

  queue[1..tallies.size].map(id => report(id.int(), tallies[id.int()].occurrences.int()))
}
