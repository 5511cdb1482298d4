// Lists a grammar's phrases, and counts how often each occurs in the input.

import ./grammar { Grammar, PhraseId, id_of, is_phrase, top }
import ./word { Word }

// Returns the number of copies of each phrase that an expansion of the input goes through. The top
// level is first, and each phrase comes before all that it uses.
pub fn occurrences(grammar: Grammar<any Word>) -> List<(PhraseId, Int)> {
  var finished: List<(PhraseId, Int)> = [(top, 1)], at = 0
  var tallies = List.filled_by(grammar.id_limit(), id => Tally { uses_left: grammar.uses_of(id) })
  while finished.get(at) is some((outer, outer_occurrences)) {
    at += 1
    var range = grammar.range_of(outer)
    while grammar.next_entry(edit range) is some((item, count)) {
      if not is_phrase(item) { continue }
      edit tally = tallies[id_of(item)]
      tally.uses_left -= count
      tally.occurrences += count * outer_occurrences
      if tally.uses_left == 0 { finished.push((id_of(item), tally.occurrences)) }
    }
  }

  finished
}

// The uses of a phrase that are yet to be seen, and the occurrences that the others account for.
type Tally { uses_left: Int, occurrences: Int = 0 }
