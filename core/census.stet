// Lists a grammar's phrases, and counts how often each occurs in the input.

import ./grammar { Grammar, PhraseId, top }

// Returns the number of copies of each phrase that an expansion of the input goes through. The top
// level is first, and each phrase comes before all that it uses.
pub fn occurrences(grammar: Grammar) -> List<(PhraseId, Int)> {
  var finished: List<(PhraseId, Int)> = [(top, 1)], tallies = Map<PhraseId, Tally>(), at = 0
  while finished.get(at) is some((outer, outer_occurrences)) {
    at += 1
    var upcoming = grammar.first_entry(outer)
    while upcoming is some(entry) {
      upcoming = grammar.entry_after(entry)
      :phrase(inner) = grammar.item_at(entry) else continue
      edit tally = tallies.get_or_insert(inner, Tally {})
      tally.uses += grammar.count_at(entry)
      tally.occurrences += grammar.count_at(entry) * outer_occurrences
      if tally.uses == grammar.uses_of(inner) { finished.push((inner, tally.occurrences)) }
    }
  }

  finished
}

// The uses of a phrase that have been seen so far, and the occurrences that they account for.
type Tally { uses: Int = 0, occurrences: Int = 0 }
