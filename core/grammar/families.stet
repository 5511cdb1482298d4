// Keeps track of the phrases that differ only in the length of the run that they end with, so that
// a leap can go from one of them to another. Here #1 is the root of a family, and the parent of #2.
//
//     #1 = x a^5        #2 = #1 a^2        #3 = #2 a

part of grammar

// Where a phrase is in its family. `depth` is 0 for the root, and `ending` is the item of its last
// cell. Pushes don't keep this up to date, so it's only true while the phrase has the same `range`.
pub data Lineage { range: Range, ending: Item, root: PhraseId, parent: PhraseId, depth: Int }

pub fn Grammar.lineage_of(self, id: PhraseId) -> Lineage {
  lineage = @lineages[id - 1]
  if lineage.range != @range_of(id) { panic("the phrase hasn't changed since it was traced") }
  lineage
}

// Works out a phrase's lineage from those of the older phrases, and forgets those of newer ones.
internal fn Grammar.trace_lineage(edit self, id: PhraseId) {
  require 1 <= id <= @lineages.size + 1

  range = @range_of(id)
  ending = @cell(range.end - 1).item
  var lineage = Lineage { range, ending, root: id, parent: top, depth: 0 }
  if @phrase_before_run(id, ending) is some(parent) and parent < id {
    older = @lineage_of(parent)
    if older.ending == ending {
      lineage = Lineage { range, ending, root: older.root, parent, depth: older.depth + 1 }
    }
  }

  @lineages.truncate(id - 1)
  @lineages.push(lineage)
}

// If a phrase is just one copy of another and then a run of a symbol, returns the other.
fn Grammar.phrase_before_run(self, id: PhraseId, ending: Item) -> PhraseId? {
  var range = @range_of(id)
  (first, count) = try @next_entry(edit range)
  (second, _) = try @next_entry(edit range)
  if range.at != range.end or second != ending or is_phrase(second) { return none }
  if is_phrase(first) and count == 1 { id_of(first) } else { none }
}
