// Keeps track of the phrases that differ only in the length of the run that they end with, so that
// a leap can go from one of them to another. Here #1 is the root of a family, and the parent of #2.
//
//     #1 = x a^5        #2 = #1 a^2        #3 = #2 a

part of grammar

// Where a phrase is in its family. `depth` is 0 for the root, and `ending` is the item of its last
// cell. Pushes don't keep this up to date, so it's only true while the phrase has the same `range`.
pub data Lineage { range: Range, ending: Item, root: PhraseId, parent: PhraseId, depth: Int }

pub fn Grammar.lineage_of(self, id: PhraseId) -> Lineage {
  lineage = @lineages[id - 1]
  if lineage.range != @range_of(id) { panic("the phrase hasn't changed since it was traced") }
  lineage
}

// Works out a phrase's lineage from those of the older phrases, and forgets those of newer ones.
internal fn Grammar.trace_lineage(edit self, id: PhraseId) {
  proved require @is_valid()
  require 1 <= id <= @lineages.size + 1
  claim @is_valid()

  range = @range_of(id)
  ending = @cell(range.end - 1).item
  var lineage = Lineage { range, ending, root: id, parent: top, depth: 0 }
  if @phrase_before_run(id, ending) is some(parent) and parent < id {
    older = @lineage_of(parent)
    if older.ending == ending {
      lineage = Lineage { range, ending, root: older.root, parent, depth: older.depth + 1 }
    }
  }

  proof add_lineage(@layout, @lineages, id, lineage)
  @lineages.truncate(id - 1)
  @lineages.push(lineage)
}

// If a phrase is just one copy of another and then a run of a symbol, returns the other.
fn Grammar.phrase_before_run(self, id: PhraseId, ending: Item) -> PhraseId? {
  spec model = @layout

  proved require @is_stored(), 1 <= id < @phrases.size
  claim if result is some(other) {
    layout.adds_run(model.text_of_range(other), model.text_of_range(id), ending / 2)
  }

  var range = @range_of(id)
  proof {
    layout.range_starts_with_an_entry(model, id)
    layout.pass_entry(model, id, range.at)
  }

  (first, count) = try @next_entry(edit range)
  proof if range.at != range.end {
    layout.pass_entry(model, id, range.at)
    layout.describe_run(ending / 2, model.entry_at(id, range.at).1)
  }

  (second, _) = try @next_entry(edit range)
  if range.at != range.end or second != ending or is_phrase(second) { return none }
  if is_phrase(first) and count == 1 { id_of(first) } else { none }
}

// Each range spells what its root's does, and then a run. That's a fact about cells, so it stays
// true whatever becomes of the phrases.
spec fn has_lineages(model: Layout, lineages: [Lineage]) -> Bool {
  opaque

  every at in 0..lineages.size { has_lineage(model, lineages, at) }
}

spec fn has_lineage(model: Layout, lineages: [Lineage], at: Int) -> Bool {
  require 0 <= at < lineages.size

  Lineage { range, ending, root, .. } = lineages[at]
  1 <= range.at < range.end
    and model.is_fixed_before(range.end)
    and 1 <= root <= at + 1
    and layout.adds_run(lineages[root - 1].text(model), lineages[at].text(model), ending / 2)
}

spec fn Lineage.text(self, model: Layout) -> [Int] { model.stretch(@range.at, @range.end) }

proof fn add_lineage(model: Layout, lineages: [Lineage], id: Int, lineage: Lineage) {
  require has_lineages(model, lineages), 1 <= id <= lineages.size + 1
  require 1 <= lineage.range.at < lineage.range.end, model.is_fixed_before(lineage.range.end)
  require lineage.root == id
    or (1 <= lineage.parent < id
      and lineages[lineage.parent - 1].root == lineage.root
      and lineages[lineage.parent - 1].ending == lineage.ending
      and layout.adds_run(
        lineages[lineage.parent - 1].text(model),
        lineage.text(model),
        lineage.ending / 2,
      ))
  claim has_lineages(model, lineages[..id - 1] + [lineage])
}

proof fn keep_lineages(model: Layout, next: Layout, lineages: [Lineage]) {
  require has_lineages(model, lineages), next.keeps_fixed_cells(model)
  claim has_lineages(next, lineages)
}

proof fn folding_keeps_lineages(model: Layout, twin: layout.Twin, lineages: [Lineage]) {
  require model.is_pending(), model.repeats(twin), has_lineages(model, lineages)
  claim has_lineages(model.folded(twin), lineages)

  layout.folding_keeps_fixed_cells(model, twin)
}
