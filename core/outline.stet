// Lists the cells at which each phrase's entries start, so that the entry which holds a position
// can be found by binary search. An entry that's a first use spans several cells.

import ./grammar { Grammar, Range }
import ./layout { Layout }
import ./offsets { Offsets }
import ./word { Word }

// A phrase's entries are at `cells[bounds[id]..bounds[id + 1]]`. Every call has to pass the offsets
// and ranges of the grammar that the outline was made for, unchanged.
pub type Outline { cells: List<Int>, bounds: List<Int> }

// Whether this is the outline of that layout.
pub spec fn Outline.fits(self, model: Layout) -> Bool {
  @bounds.size == model.phrases.size + 1 and lists_phrases(model, @cells, @bounds)
}

spec fn lists_phrases(model: Layout, cells: [Int], bounds: [Int]) -> Bool {
  every id in 0..bounds.size - 1 {
    0 <= bounds[id] <= bounds[id + 1] <= cells.size
      and lists_entries(model, id, cells[bounds[id]..bounds[id + 1]], model.end_of_range(id))
  }
}

// Whether these are all of a phrase's entries that come before a cell.
spec fn lists_entries(model: Layout, id: Int, entries: [Int], end: Int) -> Bool {
  opaque

  (entries.get(0) else end) == model.start_of_range(id) and every n, at in entries {
    model.has_entry(id, at) and model.after_entry(id, at) == (entries.get(n + 1) else end)
  }
}

pub fn Outline.new(grammar: Grammar<any Word>) -> Outline {
  spec model = grammar.layout

  claim if grammar.is_stored() { result.fits(model) }

  var cells = List<Int>(), bounds: List<Int> = [0]
  for id in 0..grammar.id_limit() {
    invariant bounds.size == id + 1, bounds[id] == cells.size
    invariant if grammar.is_stored() { lists_phrases(model, cells, bounds) }

    add_entries(grammar, id, edit cells)
    bounds.push(cells.size)
  }

  Outline { cells, bounds }
}

fn add_entries(grammar: Grammar<any Word>, id: Int, edit cells: List<Int>) {
  spec model = grammar.layout
  spec earlier = old cells

  claim earlier.is_prefix_of(cells)
  claim if grammar.is_stored() {
    lists_entries(model, id, cells[earlier.size..], model.end_of_range(id))
  }

  var range = grammar.range_of(id)
  proof if grammar.is_stored() { layout.range_starts_with_an_entry(model, id) }

  while range.at != range.end {
    invariant if grammar.is_stored() {
      range.phrase == id
        and range.is_at_entry(model)
        and lists_entries(model, id, cells[earlier.size..], range.at)
    }

    proof if grammar.is_stored() { layout.describe_entry(model, id, range.at) }
    cells.push(range.at)
    _ = grammar.next_entry(edit range)
  }
}

// The first cell of the entry that holds the symbol which is that far into a whole phrase.
pub fn Outline.entry_at(
  self,
  offsets: Offsets,
  whole: Range,
  distance: Int,
  model: ProofOnly<Layout>,
) -> Int {
  spec id = whole.phrase
  spec is_ready =
    model.is_finished() and @fits(model) and offsets.fits(model) and whole.is_all_of(model, id)

  claim if is_ready and 0 <= distance < model.stretch(whole.at, whole.end).size {
    model.has_entry(id, result)
      and model.offsets[result]
        <= model.offsets[whole.at] + distance
        < model.offsets[model.after_entry(id, result)]
  }

  entries = @cells[@bounds[whole.phrase]..@bounds[whole.phrase + 1]]
  entries[entries.partition_point(at => offsets.between(whole.at, at) <= distance) - 1]
}
