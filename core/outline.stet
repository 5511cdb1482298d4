// Lists the cells at which each phrase's entries start, so that the entry which holds a position
// can be found by binary search. An entry that's a first use spans several cells.

import ./grammar { Grammar, Range }
import ./offsets { Offsets }
import ./word { Word }

// A phrase's entries are at `cells[bounds[id]..bounds[id + 1]]`. Every call has to pass the offsets
// and ranges of the grammar that the outline was made for, unchanged.
pub type Outline { cells: List<Int>, bounds: List<Int> }

pub fn Outline.new(grammar: Grammar<any Word>) -> Outline {
  var cells = List<Int>(), bounds: List<Int> = [0]
  for id in 0..grammar.id_limit() {
    var range = grammar.range_of(id)
    while range.at != range.end {
      cells.push(range.at)
      _ = grammar.next_entry(edit range)
    }

    bounds.push(cells.size)
  }

  Outline { cells, bounds }
}

// The first cell of the entry that holds the symbol which is that far into a whole phrase.
pub fn Outline.entry_at(self, offsets: Offsets, whole: Range, distance: Int) -> Int {
  entries = @cells[@bounds[whole.phrase]..@bounds[whole.phrase + 1]]
  entries[entries.partition_point(at => offsets.between(whole.at, at) <= distance) - 1]
}
