// Says where each of a grammar's cells starts in the input, so that a position can be found by
// binary search.

import ./grammar { Grammar, Range }
import ./items { top }
import ./layout { Layout }
import ./word { Word }

// Every call has to pass cells of the grammar that the offsets were made for, unchanged.
pub type Offsets { starts: List<Int> }

// Whether these are the offsets of that layout.
pub spec fn Offsets.fits(self, model: Layout) -> Bool {
  @starts.size == model.offsets.size
    and every at in 1..@starts.size { @starts[at] == model.offsets[at] }
}

pub fn Offsets.new(grammar: Grammar<any Word>) -> Offsets {
  spec model = grammar.layout

  claim if grammar.is_stored() { result.fits(model) }

  cells = grammar.range_of(top)

  // The first cell is a placeholder, and takes up no room.
  var starts = List.filled(cells.end + 1, 0)
  for at in cells.at..cells.end {
    invariant if grammar.is_stored() {
      every done in 1..=at { starts[done] == model.offsets[done] }
    }

    proof if grammar.is_stored() { layout.describe_cell(model, at) }

    (item, count) = grammar.read_cell(at)
    starts[at + 1] = starts[at] + count * grammar.size_of(item)
  }

  Offsets { starts }
}

// The number of symbols that the cells from one up to another expand to.
pub fn Offsets.between(self, start: Int, end: Int) -> Int { @starts[end] - @starts[start] }

// The cell that holds the symbol which is that far into a range.
pub fn Offsets.cell_at(self, range: Range, distance: Int) -> Int {
  position = @starts[range.at] + distance
  range.at + @starts[range.at + 1..range.end].partition_point(start => start <= position)
}
