// Says how many copies of a symbol can be added in one leap, with the same result as pushing each.
//
// Most pushes of a run only raise the count of the open cell. That's only interrupted where the
// last two cells match an earlier pair, so each pair that could do that is kept here as a stop. A
// leap ends short of the next stop, and leaves the rewrite to a push. So a needless stop only costs
// a push.
//
// Pushes don't pay to keep the stops up to date. Each leap first reads the cells that have changed.

import sorted { SortedSet }
import ./grammar { Grammar, max_size }
import ./items { Entry, Item, id_of, is_phrase, phrase_item, phrase_or_top, symbol_item, top }
import ./word { Word }

// A cell that's a run of a symbol, and the one before it.
type Stop { left: Entry, run: Entry, cell: Int }

Stop is Ordered

// A stop that was added or removed as a cell was read.
type Change { cell: Int, stop: Stop, was_added: Bool }

// Every call has to pass the same grammar, which may have been pushed to or widened in between.
pub type RunIndex {
  // Where each cell that has been read starts in the input, and then where the last one ends.
  starts: List<Int> = [0, 0],
  // The first of those cells that uses each phrase.
  homes: List<Int> = [0],
  stops: SortedSet<Stop> = SortedSet(),
  // These are in the order of their cells, so that those of a rewritten cell can be undone.
  changes: List<Change> = [],
}

pub fn RunIndex.new() -> RunIndex { RunIndex {} }

// Adds at most that many more copies of the symbol that was just pushed, and returns how many.
internal fn RunIndex.leap(
  edit self,
  edit grammar: Grammar<any Word>,
  symbol: Size,
  most: Int,
) -> Int {
  proved require grammar.is_valid(), grammar.size <= max_size
  claim grammar.has_added(old grammar, symbol, result)

  (item, count) = grammar.read_cell(grammar.open_cell())
  if item != symbol_item(symbol) { return 0 }
  first_removed = grammar.take_first_removed()
  @catch_up(grammar, first_removed)
  copies = @reach(grammar, item, count, count + min(most, grammar.room())) - count
  if copies <= 0 { return 0 }
  grammar.lengthen_run(symbol, copies)
  copies
}

// The count that the open cell can rise to, without passing a goal or coming to a stop.
fn RunIndex.reach(self, grammar: Grammar<any Word>, item: Item, count: Int, goal: Int) -> Int {
  left = grammar.read_cell(grammar.open_cell() - 1)
  var reach = goal
  if @stops.iter().at_least(Stop { left, run: (item, count + 1), cell: 0 }).first() is some(stop)
      and stop.left == left
      and stop.run.0 == item {
    reach = min(reach, stop.run.1 - 1)
  }

  // The first use of a phrase on the left is in a pair too.
  if phrase_or_top(left.0) == top { return reach }
  next = grammar.after_first_use(id_of(left.0))
  if next.0 == item and next.1 > count { min(reach, next.1 - 1) } else { reach }
}

// Reads the settled cells that are new or have been rewritten.
fn RunIndex.catch_up(edit self, grammar: Grammar<any Word>, first_removed: Int) {
  changed = @first_changed_cell(grammar, first_removed)
  @starts.truncate(changed + 1)
  while @homes.last() is some(home) and home >= changed { _ = @homes.pop() }
  while @changes.last() is some(change) and change.cell >= changed {
    _ = if change.was_added { @stops.remove(change.stop) } else { @stops.add(change.stop) }
    _ = @changes.pop()
  }

  for cell in changed..grammar.open_cell() {
    (item, count) = grammar.read_cell(cell)
    @starts.push(@starts[cell] + count * grammar.size_of(item))
    if stop_at(grammar, cell) is some(stop) {
      _ = @stops.add(stop)
      @changes.push(Change { cell, stop, was_added: true })
    }

    // Homes come in the order of their phrases' ids. A phrase breaks the pair at each of its ends.
    if item != phrase_item(@homes.size) { continue }
    @homes.push(cell)
    range = grammar.range_of(id_of(item))
    for broken in [range.at, range.end] {
      if stop_at(grammar, broken) is some(stop) and @stops.remove(stop) {
        @changes.push(Change { cell, stop, was_added: false })
      }
    }
  }
}

// A rewrite always moves the end of a cell on. So if one ends where it did, and none up to there
// has been removed, none has been rewritten either.
fn RunIndex.first_changed_cell(self, grammar: Grammar<any Word>, first_removed: Int) -> Int {
  var cell = grammar.open_cell(), start = grammar.size
  loop {
    (item, count) = grammar.read_cell(cell)
    start -= count * grammar.size_of(item)
    if cell <= first_removed and @starts.get(cell) == start { return cell }
    cell -= 1
  }
}

// The first copy of a run is always pushed, so it needs no stop.
fn stop_at(grammar: Grammar<any Word>, cell: Int) -> Stop? {
  run = grammar.read_cell(cell)
  if is_phrase(run.0) or run.1 == 1 { return none }
  Stop { left: grammar.read_cell(cell - 1), run, cell }
}
