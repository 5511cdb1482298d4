// Says how many copies of a symbol can be added in one leap, with the same result as pushing each.
//
// Most pushes of a run only raise the open cell's count. A rewrite comes when that cell and the one
// before it match an earlier pair, so each pair that ends with a run is kept here as a stop. A leap
// ends just short of the next stop, and leaves the rewrite to a push. A needless stop only costs
// that push.
//
// Pushes don't pay to keep the stops up to date. Each leap first reads the cells that have changed.

import sorted { SortedSet }
import ./grammar { Grammar, Item, id_of, is_phrase, symbol_item }
import ./word { Word }

// After the entry `left`, the open cell may make a repeated pair once it has `size` copies of
// `item`. The stop lasts until `cell` is rewritten.
type Stop { left: (Item, Int), item: Item, size: Int, cell: Int }

Stop is Ordered

// Every call has to pass the same grammar, which may have been pushed to or widened in between.
pub type RunIndex {
  // Where each cell that has been read starts in the input, and then where the last one ends.
  starts: List<Int>,
  stops: SortedSet<Stop>,
  // The stops in the order of their cells, including those that have been dropped.
  added: List<Stop>,
}

pub fn RunIndex.new() -> RunIndex { RunIndex { starts: [0, 0], stops: SortedSet(), added: [] } }

// Adds at most that many more copies of the symbol that was just pushed, and returns how many.
internal fn RunIndex.leap(
  edit self,
  edit grammar: Grammar<any Word>,
  symbol: Size,
  most: Int,
) -> Int {
  (item, count) = grammar.read_cell(grammar.open_cell())
  if item != symbol_item(symbol) { return 0 }

  @catch_up(grammar)
  copies = @reach(grammar, item, count, count + min(most, grammar.room())) - count
  if copies > 0 { grammar.lengthen_run(symbol, copies) }
  copies
}

// How far the open cell can grow from its size toward a goal, without coming to a stop.
fn RunIndex.reach(edit self, grammar: Grammar<any Word>, item: Item, size: Int, goal: Int) -> Int {
  left = grammar.read_cell(grammar.open_cell() - 1)
  reach = @before_next_stop(left, item, size, goal)

  // A first use isn't a cell, so its pair is found from its phrase.
  if is_phrase(left.0) and grammar.after_first_use(id_of(left.0)) is some((next, count)) {
    if next == item and count > size { return min(reach, count - 1) }
  }

  reach
}

// Drops the stops that the open cell has passed with no rewrite. Their pairs have been broken, and
// can't come back, for the reason that `Grammar.search_pairs` gives.
fn RunIndex.before_next_stop(
  edit self,
  left: (Item, Int),
  item: Item,
  size: Int,
  goal: Int,
) -> Int {
  lowest = Stop { left, item, size: 0, cell: 0 }
  while @stops.iter().at_least(lowest).first() is some(stop)
      and stop.left == left
      and stop.item == item {
    if stop.size > size { return min(goal, stop.size - 1) }
    _ = @stops.remove(stop)
  }

  goal
}

// Reads the settled cells that are new or have been rewritten.
fn RunIndex.catch_up(edit self, grammar: Grammar<any Word>) {
  changed = @first_changed_cell(grammar)
  @starts.truncate(changed + 1)
  while @added.last() is some(stop) and stop.cell >= changed {
    _ = @stops.remove(stop)
    _ = @added.pop()
  }

  for cell in changed..grammar.open_cell() {
    (item, count) = grammar.read_cell(cell)
    @starts.push(@starts[cell] + count * grammar.size_of(item))
    if not is_phrase(item) and count > 1 {
      @add(Stop { left: grammar.read_cell(cell - 1), item, size: count, cell })
    }
  }
}

// A rewrite always moves the end of a cell on. So if one ends where it did, none up to there has
// been rewritten.
fn RunIndex.first_changed_cell(self, grammar: Grammar<any Word>) -> Int {
  var cell = grammar.open_cell(), start = grammar.size
  loop {
    (item, count) = grammar.read_cell(cell)
    start -= count * grammar.size_of(item)
    if @starts.get(cell) == start { return cell }
    cell -= 1
  }
}

fn RunIndex.add(edit self, stop: Stop) {
  _ = @stops.add(stop)
  @added.push(stop)
}
