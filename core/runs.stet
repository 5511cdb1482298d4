// Says how many copies of a symbol can be added in one leap, with the same result as pushing each.
//
// Most pushes of a run only make the open cell climb a ladder. A symbol's ladder is its counts: a,
// a^2, a^3. A family of phrases is one too, where each rung is the one below and some more copies:
// #1, #2 = #1 a^2, #3 = #2 a. A log whose runs keep growing makes a rung for each of them.
//
// A climb is only interrupted where the last two cells match an earlier pair, so each pair that
// could do that is kept here as a stop. A leap ends short of the next stop, and leaves the rewrite
// to a push. So a needless stop only costs a few pushes.
//
// Pushes don't pay to keep the stops up to date. Each leap first reads the cells that have changed.

import sorted { SortedSet }
import ./grammar {
  Grammar, Item, PhraseId, id_of, is_phrase, max_size, phrase_item, phrase_or_top, symbol_item, top,
}
import ./word { Word }

// An item and its count.
type Entry = (Item, Int)

// A ladder is known by its symbol, or by the root of its family. `size` counts symbols.
type Rung { ladder: Item, size: Int }

Rung is Ordered

// A climb may be interrupted at this rung, if the cell before is `left`. The stop lasts until
// `cell` is rewritten.
type Stop { left: Entry, rung: Rung, cell: Int }

Stop is Ordered

const any_entry: Entry = (-1, 0)

// Every call has to pass the same grammar, which may have been pushed to or widened in between.
pub type RunIndex {
  // Where each cell that has been read starts in the input, and then where the last one ends.
  starts: List<Int> = [0, 0],
  // The first of those cells that uses each phrase.
  homes: List<Int> = [0],
  stops: SortedSet<Stop> = SortedSet(),
  // The stops in the order of their cells, including those that have been dropped.
  added: List<Stop> = [],
  // For each root, the phrases that climbs last went through, lowest first. A family can branch,
  // but a climb takes the branch that needs the fewest copies, so it never goes back to an older
  // one.
  routes: Map<PhraseId, List<PhraseId>> = Map(),
}

pub fn RunIndex.new() -> RunIndex { RunIndex {} }

// Adds at most that many more copies of the symbol that was just pushed, and returns how many.
internal fn RunIndex.leap(
  edit self,
  edit grammar: Grammar<any Word>,
  symbol: Size,
  most: Int,
) -> Int {
  proved require grammar.is_valid(), grammar.size <= max_size
  claim grammar.has_added(old grammar, symbol, result)

  @catch_up(edit grammar)
  open = grammar.read_cell(grammar.open_cell())
  rung = @rung_of(grammar, open) else return 0
  reach = @reach(grammar, rung, rung.size + min(most, grammar.room()))
  if open.0 == symbol_item(symbol) {
    if reach <= rung.size { return 0 }
    grammar.lengthen_run(symbol, reach - rung.size)
    return reach - rung.size
  }

  grammar.climb(symbol, @highest_above(grammar, id_of(open.0), reach) else return 0)
}

// A phrase is on no ladder while its home is still open. A root isn't either, since it may go on
// with any symbol.
fn RunIndex.rung_of(self, grammar: Grammar<any Word>, entry: Entry) -> Rung? {
  (item, count) = entry
  if not is_phrase(item) { return Rung { ladder: item, size: count } }
  if count != 1 or id_of(item) >= @homes.size { return none }
  root = grammar.lineage_of(id_of(item)).root
  if root == id_of(item) { return none }
  Rung { ladder: phrase_item(root), size: grammar.size_of(item) }
}

// The size that the open cell can climb to from its rung, without passing a goal or coming to a
// stop.
fn RunIndex.reach(edit self, grammar: Grammar<any Word>, rung: Rung, goal: Int) -> Int {
  left = grammar.read_cell(grammar.open_cell() - 1)
  var reach = @before_next_stop(left, rung, goal)
  if is_phrase(rung.ladder) { reach = @before_next_stop(any_entry, rung, reach) }
  if phrase_or_top(left.0) == top { return reach }

  // The phrase on the left would merge with another copy, and its first use is in a pair too.
  for entry in [(left.0, 1), grammar.after_first_use(id_of(left.0))] {
    other = @rung_of(grammar, entry) else continue
    if other.ladder == rung.ladder and other.size > rung.size { reach = min(reach, other.size - 1) }
  }

  reach
}

// Drops the stops that the open cell has got past. Their pairs have been broken, and can't come
// back for the reason that `Grammar.search_pairs` gives, or else they're on no route or are part of
// one.
fn RunIndex.before_next_stop(edit self, left: Entry, rung: Rung, goal: Int) -> Int {
  lowest = Stop { left, rung: Rung { ..rung, size: 0 }, cell: 0 }
  while @stops.iter().at_least(lowest).first() is some(stop) {
    if stop.left != left or stop.rung.ladder != rung.ladder { break }
    if stop.rung.size > rung.size { return min(goal, stop.rung.size - 1) }
    _ = @stops.remove(stop)
  }

  goal
}

// Notes that a climb has come to a phrase, and returns the highest one further along its route that
// has no more symbols than the limit.
fn RunIndex.highest_above(
  edit self,
  grammar: Grammar<any Word>,
  id: PhraseId,
  limit: Int,
) -> PhraseId? {
  lineage = grammar.lineage_of(id)
  edit route = @routes.get_or_insert(lineage.root, [])
  if route.get(lineage.depth - 1) != id {
    route.truncate(lineage.depth)
    route.grow_to(lineage.depth, top)
  }

  var below = id
  for at in reverse 0..lineage.depth {
    if replace(edit route[at], below) == below { break }
    below = grammar.lineage_of(below).parent
  }

  above = route[lineage.depth..]
  above[..above.partition_point(higher => grammar.size_of(phrase_item(higher)) <= limit)].last()
}

// Reads the settled cells that are new or have been rewritten.
fn RunIndex.catch_up(edit self, edit grammar: Grammar<any Word>) {
  proved require grammar.is_valid()
  claim grammar.is_valid(), grammar.layout == old grammar.layout

  changed = @first_changed_cell(grammar)
  @starts.truncate(changed + 1)
  while @homes.last() is some(home) and home >= changed { _ = @homes.pop() }
  while @added.last() is some(stop) and stop.cell >= changed {
    _ = @stops.remove(stop)
    _ = @added.pop()
  }

  for cell in changed..grammar.open_cell() {
    (item, count) = grammar.read_cell(cell)
    @starts.push(@starts[cell] + count * grammar.size_of(item))

    // Homes come in the order of their phrases' ids.
    id = @homes.size
    if item == phrase_item(id) {
      grammar.trace_lineage(id)
      @homes.push(cell)
      @add_stops(grammar, grammar.read_cell(grammar.range_of(id).at - 1), (item, 1), cell)
    }

    @add_stops(grammar, grammar.read_cell(cell - 1), (item, count), cell)
  }
}

// A rewrite always moves the end of a cell on. So if one ends where it did, none up to there has
// been rewritten.
fn RunIndex.first_changed_cell(self, grammar: Grammar<any Word>) -> Int {
  var cell = grammar.open_cell(), start = grammar.size
  loop {
    (item, count) = grammar.read_cell(cell)
    start -= count * grammar.size_of(item)
    if @starts.get(cell) == start { return cell }
    cell -= 1
  }
}

// A pair can interrupt a climb to its second entry. If it's a rung and then more of that one's run,
// it can also lead a climb off its route.
fn RunIndex.add_stops(edit self, grammar: Grammar<any Word>, left: Entry, right: Entry, cell: Int) {
  if @rung_of(grammar, right) is some(rung) and rung.size > 1 { @add(Stop { left, rung, cell }) }
  if is_phrase(left.0)
      and @rung_of(grammar, left) is some(rung)
      and grammar.lineage_of(id_of(left.0)).ending == right.0 {
    @add(Stop { left: any_entry, rung: Rung { ..rung, size: rung.size + 1 }, cell })
  }
}

fn RunIndex.add(edit self, stop: Stop) {
  _ = @stops.add(stop)
  @added.push(stop)
}
