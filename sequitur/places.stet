// Says where something is in the input.

part of sequitur

// The positions at which something starts. It borrows the summary, so it can't be used after a
// push.
pub type Places<T: Copy> { summary: read Summary<T>, marks: Marks, group: Group }
  claim @marks.has(@group), not @group.is_origin(), is_rising(@all())

// The positions, which are never listed.
pub spec fn Places.all(self) -> [Int] { @group.positions() }

// Whether a scan of the input would find a pattern at a position.
pub spec fn Summary.has_at(self, position: Int, pattern: [T], equal: fn(T, T) -> Bool) -> Bool {
  pattern.size > 0
    and 0 <= position <= @input().size - pattern.size
    and every at, symbol in pattern { equal(@input()[position + at], symbol) }
}

// Whether a symbol is equal to at most one that the summary keeps, which then has the same hash.
pub spec fn Summary.can_look_up(
  self,
  symbol: T,
  equal: fn(T, T) -> Bool,
  hash: fn(T) -> u64,
) -> Bool {
  @alphabet.can_find(symbol, hash(symbol), equal)
}

// Finds every appearance of a pattern, however the grammar groups it, including those that overlap.
// An empty pattern appears nowhere. Pass the `equal` and `hash` that the symbols were pushed with.
//
// The time is at most in proportion to the grammar times the pattern, and to the input plus the
// pattern.
pub fn Summary.search(
  self,
  pattern: [T],
  equal: fn(T, T) -> Bool,
  hash: fn(T) -> u64,
) -> Places<T> {
  from self
  spec is_exact = every symbol in pattern { @can_look_up(symbol, equal, hash) }

  // No appearance is invented, whatever the hash is, and none is missed unless it's inconsistent.
  claim every position in result.all() { @has_at(position, pattern, equal) }
  claim every position in 0..@input().size {
    if is_exact and @has_at(position, pattern, equal) { result.all().has(position) }
  }

  nowhere = Places { summary: self, marks: Marks.new(), group: no_positions() }
  if pattern.is_empty() { return nowhere }
  var ids = List<Int>()
  for at, symbol in pattern {
    invariant ids.size == at
    invariant every done, id in ids {
      0 <= id < @alphabet.symbols.size and equal(@alphabet.symbols[id], pattern[done])
    }

    ids.push(@alphabet.find(symbol, hash(symbol), equal) else return nowhere)
  }

  spec wanted = ids
  (marked, group) = find_pattern(@grammar, Pattern.new(ids))
  proof matching.find_all(wanted, @layout().input)

  Places { summary: self, marks: marked, group }
}

// Finds the copies that the phrase's occurrences count, in time that's in proportion to the
// grammar.
pub fn Phrase.places(self) -> Places<T> {
  spec input = @summary.input()

  claim every position in result.all() {
    0 <= position <= input.size - @symbols().size
      and identical(input[position..position + @symbols().size], @symbols())
  }

  (marked, group) = find_copies(@summary.grammar, @id)
  proof layout.describe_range(@summary.layout(), @id)
  Places { summary: @summary, marks: marked, group }
}

// The number of positions, which is known without going through them.
pub fn Places.count(self) -> Int {
  claim result == @all().size

  @group.count
}

// The positions that are at least `start`, in rising order. Those before it aren't gone through.
pub fn Places.positions(self, start: Position = 0) -> Positions {
  claim result.remaining() == @all().filter(position => position >= start)

  walk = @marks.walk(@group, start)
  Positions { walk }
}

// Gives each position in amortized constant time.
pub type Positions { walk: Walk }

// The positions that are yet to be given.
pub spec fn Positions.remaining(self) -> [Int] { @walk.remaining() }

pub Positions is Iterator {
  fn next(edit self) -> Int? {
    claim if result is some(position) {
      (old self).remaining() == [position] + @remaining()
    } else {
      (old self).remaining().is_empty() and @remaining().is_empty()
    }

    @walk.next()
  }
}
