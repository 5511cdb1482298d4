// A set of positions that's folded as the grammar is, so that it can hold billions of them. Each
// mark stands for evenly spaced copies of a group of earlier marks.

part marks/listing

// The marks from `start` up to `end`, with the number of their positions and the highest one.
pub type Group {
  start: Int = 0,
  end: Int = 0,
  pub readonly count: Int = 0,
  last: Int = 0,
  listing: ProofOnly<Listing>,
}
  claim @count == @positions().size, @count == 0 or @last == @positions()[@count - 1]

pub spec fn Group.positions(self) -> [Int] { @listing.positions }

// These two need no marks. The second has just the position 0.
pub fn no_positions() -> Group { Group { listing: proof_only(Listing { positions: [] }) } }

pub fn origin() -> Group {
  Group { count: 1, listing: proof_only(Listing { positions: [0] }) }
}

pub fn Group.is_origin(self) -> Bool { @start == @end and @count > 0 }

// The first copy of the group is moved by `shift`, and each later one by `step` more.
// `last` is the highest position in them all.
type Mark { group: Group, shift: Int, step: Int, copies: Int, last: Int }
  where step > 0 and copies > 0
  claim @last == @shift + (@copies - 1) * @step + @group.last

fn Mark.new(group: Group, shift: Int, step: Int, copies: Int) -> Mark {
  Mark { group, shift, step, copies, last: shift + (copies - 1) * step + group.last }
}

pub type Marks { list: List<Mark> = [] }
  claim every at, mark in @list {
    mark.group.count > 0 and mark.group.end <= at and mark.group.is_in(@list)
  }

pub spec fn Marks.has(self, group: Group) -> Bool { group.is_in(@list) }

// The positions of the marks that have been added since there were `start` of them.
pub spec fn Marks.since(self, start: Int) -> [Int] {
  if 0 <= start <= @list.size { joined(@list[start..], 0) } else { [] }
}

// Whether it starts with all of some earlier marks.
pub spec fn Marks.extends(self, earlier: Marks) -> Bool { @shares(earlier, earlier.list.size) }

pub spec fn Marks.shares(self, other: Marks, count: Int) -> Bool {
  0 <= count <= @list.size
    and count <= other.list.size
    and identical(@list[..count], other.list[..count])
}

// Whether it's some earlier marks, and then marks for those positions.
pub spec fn Marks.follows(self, earlier: Marks, positions: [Int]) -> Bool {
  @extends(earlier) and @since(earlier.list.size) == positions
}

pub fn Marks.new() -> Marks { Marks {} }

pub fn Marks.size(self) -> Int { @list.size }

// Adds copies of a group. They mustn't overlap, and have to come after the other positions of any
// group that they're to be in.
internal inline fn Marks.add(edit self, group: Group, shift: Int, step: Int, copies: Int) {
  proved require @has(group)
  claim @follows(old self, spaced(group.positions(), shift, step, copies))

  if group.count == 0 or copies <= 0 { return }

  // A group that only moves another is left out, so a walk never goes down a long chain for the
  // sake of one position.
  if group.end - group.start == 1 and @list[group.start].copies == 1 {
    inner = @list[group.start]
    proof join_one(@list, group.start, 0)
    proof space_shifted(inner.group.positions(), inner.shift, shift, step, copies)
    @push(Mark.new(inner.group, shift + inner.shift, step, copies))
  } else {
    @push(Mark.new(group, shift, step, copies))
  }
}

fn Marks.push(edit self, mark: Mark) {
  proved require @has(mark.group), mark.group.count > 0
  claim @follows(old self, mark.positions(0))

  @list.push(mark)
}

// Adds one position. Those that are evenly spaced share a mark, unless it's before `first_mark`.
pub fn Marks.add_position(edit self, position: Int, first_mark: Int) {
  require 0 <= first_mark <= @list.size
  claim @shares(old self, first_mark),
    @since(first_mark) == (old self).since(first_mark) + [position]

  if @list[first_mark..].last() is some(mark) and mark.group.is_origin() {
    step = if mark.copies == 1 { position - mark.shift } else { mark.step }
    if position == mark.last + step {
      longer = Mark.new(mark.group, mark.shift, step, mark.copies + 1)
      proof {
        split_spaced([0], mark.shift, step, mark.copies, 1)
        prove longer.positions(0) == mark.positions(0) + [position]
        join_last(@list[first_mark..], 0)
      }

      @list[@list.size - 1] = longer
      return
    }
  }

  @add(origin(), position, 1, 1)
}

// Groups the marks that have been added since there were `start` of them.
pub fn Marks.group_since(self, start: Int) -> Group {
  claim @has(result), not result.is_origin(), result.positions() == @since(start)

  if start == @list.size { return no_positions() }
  marks = @list[start..]
  count = marks.sum(mark => mark.copies * mark.group.count)
  proof {
    count_joined(marks, 0)
    join_last(marks, 0)
    describe_mark(marks[marks.size - 1], 0)
  }

  spec listing = Listing { positions: @since(start) }
  Group {
    start,
    end: @list.size,
    count,
    last: marks[marks.size - 1].last,
    listing: proof_only(listing),
  }
}

// The marks of a group that are yet to be walked, and how many copies of the first have been.
type Frame { at: Int, end: Int, shift: Int, copies_done: Int = 0 }

// Goes through a group's positions in rising order. It keeps its own stack, since the input decides
// how deeply groups nest.
pub type Walk { marks: read Marks, frames: List<Frame> }
  claim every frame in @frames { frame.is_in(@marks.list) }

pub spec fn Walk.remaining(self) -> [Int] { rest_of(@frames, @marks.list) }

// Walks a group that `group_since` made, from its first position that's at least `position`.
pub fn Marks.walk(self, group: Group, position: Int) -> Walk {
  spec all = group.positions()
  spec is_ready = @has(group) and not group.is_origin()

  require group.count == 0 or 0 <= group.start < group.end <= @list.size
  claim if is_ready { has_passed(all, result.remaining(), position) }
  claim if is_ready {
    result.remaining().is_empty() or result.remaining()[0] >= position
  }

  var frames = List<Frame>(), frame = Frame { at: group.start, end: group.end, shift: 0 }
  if group.count == 0 or position > group.last { return Walk { marks: self, frames } }
  loop {
    invariant if is_ready {
      has_passed(all, frame.rest(@list) + rest_of(frames, @list), position)
    }

    frame.skip_to(@list, position)

    mark = @list[frame.at]
    if mark.group.is_origin() {
      proof start_copy(frame, @list)
      frames.push(frame)
      return Walk { marks: self, frames }
    }

    inner = frame.enter(@list)
    frames.push(frame)
    frame = inner
  }
}

// Moves on to the first copy of a mark that has a position as high as that. There has to be one.
fn Frame.skip_to(edit self, marks: [Mark], position: Int) {
  spec was = old self

  proved require @is_in(marks), @copies_done == 0, every mark in marks { mark.group.count > 0 }
  claim @is_in(marks), @at < @end
  claim has_passed(was.rest(marks), @rest(marks), position)
  claim @next_shift(marks) + marks[@at].group.last >= position

  wanted = position - @shift
  unwalked = marks[@at..@end]
  passed = unwalked.partition_point(mark => mark.last < wanted)
  mark = unwalked[passed]
  @at += passed
  proof skip_marks(was, self, marks, position)
  spec middle = self
  @copies_done = max(0, mark.copies - 1 - (mark.last - wanted) / mark.step)
  proof { skip_copies(middle, self, marks, position) }
}

// Moves past the next copy of the current mark, and returns a frame for that copy.
inline fn Frame.enter(edit self, marks: [Mark]) -> Frame {
  spec was = old self
  spec group = marks[was.at].group
  spec positions = shifted(group.positions(), was.next_shift(marks))

  proved require @is_in(marks), @at < @end, marks[@at].group.is_in(marks)
  claim @is_in(marks), was.rest(marks) == positions + @rest(marks)
  claim result.is_in(marks), result.copies_done == 0, result.shift == was.next_shift(marks)
  claim group.is_origin() or result.rest(marks) == positions

  mark = marks[@at]
  shift = @shift + mark.shift + @copies_done * mark.step
  @copies_done += 1
  if @copies_done == mark.copies { (@at, @copies_done) = (@at + 1, 0) }
  inner = Frame { at: mark.group.start, end: mark.group.end, shift }
  proof {
    start_frame(self, marks)
    shift_joined(marks[inner.at..inner.end], shift)
  }

  inner
}

pub fn Walk.next(edit self) -> Int? {
  spec whole = (old self).remaining()

  claim whole == (if result is some(position) { [position] } else { [] }) + @remaining()
  claim (result is none) == whole.is_empty()

  while @frames.last() is some(top) {
    invariant @remaining() == whole, every frame in @frames { frame.is_in(@marks.list) }

    if top.at == top.end {
      _ = @frames.pop()
      continue
    }

    is_origin = @marks.list[top.at].group.is_origin()
    inner = @frames[@frames.size - 1].enter(@marks.list)
    if is_origin { return inner.shift }
    @frames.push(inner)
  }

  none
}
