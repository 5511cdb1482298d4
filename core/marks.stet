// A set of positions that's folded as the grammar is, so that it can hold billions of them. Each
// mark stands for evenly spaced copies of a group of earlier marks.

// The positions of some consecutive marks, how many there are, and the highest.
pub type Group { start: Int = 0, end: Int = 0, pub readonly count: Int = 0, last: Int = 0 }

// These two need no marks. The second has just the position 0.
pub const no_positions = Group {}
pub const origin = Group { count: 1 }

// The first copy of the group is moved by `shift`, and each later one by `step` more.
type Mark { group: Group, shift: Int, step: Int, copies: Int }

fn Mark.last(self) -> Int { @shift + (@copies - 1) * @step + @group.last }

pub type Marks { list: List<Mark> = [] }

pub fn Marks.new() -> Marks { Marks {} }

pub fn Marks.size(self) -> Int { @list.size }

// Adds copies of a group. They mustn't overlap, and have to come after the other positions of any
// group that they're to be in.
pub inline fn Marks.add(edit self, group: Group, shift: Int, step: Int, copies: Int) {
  if group.count == 0 or copies == 0 { return }

  // A group that only moves another is left out, so a walk never goes down a long chain for the
  // sake of one position.
  if group.end - group.start == 1 and @list[group.start].copies == 1 {
    inner = @list[group.start]
    @list.push(Mark { group: inner.group, shift: shift + inner.shift, step, copies })
  } else {
    @list.push(Mark { group, shift, step, copies })
  }
}

// Adds one position. Those that are evenly spaced share a mark, unless it's before `first_mark`.
pub fn Marks.add_position(edit self, position: Int, first_mark: Int) {
  if edit @list[first_mark..].last() is some(mark) and mark.group == origin {
    if mark.copies == 1 { mark.step = position - mark.shift }
    if position == mark.last() + mark.step {
      mark.copies += 1
      return
    }
  }

  @add(origin, position, 1, 1)
}

// Groups the marks that have been added since there were `start` of them.
pub fn Marks.group_since(self, start: Int) -> Group {
  if start == @list.size { return no_positions }
  count = @list[start..].sum(mark => mark.copies * mark.group.count)
  Group { start, end: @list.size, count, last: @list[@list.size - 1].last() }
}

// The marks of a group that are yet to be walked, and how many copies of the first have been.
type Frame { at: Int, end: Int, shift: Int, copies_done: Int = 0 }

// Goes through a group's positions in rising order. It keeps its own stack, since the input decides
// how deeply groups nest.
pub type Walk { marks: read Marks, frames: List<Frame> }

// Walks a group that `group_since` made, from its first position that's at least `position`.
pub fn Marks.walk(self, group: Group, position: Int) -> Walk {
  var walk = Walk { marks: self, frames: [] }
  var frame = Frame { at: group.start, end: group.end, shift: 0 }
  if group.count == 0 or position > group.last { return walk }
  loop {
    wanted = position - frame.shift
    frame.at += @list[frame.at..frame.end].partition_point(mark => mark.last() < wanted)
    mark = @list[frame.at]
    frame.copies_done = max(0, mark.copies - 1 - (mark.last() - wanted) / mark.step)
    if mark.group == origin {
      walk.frames.push(frame)
      return walk
    }

    inner = frame.enter(mark)
    walk.frames.push(frame)
    frame = inner
  }
}

// Moves past the next copy of the current mark, and returns a frame for that copy.
inline fn Frame.enter(edit self, mark: Mark) -> Frame {
  shift = @shift + mark.shift + @copies_done * mark.step
  @copies_done += 1
  if @copies_done == mark.copies { (@at, @copies_done) = (@at + 1, 0) }
  Frame { at: mark.group.start, end: mark.group.end, shift }
}

pub fn Walk.next(edit self) -> Int? {
  while edit @frames.last() is some(frame) {
    if frame.at == frame.end {
      _ = @frames.pop()
      continue
    }

    mark = @marks.list[frame.at]
    inner = frame.enter(mark)
    if mark.group == origin { return inner.shift }
    @frames.push(inner)
  }

  none
}
