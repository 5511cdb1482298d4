// Lists the positions that marks stand for, and those that a walk has left, for the proofs.

part of marks

spec data Listing { positions: List<Int> }

pub spec fn shifted(positions: [Int], shift: Int) -> [Int] {
  opaque

  claim result.size == positions.size,
    every at, position in positions { result[at] == position + shift }

  positions.map(position => position + shift)
}

pub spec fn is_rising(positions: [Int]) -> Bool {
  every later in 0..positions.size {
    every earlier in 0..later { positions[earlier] < positions[later] }
  }
}

// Copies of some positions, the first moved by `shift` and each later one by `step` more.
pub spec fn spaced(positions: [Int], shift: Int, step: Int, copies: Int) -> [Int] {
  decreases copies
  claim result.size == positions.size * max(copies, 0)

  if copies <= 0 { return [] }
  shifted(positions, shift) + spaced(positions, shift + step, step, copies - 1)
}

spec fn Mark.positions(self, shift: Int) -> [Int] {
  spaced(@group.positions(), shift + @shift, @step, @copies)
}

spec fn joined(marks: [Mark], shift: Int) -> [Int] {
  opaque

  if marks.is_empty() { [] } else { marks[0].positions(shift) + joined(marks[1..], shift) }
}

spec fn Group.is_in(self, marks: [Mark]) -> Bool {
  0 <= @start <= @end <= marks.size
    and @positions() == if @is_origin() { [0] } else { joined(marks[@start..@end], 0) }
}

spec fn Frame.is_in(self, marks: [Mark]) -> Bool {
  0 <= @at <= @end <= marks.size
    and 0 <= @copies_done
    and (@at == @end or @copies_done < marks[@at].copies)
}

// How far the next copy of the current mark's group is moved.
spec fn Frame.next_shift(self, marks: [Mark]) -> Int {
  if 0 <= @at < marks.size { @shift + marks[@at].shift + @copies_done * marks[@at].step } else { 0 }
}

spec fn Frame.rest(self, marks: [Mark]) -> [Int] {
  opaque

  if not (0 <= @at < @end <= marks.size) { return [] }
  mark = marks[@at]
  spaced(mark.group.positions(), @next_shift(marks), mark.step, mark.copies - @copies_done)
    + joined(marks[@at + 1..@end], @shift)
}

spec fn rest_of(frames: [Frame], marks: [Mark]) -> [Int] {
  if frames.is_empty() { return [] }
  frames[frames.size - 1].rest(marks) + rest_of(frames[..frames.size - 1], marks)
}

// Whether `rest` is the end of `all`, and comes after a position that's too low or after nothing.
pub spec fn has_passed(all: [Int], rest: [Int], position: Int) -> Bool {
  passed = all.size - rest.size
  passed >= 0 and all[passed..] == rest and (passed == 0 or all[passed - 1] < position)
}

pub proof fn follow_on(first: Marks, second: Marks, third: Marks) {
  require second.extends(first), third.extends(second)
  claim third.follows(first, second.since(first.list.size) + third.since(second.list.size))

  split_joined(third.list, first.list.size, second.list.size, third.list.size, 0)
}

pub proof fn split_spaced(positions: [Int], shift: Int, step: Int, first: Int, second: Int) {
  require first >= 0, second >= 0
  decreases first
  claim spaced(positions, shift, step, first + second)
    == spaced(positions, shift, step, first) + spaced(positions, shift + first * step, step, second)

  if first > 0 {
    split_spaced(positions, shift + step, step, first - 1, second)
  }
}

pub proof fn space_shifted(positions: [Int], moved: Int, shift: Int, step: Int, copies: Int) {
  decreases copies
  claim spaced(shifted(positions, moved), shift, step, copies)
    == spaced(positions, shift + moved, step, copies)

  if copies > 0 {
    space_shifted(positions, moved, shift + step, step, copies - 1)
  }
}

proof fn shift_spaced(positions: [Int], shift: Int, step: Int, copies: Int, moved: Int) {
  decreases copies
  claim shifted(spaced(positions, shift, step, copies), moved)
    == spaced(positions, shift + moved, step, copies)

  if copies > 0 {
    shift_spaced(positions, shift + step, step, copies - 1, moved)
  }
}

proof fn end_spaced(positions: [Int], shift: Int, step: Int, copies: Int) {
  spec all = spaced(positions, shift, step, copies)

  require positions.size > 0, copies > 0

  claim all.size > 0,
    all[all.size - 1] == shift + (copies - 1) * step + positions[positions.size - 1]
}

proof fn describe_mark(mark: Mark, shift: Int) {
  spec all = mark.positions(shift)

  require mark.group.count > 0

  claim all.size > 0, all[all.size - 1] == shift + mark.last

  end_spaced(mark.group.positions(), shift + mark.shift, mark.step, mark.copies)
}

proof fn shift_joined(marks: [Mark], shift: Int) {
  claim joined(marks, shift) == shifted(joined(marks, 0), shift)

  if not marks.is_empty() {
    shift_spaced(marks[0].group.positions(), marks[0].shift, marks[0].step, marks[0].copies, shift)
    shift_joined(marks[1..], shift)
  }
}

proof fn split_joined(marks: [Mark], start: Int, middle: Int, end: Int, shift: Int) {
  require 0 <= start <= middle <= end <= marks.size
  decreases middle - start
  claim joined(marks[start..end], shift)
    == joined(marks[start..middle], shift) + joined(marks[middle..end], shift)

  if start < middle { split_joined(marks, start + 1, middle, end, shift) }
}

proof fn join_one(marks: [Mark], at: Int, shift: Int) {
  require 0 <= at < marks.size
  claim joined(marks[at..at + 1], shift) == marks[at].positions(shift)
}

proof fn join_last(marks: [Mark], shift: Int) {
  spec last = marks.size - 1

  require last >= 0

  claim joined(marks, shift) == joined(marks[..last], shift) + marks[last].positions(shift)
}

proof fn count_joined(marks: [Mark], shift: Int) {
  claim joined(marks, shift).size == marks.sum(mark => mark.copies * mark.group.count)

  if not marks.is_empty() { count_joined(marks[1..], shift) }
}

proof fn start_frame(frame: Frame, marks: [Mark]) {
  claim if frame.is_in(marks) and frame.copies_done == 0 {
    frame.rest(marks) == joined(marks[frame.at..frame.end], frame.shift)
  }
}

proof fn start_copy(frame: Frame, marks: [Mark]) {
  require frame.is_in(marks), frame.at < frame.end, marks[frame.at].group.positions() == [0]
  claim frame.rest(marks).size > 0, frame.rest(marks)[0] == frame.next_shift(marks)
}

// Whole marks are passed, and the last of them ends too low.
proof fn skip_marks(frame: Frame, next: Frame, marks: [Mark], position: Int) {
  spec last = next.at - 1

  require frame.is_in(marks), frame.copies_done == 0, frame.at <= next.at < frame.end
  require next == Frame { ..frame, at: next.at }, every mark in marks { mark.group.count > 0 }
  require next.at == frame.at or frame.shift + marks[last].last < position

  claim has_passed(frame.rest(marks), next.rest(marks), position)

  split_joined(marks, frame.at, next.at, frame.end, frame.shift)
  if next.at > frame.at {
    join_last(marks[frame.at..next.at], frame.shift)
    describe_mark(marks[last], frame.shift)
  }
}

// Copies of the current mark are passed, and the last of them ends too low.
proof fn skip_copies(frame: Frame, next: Frame, marks: [Mark], position: Int) {
  require frame.is_in(marks), next.is_in(marks), frame.copies_done == 0, frame.at < frame.end

  spec mark = marks[frame.at]
  spec done = next.copies_done

  require next == Frame { ..frame, copies_done: next.copies_done }, mark.group.count > 0
  require done == 0 or next.next_shift(marks) - mark.step + mark.group.last < position

  claim has_passed(frame.rest(marks), next.rest(marks), position)

  split_spaced(mark.group.positions(), frame.next_shift(marks), mark.step, done, mark.copies - done)
  if done > 0 {
    end_spaced(mark.group.positions(), frame.next_shift(marks), mark.step, done)
  }
}
