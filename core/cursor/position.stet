// Says what's left to read from a stack of frames, and how each move changes that. A lemma says
// nothing of a position that doesn't fit the layout, so it can be cited anywhere.

part of cursor

spec data Position { frame: Frame, outer: List<Frame> }

spec fn Position.left(self) -> Position {
  require not @outer.is_empty()

  Position { frame: @outer[@outer.size - 1], outer: @outer[..@outer.size - 1] }
}

spec fn Frame.fits(self, model: Layout) -> Bool {
  @range.is_in(model)
    and @copies_left >= 0
    and (@copies_left == 0
      or (model.has_item(@item) and (@item % 2 == 1 or model.end_of_range(@item / 2) < @range.end)))
}

spec fn Position.fits(self, model: Layout) -> Bool {
  opaque

  model.is_finished() and @frame.fits(model) and every outer in @outer { outer.fits(model) }
}

spec fn Position.rest(self, model: Layout) -> [Int] {
  opaque

  decreases @outer.size

  in_frame = copies(model.text_of(@frame.item), @frame.copies_left)
    + model.stretch(@frame.range.at, @frame.range.end)
  if @outer.is_empty() { in_frame } else { in_frame + @left().rest(model) }
}

// At most this many symbols are left once any copy of a phrase that has been started is finished.
// The frames that are in such a copy end no later than the phrase does.
spec fn Position.left_after(self, model: Layout, id: Int) -> Int {
  opaque

  decreases @outer.size
  claim 0 <= result <= @rest(model).size

  if @frame.range.end > model.end_of_range(id) { return @rest(model).size }
  if @outer.is_empty() { 0 } else { @left().left_after(model, id) }
}

// Whether a copy of a phrase has been started at that place in `whole`. An item of 0 is no phrase.
spec fn Position.has_seen(self, model: Layout, whole: [Int], item: Int, at: Int) -> Bool {
  if item == 0 { return true }
  if item % 2 == 1 or not model.has_item(item) { return false }
  end = at + model.text_of(item).size
  0 <= at
    and end + @left_after(model, item / 2) <= whole.size
    and whole[at..end] == model.text_of(item)
}

spec fn Position.is_as_far_as(self, model: Layout, earlier: Position) -> Bool {
  @fits(model) and @rest(model) == earlier.rest(model)
}

// Whether this is where an earlier position gets to after those symbols.
spec fn Position.follows(self, model: Layout, earlier: Position, passed: [Int]) -> Bool {
  @fits(model)
    and earlier.rest(model) == passed + @rest(model)
    and every id in 1..model.phrases.size {
      @left_after(model, id) <= earlier.left_after(model, id)
    }
}

proof fn describe_position(model: Layout, position: Position) {
  spec frame = position.frame

  claim if position.fits(model) { frame.fits(model) }
  claim if position.fits(model) and frame.copies_left > 0 and frame.item % 2 == 0 {
    position.left_after(model, frame.item / 2) == position.rest(model).size
  }
}

proof fn pass_copies(model: Layout, position: Position, count: Int) {
  spec frame = position.frame

  claim if position.fits(model) and 0 <= count <= frame.copies_left {
    next = Position { ..position, frame: Frame { ..frame, copies_left: frame.copies_left - count } }
    next.follows(model, position, copies(model.text_of(frame.item), count))
  }

  if position.fits(model) and 0 <= count <= frame.copies_left {
    layout.copies_join(model.text_of(frame.item), count, frame.copies_left - count)
  }
}

proof fn pass_cells(model: Layout, position: Position, at: Int) {
  spec frame = position.frame
  spec range = frame.range

  claim if position.fits(model) and frame.copies_left == 0 and range.at <= at <= range.end {
    next = Position { ..position, frame: Frame { ..frame, range: Range { ..range, at } } }
    next.follows(model, position, model.stretch(range.at, at))
  }
}

spec fn Position.is_before_a_cell(self, model: Layout) -> Bool {
  @fits(model) and @frame.copies_left == 0 and @frame.range.at < @frame.range.end
}

proof fn pass_symbol(model: Layout, position: Position) {
  spec frame = position.frame
  spec range = frame.range
  spec entry = model.entry(0, range.at)

  claim if position.is_before_a_cell(model) and entry.0 % 2 == 1 and entry.1 == 1 {
    next = Position {
      ..position,
      frame: Frame { ..frame, range: Range { ..range, at: range.at + 1 } },
    }

    next.follows(model, position, [entry.0 / 2])
  }

  if position.is_before_a_cell(model) {
    layout.describe_range(model, range.phrase)
    layout.describe_cell(model, range.at)
  }
}

proof fn start_cell(model: Layout, position: Position, item: Item, count: Int) {
  spec range = position.frame.range

  require Int.min_value() <= item <= Int.max_value(), Int.min_value() <= count <= Int.max_value()

  claim if position.is_before_a_cell(model) and (item, count) == model.entry(0, range.at) {
    frame = Frame { range: Range { ..range, at: range.at + 1 }, item, copies_left: count }
    count > 0 and Position { ..position, frame }.follows(model, position, [])
  }

  if position.is_before_a_cell(model) and (item, count) == model.entry(0, range.at) {
    unfold position.fits(model)
    layout.describe_cell(model, range.at)
  }
}

proof fn leave_frame(model: Layout, position: Position) {
  spec range = position.frame.range
  spec is_done = position.fits(model) and position.frame.copies_left == 0 and range.at == range.end

  claim if is_done and not position.outer.is_empty() {
    position.left().follows(model, position, [])
  }
}

// `next` is at the start of a copy of the current cell's phrase.
proof fn enter_phrase(model: Layout, position: Position, next: Position) {
  spec frame = position.frame
  spec id = frame.item / 2
  spec is_entered = position.fits(model)
    and frame.copies_left > 0
    and frame.item % 2 == 0
    and next.outer == position.outer + [Frame { ..frame, copies_left: frame.copies_left - 1 }]
    and next.frame.copies_left == 0
    and next.frame.range.is_all_of(model, id)

  claim if is_entered { next.follows(model, position, []) }
  claim if is_entered {
    size = model.text_of(frame.item).size
    size + next.left_after(model, id) <= position.rest(model).size
      and position.rest(model)[..size] == model.text_of(frame.item)
  }
}

proof fn split_rest(whole: [Int], done: Int, passed: [Int], rest: [Int]) {
  claim if 0 <= done <= whole.size and whole[done..] == passed + rest {
    done + passed.size <= whole.size
      and rest == whole[done + passed.size..]
      and every at in done..done + passed.size { whole[at] == passed[at - done] }
  }
}
