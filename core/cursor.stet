// A position in the expansion of a phrase. It keeps its own stack, since the input decides how
// deeply phrases nest.

import ./grammar { Grammar, Item, Range, is_phrase, id_of }
import ./word { Word }

// The item of a range's current entry, and how many of its copies haven't been started.
type Frame { range: Range, item: Item = 0, copies_left: Int = 0 }

// Every call has to pass the grammar that the cursor was made for, unchanged.
pub type Cursor { frames: List<Frame>, pub readonly symbols_left: Int }

pub fn Cursor.new(range: Range, size: Int) -> Cursor {
  Cursor { frames: [Frame { range }], symbols_left: size }
}

// Returns the id of the next symbol.
pub fn Cursor.next(edit self, grammar: Grammar<any Word>) -> Int? {
  while @unfinished_frame(grammar) is some(at) {
    @frames[at].copies_left -= 1
    item = @frames[at].item
    if not is_phrase(item) {
      @symbols_left -= 1
      return id_of(item)
    }

    @frames.push(Frame { range: grammar.range_of(id_of(item)) })
  }

  none
}

// Passes over that many symbols, or all that are left. It only enters the phrases that it stops in.
pub fn Cursor.skip(edit self, grammar: Grammar<any Word>, count: Size) {
  var distance: Int = count
  while distance > 0 and @unfinished_frame(grammar) is some(at) {
    item = @frames[at].item
    size = grammar.size_of(item)
    if distance < size {
      @frames[at].copies_left -= 1
      @frames.push(Frame { range: grammar.range_of(id_of(item)) })
    } else {
      copies = min(distance / size, @frames[at].copies_left)
      @frames[at].copies_left -= copies
      @symbols_left -= copies * size
      distance -= copies * size
    }
  }
}

// Moves on until the innermost frame has a copy left, and returns that frame's position.
fn Cursor.unfinished_frame(edit self, grammar: Grammar<any Word>) -> Int? {
  while edit @frames.last() is some(frame) {
    if frame.copies_left > 0 { return @frames.size - 1 }
    if grammar.next_entry(edit frame.range) is some((item, count)) {
      (frame.item, frame.copies_left) = (item, count)
    } else {
      _ = @frames.pop()
    }
  }

  none
}
