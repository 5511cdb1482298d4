// A position in the expansion of a phrase. It keeps its own stack, since the input decides how
// deeply phrases nest.

import ./grammar { Grammar, NodeId, PhraseId }

// An entry, and how many of its copies haven't been started.
type Frame { entry: NodeId, copies_left: Int }

// Every call has to pass the grammar that the cursor was made for, unchanged.
pub type Cursor { frames: List<Frame>, pub readonly symbols_left: Int }

pub fn Cursor.new(grammar: Grammar, phrase: PhraseId) -> Cursor {
  var cursor = Cursor { frames: [], symbols_left: grammar.size_of(:phrase(phrase)) }
  cursor.start(grammar, grammar.first_entry(phrase))
  cursor
}

// Returns the id of the next symbol.
pub fn Cursor.next(edit self, grammar: Grammar) -> Int? {
  while @unfinished_frame(grammar) is some(at) {
    @frames[at].copies_left -= 1
    match grammar.item_at(@frames[at].entry) {
      :symbol(id) => {
        @symbols_left -= 1
        return id
      }
      :phrase(phrase) => @start(grammar, grammar.first_entry(phrase))
    }
  }

  none
}

// Passes over that many symbols, or all that are left. It only enters the phrases that it stops in.
pub fn Cursor.skip(edit self, grammar: Grammar, count: Size) {
  var distance: Int = count
  while distance > 0 and @unfinished_frame(grammar) is some(at) {
    item = grammar.item_at(@frames[at].entry)
    size = grammar.size_of(item)
    if item is :phrase(phrase) and distance < size {
      @frames[at].copies_left -= 1
      @start(grammar, grammar.first_entry(phrase))
    } else {
      copies = min(distance / size, @frames[at].copies_left)
      @frames[at].copies_left -= copies
      @symbols_left -= copies * size
      distance -= copies * size
    }
  }
}

// Moves on until the innermost frame has a copy left, and returns that frame's position.
fn Cursor.unfinished_frame(edit self, grammar: Grammar) -> Int? {
  while @frames.last() is some(frame) {
    if frame.copies_left > 0 { return @frames.size - 1 }
    _ = @frames.pop()
    @start(grammar, grammar.entry_after(frame.entry))
  }

  none
}

fn Cursor.start(edit self, grammar: Grammar, upcoming: NodeId?) {
  if upcoming is some(entry) {
    @frames.push(Frame { entry, copies_left: grammar.count_at(entry) })
  }
}
