// A position in the expansion of a phrase. It keeps its own stack, since the input decides how
// deeply phrases nest.
//
// A first use is written out in place, so a range expands to what its cells do, one after another.

import ./grammar { Grammar, Item, Range, id_of, is_phrase }
import ./word { Word }

// The item of a range's current cell, and how many of its copies haven't been started.
type Frame { range: Range, item: Item = 0, copies_left: Int = 0 }

// Every call has to pass the grammar that the cursor was made for, unchanged.
pub type Cursor { frame: Frame, outer_frames: List<Frame> = [], pub readonly symbols_left: Int }

pub fn Cursor.new(range: Range, size: Int) -> Cursor {
  Cursor { frame: Frame { range }, symbols_left: size }
}

// Returns the id of the next symbol.
pub inline fn Cursor.next(edit self, grammar: Grammar<any Word>) -> Int? {
  if @symbols_left == 0 { return none }
  loop {
    if @frame.copies_left == 0 {
      @leave_finished_frames()
      if @frame.copies_left == 0 {
        grammar.prefetch_expansions(@frame.range)
        @frame.start_cell(grammar)
      }
    }

    @frame.copies_left -= 1
    if not is_phrase(@frame.item) {
      @symbols_left -= 1
      return id_of(@frame.item)
    }

    @enter(grammar)
  }
}

// Passes over that many symbols, or all that are left. It only enters the phrases that it stops in.
pub fn Cursor.skip(edit self, grammar: Grammar<any Word>, count: Size) {
  var distance = min(count, @symbols_left)
  @symbols_left -= distance
  while distance > 0 {
    @leave_finished_frames()
    if @frame.copies_left == 0 {
      if grammar.pass_first_use(edit @frame.range, distance) is some(size) {
        distance -= size
        continue
      }

      @frame.start_cell(grammar)
    }

    size = grammar.size_of(@frame.item)
    if distance < size {
      @frame.copies_left -= 1
      @enter(grammar)
    } else {
      copies = min(distance / size, @frame.copies_left)
      @frame.copies_left -= copies
      distance -= copies * size
    }
  }
}

// A short phrase is copied as this many ids, whatever its size, so the list needs room to spare.
const short_copy = 8

// Where a phrase was last expanded in a piece.
type Sighting<W: Word> { item: W, at: W }

// Returns the ids of the next symbols, of which there have to be enough. A phrase that has already
// been expanded among them is copied from there.
pub fn Cursor.next_ids<W: Word>(edit self, grammar: Grammar<W>, size: Size) -> List<W> {
  require size <= @symbols_left

  zero = W.of_int(0)
  var ids = List.filled(size + short_copy, zero), frame = @frame, done = 0
  var sightings =
    List.filled(1 << min(size / 4, 4095).bit_width(), Sighting { item: zero, at: zero })
  while done < size {
    if frame.copies_left == 0 {
      if frame.range.at == frame.range.end {
        frame = @outer_frames.pop() else panic("symbols are left")
        continue
      }

      grammar.prefetch_expansions(frame.range)
      cell = grammar.cell(frame.range.at)
      frame.range.at += 1
      if not is_phrase(cell.item) and cell.count == 1 {
        ids[done] = W.of_int(id_of(cell.item))
        done += 1
        continue
      }

      (frame.item, frame.copies_left) = (cell.item, cell.count)
    }

    if not is_phrase(frame.item) {
      copies = min(frame.copies_left, size - done)
      for at in done..done + copies { ids[at] = W.of_int(id_of(frame.item)) }
      frame.copies_left -= copies
      done += copies
      continue
    }

    frame.copies_left -= 1
    phrase_size = grammar.size_of(frame.item)
    edit sighting = sightings[id_of(frame.item) & (sightings.size - 1)]
    if sighting.item.int() == frame.item and phrase_size <= size - done {
      if phrase_size <= short_copy {
        ids.copy_items(sighting.at.int(), done, short_copy)
      } else {
        ids.copy_items(sighting.at.int(), done, phrase_size)
      }

      done += phrase_size
    } else {
      sighting = Sighting { item: W.of_int(frame.item), at: W.of_int(done) }
      @outer_frames.push(frame)
      frame = Frame { range: grammar.range_of(id_of(frame.item)) }
    }
  }

  @frame = frame
  @symbols_left -= size
  ids.truncate(size)
  ids
}

// There has to be a symbol left.
inline fn Cursor.leave_finished_frames(edit self) {
  while @frame.copies_left == 0 and @frame.range.at == @frame.range.end {
    @frame = @outer_frames.pop() else panic("symbols are left")
  }
}

inline fn Frame.start_cell(edit self, grammar: Grammar<any Word>) {
  cell = grammar.cell(@range.at)
  @range.at += 1
  (@item, @copies_left) = (cell.item, cell.count)
}

// Starts on a copy of the current cell's phrase.
inline fn Cursor.enter(edit self, grammar: Grammar<any Word>) {
  @outer_frames.push(@frame)
  @frame = Frame { range: grammar.range_of(id_of(@frame.item)) }
}
