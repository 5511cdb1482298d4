// A position in the expansion of a phrase. It keeps its own stack, since the input decides how
// deeply phrases nest.
//
// A first use is written out in place, so a range expands to what its cells do, one after another.

part cursor/position

import ./grammar { Grammar, Range }
import ./items { Item, id_of, is_phrase, top }
import ./layout { Layout, copies }
import ./offsets { Offsets }
import ./word { Word }

// The item of a range's current cell, and how many of its copies haven't been started.
type Frame { range: Range, item: Item = 0, copies_left: Int = 0 }

// Every call has to pass the grammar that the cursor was made for, unchanged.
pub type Cursor { frame: Frame, outer_frames: List<Frame> = [], pub readonly symbols_left: Int }

// Whether this is a cursor for that layout.
pub spec fn Cursor.fits(self, model: Layout) -> Bool {
  @position().fits(model) and @symbols_left == @rest(model).size
}

// The ids of the symbols that are yet to be read.
pub spec fn Cursor.rest(self, model: Layout) -> [Int] { @position().rest(model) }

spec fn Cursor.position(self) -> Position { Position { frame: @frame, outer: @outer_frames } }

pub fn Cursor.new(range: Range, size: Int, model: ProofOnly<Layout>) -> Cursor {
  claim if model.is_finished()
      and range.is_in(model)
      and size == model.stretch(range.at, range.end).size {
    result.fits(model) and result.rest(model) == model.stretch(range.at, range.end)
  }

  Cursor { frame: Frame { range }, symbols_left: size }
}

// Returns the id of the next symbol.
pub inline fn Cursor.next(edit self, grammar: Grammar<any Word>) -> Int? {
  spec model = grammar.layout
  spec is_ready = grammar.is_stored() and (old self).fits(model)
  spec whole = (old self).rest(model)

  claim if is_ready {
    @fits(model) and whole == (if result is some(id) { [id] } else { [] }) + @rest(model)
  }

  claim if is_ready { (result is none) == whole.is_empty() }

  if @symbols_left == 0 { return none }
  loop {
    invariant if is_ready { @position().fits(model) and @rest(model) == whole }

    if @frame.copies_left == 0 {
      @leave_finished_frames(proof_only(model))
      if @frame.copies_left == 0 {
        grammar.prefetch_expansions(@frame.range)
        @start_cell(grammar)
      }
    }

    proof describe_position(model, @position())
    if not is_phrase(@frame.item) {
      proof pass_copies(model, @position(), 1)
      @frame.copies_left -= 1
      @symbols_left -= 1
      return id_of(@frame.item)
    }

    @enter(grammar)
  }
}

// Passes over that many symbols, or all that are left. It only enters the phrases that it stops in.
pub fn Cursor.skip(edit self, grammar: Grammar<any Word>, count: Size) {
  spec model = grammar.layout
  spec is_ready = grammar.is_stored() and (old self).fits(model)
  spec whole = (old self).rest(model)
  spec skipped = min(count, whole.size)

  claim if is_ready { @fits(model) and @rest(model) == whole[skipped..] }

  var distance = min(count, @symbols_left)
  @symbols_left -= distance
  while distance > 0 {
    invariant if is_ready {
      0 <= distance <= skipped
        and @symbols_left == whole.size - skipped
        and @position().fits(model)
        and @rest(model) == whole[skipped - distance..]
    }

    @leave_finished_frames(proof_only(model))
    if @frame.copies_left == 0 {
      spec before = @position()
      if grammar.pass_first_use(edit @frame.range, distance) is some(size) {
        proof pass_cells(model, before, @frame.range.at)
        distance -= size
        continue
      }

      @start_cell(grammar)
    }

    proof describe_position(model, @position())
    size = grammar.size_of(@frame.item)
    if distance < size {
      @enter(grammar)
    } else {
      passed = min(distance / size, @frame.copies_left)
      proof pass_copies(model, @position(), passed)
      @frame.copies_left -= passed
      distance -= passed * size
    }
  }
}

// A cursor at a position in the input, or at its end. It takes a binary search in each phrase that
// it stops in.
pub fn Cursor.at(grammar: Grammar<any Word>, offsets: Offsets, position: Int) -> Cursor {
  spec model = grammar.layout
  spec is_ready = grammar.is_stored() and offsets.fits(model) and position >= 0

  claim if is_ready {
    result.fits(model) and result.rest(model) == model.input[min(position, model.input.size)..]
  }

  all = grammar.range_of(top)
  if position >= grammar.size {
    return Cursor.new(Range { ..all, at: all.end }, 0, proof_only(model))
  }

  var cursor = Cursor.new(all, grammar.size, proof_only(model)), distance = position
  cursor.symbols_left -= position
  loop {
    spec range = cursor.frame.range

    invariant cursor.frame.copies_left == 0, cursor.symbols_left == grammar.size - position
    invariant if is_ready {
      0 <= distance <= position
        and distance < model.stretch(range.at, range.end).size
        and cursor.position().fits(model)
        and cursor.rest(model) == model.input[position - distance..]
    }

    at = offsets.cell_at(cursor.frame.range, distance)
    proof if is_ready {
      layout.measure_stretch(model, range.at, range.end)
      layout.measure_stretch(model, range.at, at)
      layout.measure_stretch(model, at, at + 1)
      layout.describe_cell(model, at)
      pass_cells(model, cursor.position(), at)
    }

    distance -= offsets.between(cursor.frame.range.at, at)
    cursor.frame.range.at = at
    cursor.start_cell(grammar)

    size = grammar.size_of(cursor.frame.item)
    passed = distance / size
    proof if is_ready {
      layout.find_copy(model.text_of(cursor.frame.item), cursor.frame.copies_left, distance)
      pass_copies(model, cursor.position(), passed)
    }

    cursor.frame.copies_left -= passed
    distance -= passed * size
    if distance == 0 { return cursor }
    proof if is_ready { layout.describe_range(model, cursor.frame.item / 2) }
    cursor.enter(grammar)
  }
}

// A short phrase is copied as this many ids, whatever its size, so the list needs room to spare.
const short_copy = 8

// Where a phrase was last expanded in a piece.
type Sighting<W: Word> { item: W, at: W }

// Returns the ids of the next symbols, of which there have to be enough. A phrase that has already
// been expanded among them is copied from there.
//
// The loop takes the steps of `leave_finished_frames`, `start_cell` and `enter` without calling
// them. That lets it keep the frame in registers, and write out a single symbol without starting
// its cell. Calling them takes a tenth longer, and over half as long again on noise.
pub fn Cursor.next_ids<W: Word>(edit self, grammar: Grammar<W>, size: Size) -> List<W> {
  spec model = grammar.layout
  spec is_ready = grammar.is_stored() and (old self).fits(model)
  spec whole = (old self).rest(model)

  require size <= @symbols_left
  claim result.size == size
  claim if is_ready { @fits(model) and @rest(model) == whole[size..] }
  claim if is_ready {
    every at in 0..size { result[at].int() == whole[at] }
  }

  zero = W.of_int(0)
  var ids = List.filled(size + short_copy, zero), frame = @frame, done = 0
  var sightings =
    List.filled(1 << min(size / 4, 4095).bit_width(), Sighting { item: zero, at: zero })
  while done < size {
    spec position = Position { frame, outer: @outer_frames }

    invariant if is_ready {
      0 <= done <= size and position.fits(model) and position.rest(model) == whole[done..]
    }

    invariant if is_ready {
      every at in 0..done { ids[at].int() == whole[at] }
    }

    invariant if is_ready {
      every seen in sightings {
        position.has_seen(model, whole, seen.item.int(), seen.at.int())
      }
    }

    spec var now = Position { frame, outer: @outer_frames }
    proof describe_position(model, now)
    if frame.copies_left == 0 {
      if frame.range.at == frame.range.end {
        proof leave_frame(model, now)
        frame = @outer_frames.pop() else panic("symbols are left")
        continue
      }

      grammar.prefetch_expansions(frame.range)
      (item, count) = grammar.read_cell(frame.range.at)
      frame.range.at += 1
      if not is_phrase(item) and count == 1 {
        proof {
          pass_symbol(model, now)
          split_rest(whole, done, [item / 2], Position { frame, outer: @outer_frames }.rest(model))
        }

        ids[done] = W.of_int(id_of(item))
        done += 1
        continue
      }

      (frame.item, frame.copies_left) = (item, count)
      proof start_cell(model, now, item, count)
      spec now = Position { frame, outer: @outer_frames }
      proof describe_position(model, now)
    }

    if not is_phrase(frame.item) {
      run = min(frame.copies_left, size - done)
      fill(edit ids, done, run, id_of(frame.item))
      frame.copies_left -= run
      proof {
        pass_copies(model, now, run)
        layout.describe_run(frame.item / 2, run)
        split_rest(
          whole,
          done,
          copies([frame.item / 2], run),
          Position { frame, outer: @outer_frames }.rest(model),
        )
      }

      done += run
      continue
    }

    frame.copies_left -= 1
    phrase_size = grammar.size_of(frame.item)
    edit sighting = sightings[id_of(frame.item) & (sightings.size - 1)]
    if sighting.item.int() == frame.item and phrase_size <= size - done {
      proof {
        pass_copies(model, now, 1)
        split_rest(
          whole,
          done,
          model.text_of(frame.item),
          Position { frame, outer: @outer_frames }.rest(model),
        )
      }

      if phrase_size <= short_copy {
        ids.copy_items(sighting.at.int(), done, short_copy)
      } else {
        ids.copy_items(sighting.at.int(), done, phrase_size)
      }

      done += phrase_size
    } else {
      sighting = Sighting { item: W.of_int(frame.item), at: W.of_int(done) }
      @outer_frames.push(frame)
      frame = Frame { range: grammar.range_of(id_of(frame.item)) }
      proof enter_phrase(model, now, Position { frame, outer: @outer_frames })
    }
  }

  @frame = frame
  @symbols_left -= size
  ids.truncate(size)
  ids
}

inline fn fill<W: Word>(edit ids: [W], start: Int, count: Int, id: Int) {
  claim every at in 0..ids.size {
    ids[at].int() == if start <= at < start + count { id } else { (old ids)[at].int() }
  }

  for at in start..start + count { ids[at] = W.of_int(id) }
}

// There has to be a symbol left.
inline fn Cursor.leave_finished_frames(edit self, model: ProofOnly<Layout>) {
  claim @frame.copies_left != 0 or @frame.range.at != @frame.range.end
  claim if (old self).position().fits(model) {
    @position().is_as_far_as(model, (old self).position())
  }

  while @frame.copies_left == 0 and @frame.range.at == @frame.range.end {
    proof leave_frame(model, @position())
    @frame = @outer_frames.pop() else panic("symbols are left")
  }
}

inline fn Cursor.start_cell(edit self, grammar: Grammar<any Word>) {
  spec model = grammar.layout

  proved require @frame.copies_left == 0, @frame.range.at != @frame.range.end
  claim if grammar.is_stored() and (old self).position().fits(model) {
    @position().is_as_far_as(model, (old self).position()) and @frame.copies_left > 0
  }

  claim if grammar.is_stored() {
    (@frame.item, @frame.copies_left) == model.entry(0, old @frame.range.at)
  }

  (@frame.item, @frame.copies_left) = grammar.read_cell(@frame.range.at)
  @frame.range.at += 1
  proof {
    start_cell(model, (old self).position(), @frame.item, @frame.copies_left)
  }
}

// Starts on a copy of the current cell's phrase.
inline fn Cursor.enter(edit self, grammar: Grammar<any Word>) {
  spec model = grammar.layout

  claim if grammar.is_stored()
      and (old self).position().fits(model)
      and old @frame.copies_left != 0
      and old @frame.item % 2 == 0 {
    @position().is_as_far_as(model, (old self).position())
  }

  @frame.copies_left -= 1
  @outer_frames.push(@frame)
  @frame = Frame { range: grammar.range_of(id_of(@frame.item)) }
  proof { enter_phrase(model, (old self).position(), @position()) }
}
