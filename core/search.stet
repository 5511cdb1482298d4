// Finds a pattern in the input without expanding it.
//
// Each phrase is scanned once, after those that it uses. An appearance that ends in one copy of an
// entry's item is either inside that copy, and so already known, or started before it. Only the
// start of the copy has to be read to find those, and less of it than the pattern's size.

part search/scanning

import ./grammar { Range }
import ./items { Item, PhraseId, id_of, is_phrase, top }
import ./layout { Layout, copies }
import ./marks { Group, Marks, shifted, spaced }
import ./pattern { Pattern, found, state_after }
import ./store { Store }

// What a scan of one copy of a phrase found, and the state that it ended in. `opener` is a phrase
// that starts with the same symbols, for at least the size of the pattern or else for all of them.
type Scan { inside: Group, state: Int, opener: PhraseId }

// The item of a range's current entry, and how many of its copies haven't been started.
type Frame { range: Range, item: Item = 0, copies_left: Int = 0 }

// `scans` has a place for each phrase, which is filled once it has been scanned.
type Search { store: read Store, pattern: read Pattern, scans: List<Scan?> }

// What a search changes as it goes. `frames` is the stack for reading the start of a phrase.
type Progress { marks: Marks = Marks.new(), frames: List<Frame> = [] }

pub fn find_pattern(store: Store, pattern: Pattern) -> (Marks, Group) {
  claim result.0.has(result.1), not result.1.is_origin()
  claim result.1.positions() == found(pattern.ids, 0, store.layout().input, 0)

  order = store.innermost_first()
  var search = Search { store, pattern, scans: List.filled(order.size, none) }
  var progress = Progress {}
  for id in order {
    invariant search.has_scans(), search.has_marks(progress.marks)

    search.scans[id] = search.scan(id, edit progress)
  }

  (progress.marks, search.scan_of(top).inside)
}

inline fn Search.scan_of(self, id: PhraseId) -> read Scan {
  @scans[id] else panic("inner phrases come first")
}

fn Search.scan(self, id: PhraseId, edit progress: Progress) -> Scan {
  spec model = @store.layout()
  spec ids = @pattern.ids
  spec start = model.start_of_range(id)

  proved require @has_scans(), @has_marks(progress.marks)
  claim @is_scan(id, result),
    progress.marks.has(result.inside),
    progress.marks.extends(old progress.marks)

  first_mark = progress.marks.size()
  var range = @store.range_of(id), offset = 0, state = 0, opener = id
  proof {
    layout.describe_range(model, id)
    layout.range_starts_with_an_entry(model, id)
    layout.split_stretch(model, start, start, start)
  }

  loop {
    spec at = range.at
    spec text = model.stretch(start, at)

    invariant range.phrase == id, range.is_at_entry(model), offset == text.size
    invariant state == state_after(ids, 0, text), @opens_alike(opener, id)
    invariant progress.marks.follows(old progress.marks, found(ids, 0, text, 0))

    proof if at != range.end { layout.pass_entry(model, id, at) }
    (item, count) = @store.next_entry(edit range) else break
    size = @store.size_of(item)

    // Without this, reading one symbol could take a step for each level of nesting.
    if offset == 0 and is_phrase(item) and size >= @pattern.ids.size {
      opener = @scan_of(id_of(item)).opener
    }

    spec before = progress.marks
    state = @pass_copies(item, size, count, offset, state, edit progress)
    proof {
      pattern.read_both(ids, 0, text, copies(model.text_of(item), count), 0)
      marks.follow_on(old progress.marks, before, progress.marks)
    }

    offset += count * size
  }

  Scan { inside: progress.marks.group_since(first_mark), state, opener }
}

// Marks the appearances that end in an entry, and returns the state after it.
inline fn Search.pass_copies(
  self,
  item: Item,
  size: Int,
  count: Int,
  offset: Int,
  before: Int,
  edit progress: Progress,
) -> Int {
  spec ids = @pattern.ids
  spec text = @store.layout().text_of(item)

  proved require @can_pass(item, size, before, progress.marks), count >= 0
  claim result == state_after(ids, before, copies(text, count))
  claim progress.marks.follows(old progress.marks, found(ids, before, copies(text, count), offset))

  var state = before
  for done in 0..count {
    invariant state == state_after(ids, before, copies(text, done))
    invariant progress.marks.follows(
      old progress.marks,
      found(ids, before, copies(text, done), offset),
    )

    spec earlier = progress.marks
    proof keep_marks(self, old progress.marks, earlier)
    first_mark = progress.marks.size()
    after = @pass_copy(item, size, offset + done * size, state, edit progress)
    spec once = progress.marks
    proof {
      read_copies(ids, before, text, done, 1, offset)
      marks.follow_on(old progress.marks, earlier, once)
    }

    // The other copies would each do as this one did. That's sure to happen once the copies that
    // have been passed are longer than the pattern.
    if after == state {
      progress.marks.add(progress.marks.group_since(first_mark), size, size, count - done - 1)
      proof {
        read_steadily(ids, state, text, count - done - 1, offset + done * size, size)
        read_copies(ids, before, text, done + 1, count - done - 1, offset)
        marks.follow_on(old progress.marks, once, progress.marks)
      }

      return state
    }

    state = after
  }

  state
}

// Marks the appearances that end in one copy of an item, and returns the state after it.
inline fn Search.pass_copy(
  self,
  item: Item,
  size: Int,
  offset: Int,
  before: Int,
  edit progress: Progress,
) -> Int {
  spec model = @store.layout()
  spec ids = @pattern.ids
  spec text = model.text_of(item)

  proved require @can_pass(item, size, before, progress.marks)
  claim result == state_after(ids, before, text)
  claim progress.marks.follows(old progress.marks, found(ids, before, text, offset))

  first_mark = progress.marks.size()
  if not is_phrase(item) {
    return @step(before, id_of(item), offset, first_mark, edit progress.marks)
  }

  scan = @scan_of(id_of(item))
  var state = before, done = 0
  progress.frames.clear()
  @enter(id_of(item), edit progress.frames)

  // Once the partial match is all within this copy, the rest goes as it did in the phrase's scan.
  while state > done {
    invariant 0 <= done <= size, done < ids.size, state == state_after(ids, before, text[..done])

    // The frames may have gone into openers, so they're only right for the size of the pattern.
    invariant fit(progress.frames, model),
      agree(rest_of(progress.frames, model), text[done..], ids.size - done)

    if done == size { return state }
    spec unread = rest_of(progress.frames, model)
    id = @next_symbol(edit progress.frames)
    proof {
      read_one(unread, id, rest_of(progress.frames, model), text, done, ids.size)
    }

    state = @step(state, id, offset + done, first_mark, edit progress.marks)
    done += 1
  }

  spec crossed = progress.marks
  progress.marks.add(scan.inside, offset, size, 1)
  proof {
    read_rest(ids, before, text, done, offset)
    marks.follow_on(old progress.marks, crossed, progress.marks)
  }

  scan.state
}

// Marks any appearance that ends with the symbol at an offset, and returns the state after it.
inline fn Search.step(
  self,
  state: Int,
  id: Int,
  offset: Int,
  first_mark: Int,
  edit marked: Marks,
) -> Int {
  spec ids = @pattern.ids

  proved require 0 <= first_mark <= marked.size()
  claim result == state_after(ids, state, [id]), marked.shares(old marked, first_mark)
  claim marked.since(first_mark) == (old marked).since(first_mark) + found(ids, state, [id], offset)

  (after, is_match) = @pattern.step(state, id)
  if is_match {
    marked.add_position(offset + 1 - @pattern.ids.size, first_mark)
  }

  after
}

// Reads on in the phrase that's being started. It's only right for the size of the pattern.
fn Search.next_symbol(self, edit frames: List<Frame>) -> Int {
  spec model = @store.layout()
  spec whole = rest_of(old frames, model)

  proved require @has_scans(), fit(frames, model)
  claim fit(frames, model), agree([result] + rest_of(frames, model), whole, @pattern.ids.size)

  loop {
    invariant fit(frames, model), agree(rest_of(frames, model), whole, @pattern.ids.size)

    var frame = frames.pop() else panic("symbols are left")
    if frame.copies_left == 0 {
      proof start_entry(model, frame.range)
      (frame.item, frame.copies_left) = @store.next_entry(edit frame.range) else continue
    }

    frame.copies_left -= 1
    frames.push(frame)
    prove agree(model.text_of(frame.item) + rest_of(frames, model), whole, @pattern.ids.size)
    if not is_phrase(frame.item) { return id_of(frame.item) }
    @enter(id_of(frame.item), edit frames)
  }
}

// Starts to read a copy of a phrase.
inline fn Search.enter(self, id: PhraseId, edit frames: List<Frame>) {
  spec model = @store.layout()

  proved require @has_scans(), fit(frames, model)
  claim fit(frames, model)
  claim agree(
    rest_of(frames, model),
    model.text_of_range(id) + rest_of(old frames, model),
    @pattern.ids.size,
  )

  opener = @scan_of(id).opener
  frames.push(Frame { range: @store.range_of(opener) })
  proof {
    layout.describe_range(model, opener)
    layout.range_starts_with_an_entry(model, opener)
  }
}
