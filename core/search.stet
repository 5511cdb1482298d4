// Finds a pattern in the input without expanding it.
//
// Each phrase is scanned once, after those that it uses. An appearance that ends in one copy of an
// entry's item is either inside that copy, and so already known, or started before it. Only the
// start of the copy has to be read to find those, and less of it than the pattern's size.

import ./grammar { Item, PhraseId, Range, id_of, is_phrase, top }
import ./marks { Group, Marks, no_positions }
import ./pattern { Pattern }
import ./store { Store }

// What a scan of one copy of a phrase found, and the state that it ended in. `opener` is a phrase
// that starts with the same symbols, for at least the size of the pattern or else for all of them.
type Scan { inside: Group = no_positions, state: Int = 0, opener: PhraseId = top }

// The item of a range's current entry, and how many of its copies haven't been started.
type Frame { range: Range, item: Item = 0, copies_left: Int = 0 }

// `frames` is the stack for reading the start of a phrase.
type Search {
  store: read Store,
  pattern: read Pattern,
  scans: List<Scan>,
  marks: Marks = Marks.new(),
  frames: List<Frame> = [],
}

pub fn find_pattern(store: Store, pattern: Pattern) -> (Marks, Group) {
  order = store.innermost_first()
  var search = Search { store, pattern, scans: List.filled(order.size, Scan {}) }
  for id in order { search.scans[id] = search.scan(id) }
  (search.marks, search.scans[top].inside)
}

fn Search.scan(edit self, id: PhraseId) -> Scan {
  first_mark = @marks.size()
  var range = @store.range_of(id), offset = 0, state = 0, opener = id
  while @store.next_entry(edit range) is some((item, count)) {
    size = @store.size_of(item)

    // Without this, reading one symbol could take a step for each level of nesting.
    if offset == 0 and is_phrase(item) and size >= @pattern.ids.size {
      opener = @scans[id_of(item)].opener
    }

    state = @pass_copies(item, size, count, offset, state)
    offset += count * size
  }

  Scan { inside: @marks.group_since(first_mark), state, opener }
}

// Marks the appearances that end in an entry, and returns the state after it.
inline fn Search.pass_copies(
  edit self,
  item: Item,
  size: Int,
  count: Int,
  offset: Int,
  before: Int,
) -> Int {
  var state = before
  for done in 1..=count {
    first_mark = @marks.size()
    after = @pass_copy(item, size, offset + (done - 1) * size, state)

    // The other copies would each do as this one did. That's sure to happen once the copies that
    // have been passed are longer than the pattern.
    if after == state {
      if done < count {
        @marks.add(@marks.group_since(first_mark), size, size, count - done)
      }

      break
    }

    state = after
  }

  state
}

// Marks the appearances that end in one copy of an item, and returns the state after it.
inline fn Search.pass_copy(edit self, item: Item, size: Int, offset: Int, before: Int) -> Int {
  first_mark = @marks.size()
  if not is_phrase(item) { return @step(before, id_of(item), offset, first_mark) }

  scan = @scans[id_of(item)]
  var state = before, done = 0
  @frames.clear()
  @frames.push(Frame { range: @store.range_of(scan.opener) })

  // Once the partial match is all within this copy, the rest goes as it did in the phrase's scan.
  while state > done {
    if done == size { return state }
    state = @step(state, @next_symbol(), offset + done, first_mark)
    done += 1
  }

  @marks.add(scan.inside, offset, size, 1)
  scan.state
}

// Marks any appearance that ends with the symbol at an offset, and returns the state after it.
inline fn Search.step(edit self, state: Int, id: Int, offset: Int, first_mark: Int) -> Int {
  (after, is_match) = @pattern.step(state, id)
  if is_match {
    @marks.add_position(offset + 1 - @pattern.ids.size, first_mark)
  }

  after
}

// Reads on in the phrase that's being started. It's only right for the size of the pattern.
fn Search.next_symbol(edit self) -> Int {
  loop {
    edit frame = @frames.last() else panic("symbols are left")
    if frame.copies_left == 0 {
      (frame.item, frame.copies_left) = @store.next_entry(edit frame.range) else {
        _ = @frames.pop()
        continue
      }
    }

    frame.copies_left -= 1
    item = frame.item
    if not is_phrase(item) { return id_of(item) }
    @frames.push(Frame { range: @store.range_of(@scans[id_of(item)].opener) })
  }
}
