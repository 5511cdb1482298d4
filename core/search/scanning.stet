// Says what a search knows as it goes, and why each of its shortcuts finds what reading every
// symbol would.

part of search

spec fn Search.is_scan(self, id: Int, scan: Scan) -> Bool {
  text = @store.layout().text_of_range(id)
  scan.inside.positions() == found(@pattern.ids, 0, text, 0)
    and not scan.inside.is_origin()
    and scan.state == state_after(@pattern.ids, 0, text)
    and @opens_alike(scan.opener, id)
}

spec fn Search.opens_alike(self, opener: Int, id: Int) -> Bool {
  agree(@store.layout().text_of_range(opener), @store.layout().text_of_range(id), @pattern.ids.size)
}

spec fn Search.has_scans(self) -> Bool {
  every id, known in @scans {
    if known is some(scan) { @is_scan(id, scan) }
  }
}

spec fn Search.has_marks(self, marked: Marks) -> Bool {
  every known in @scans {
    if known is some(scan) { marked.has(scan.inside) }
  }
}

spec fn Search.can_pass(self, item: Int, size: Int, state: Int, marked: Marks) -> Bool {
  @has_scans()
    and @has_marks(marked)
    and @store.layout().has_item(item)
    and size == @store.layout().text_of(item).size
    and 0 <= state < @pattern.ids.size
}

// Whether two texts are the same, or start with the same `size` symbols.
spec fn agree(a: [Int], b: [Int], size: Int) -> Bool {
  min(a.size, size) == min(b.size, size) and every at in 0..min(a.size, size) { a[at] == b[at] }
}

spec fn fit(frames: [Frame], model: Layout) -> Bool {
  every frame in frames {
    frame.range.is_at_entry(model)
      and frame.copies_left >= 0
      and (frame.copies_left == 0 or model.has_item(frame.item))
  }
}

spec fn rest_of(frames: [Frame], model: Layout) -> [Int] {
  if frames.is_empty() { return [] }
  frame = frames[frames.size - 1]
  copies(model.text_of(frame.item), frame.copies_left)
    + model.stretch(frame.range.at, frame.range.end)
    + rest_of(frames[..frames.size - 1], model)
}

proof fn keep_marks(search: Search, earlier: Marks, later: Marks) {
  require search.has_marks(earlier), later.extends(earlier)
  claim search.has_marks(later)
}

proof fn start_entry(model: Layout, range: Range) {
  spec entry = model.entry_at(range.phrase, range.at)
  spec next = model.after_entry(range.phrase, range.at)

  require model.is_finished(), range.is_at_entry(model)

  claim if range.at == range.end {
    model.stretch(range.at, range.end).is_empty()
  } else {
    model.has_item(entry.0)
      and entry.1 >= 1
      and range.at < next <= range.end
      and model.is_at_entry(range.phrase, next)
      and model.stretch(range.at, range.end)
        == copies(model.text_of(entry.0), entry.1) + model.stretch(next, range.end)
  }

  if range.at != range.end { layout.pass_entry(model, range.phrase, range.at) }
}

proof fn read_one(unread: [Int], id: Int, rest: [Int], text: [Int], done: Int, size: Int) {
  require 0 <= done < text.size, done < size
  require agree(unread, text[done..], size - done), agree([id] + rest, unread, size)
  claim text[..done] + [id] == text[..done + 1], agree(rest, text[done + 1..], size - done - 1)
}

// Once a match is all within a text, the rest has the appearances that the text has by itself.
proof fn read_rest(ids: [Int], state: Int, text: [Int], done: Int, offset: Int) {
  require 0 <= state < ids.size, 0 <= done <= text.size, done < ids.size
  require state_after(ids, state, text[..done]) <= done
  claim state_after(ids, state, text) == state_after(ids, 0, text)
  claim found(ids, state, text, offset)
    == found(ids, state, text[..done], offset) + shifted(found(ids, 0, text, 0), offset)

  pattern.forget_state(ids, state, text[..done])
  pattern.find_none_in_short(ids, text[..done], offset)
}

proof fn read_copies(ids: [Int], state: Int, text: [Int], first: Int, second: Int, offset: Int) {
  spec middle = state_after(ids, state, copies(text, first))

  require first >= 0, second >= 0

  claim copies(text, 1) == text
  claim state_after(ids, state, copies(text, first + second))
    == state_after(ids, middle, copies(text, second))
  claim found(ids, state, copies(text, first + second), offset)
    == found(ids, state, copies(text, first), offset)
      + found(ids, middle, copies(text, second), offset + first * text.size)

  layout.copies_join(text, first, second)
  pattern.read_both(ids, state, copies(text, first), copies(text, second), offset)
}

// If a text leaves the state as it was, each further copy has the same appearances.
proof fn read_steadily(ids: [Int], state: Int, text: [Int], count: Int, offset: Int, shift: Int) {
  require state_after(ids, state, text) == state
  decreases count
  claim state_after(ids, state, copies(text, count)) == state
  claim found(ids, state, copies(text, count), offset + shift)
    == spaced(found(ids, state, text, offset), shift, text.size, count)

  if count > 0 {
    pattern.read_both(ids, state, text, copies(text, count - 1), offset + shift)
    pattern.move_found(ids, state, text, offset, shift)
    read_steadily(ids, state, text, count - 1, offset, shift + text.size)
  }
}
