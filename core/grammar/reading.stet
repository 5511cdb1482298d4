// Goes through a grammar's phrases and entries.

part of grammar

// One more than the highest id of a phrase.
pub fn Grammar.id_limit(self) -> Int { @phrases.size }

// The number of symbols that one copy of an item expands to.
pub inline fn Grammar.size_of(self, item: Item) -> Int {
  claim if @is_stored() and @layout.has_item(item) { result == @layout.text_of(item).size }

  if is_phrase(item) { @phrases[id_of(item)].size.int() } else { 1 }
}

pub fn Grammar.uses_of(self, phrase: PhraseId) -> Int {
  claim if @is_stored() and phrase != top {
    result == 1 + @layout.uses_before(@cells.size, phrase) >= 2
  }

  proof if @is_stored() { layout.phrase_is_used_again(@layout, phrase) }

  last = @last_cell()
  @phrase(phrase).uses + if last.item == phrase_item(phrase) { last.count } else { 0 }
}

// The cells of a phrase or of the top level that are yet to be read.
pub data Range { phrase: PhraseId, at: Int, end: Int }

pub spec fn Range.is_in(self, model: Layout) -> Bool {
  0 <= @phrase < model.phrases.size
    and @end == model.end_of_range(@phrase)
    and model.start_of_range(@phrase) <= @at <= @end
}

pub spec fn Range.is_all_of(self, model: Layout, phrase: PhraseId) -> Bool {
  @phrase == phrase and @at == model.start_of_range(phrase) and @end == model.end_of_range(phrase)
}

// Whether the range is at one of its phrase's entries, or has passed them all.
pub spec fn Range.is_at_entry(self, model: Layout) -> Bool {
  @is_in(model) and model.is_at_entry(@phrase, @at)
}

// Whether the range has just passed the next entry of an earlier one, which is this.
pub spec fn Range.has_passed(self, model: Layout, earlier: Range, entry: Entry?) -> Bool {
  if earlier.at == earlier.end { return entry is none and self == earlier }
  entry is some(passed)
    and passed == model.entry_at(earlier.phrase, earlier.at)
    and @phrase == earlier.phrase
    and @end == earlier.end
    and @at == model.after_entry(earlier.phrase, earlier.at)
}

pub fn Grammar.range_of(self, phrase: PhraseId) -> Range {
  claim if @is_stored() {
    0 <= phrase < @layout.phrases.size and result.is_all_of(@layout, phrase)
  }

  record = @phrase(phrase)
  Range { phrase, at: record.start, end: if phrase == top { @cells.size } else { record.end } }
}

// Returns a range's next entry, and moves past it.
pub inline fn Grammar.next_entry(self, edit range: Range) -> Entry? {
  claim if @is_stored() and (old range).is_at_entry(@layout) {
    range.has_passed(@layout, old range, result)
  }

  if range.at == range.end { return none }

  first_use = @first_use_at(range)
  if first_use == one_cell {
    cell = @cell(range.at)
    range.at += 1
    return (cell.item, cell.count)
  }

  count = @first_count(first_use)
  range.at = @phrase(first_use).end + Int(count > 1)
  (phrase_item(first_use), count)
}

// The item and the count of a cell.
pub inline fn Grammar.read_cell(self, at: Int) -> Entry {
  claim if @is_stored() { result == @layout.entry(0, at) }

  Cell { item, count, .. } = @cell(at)
  (item, count)
}

// The position of the last cell.
pub fn Grammar.open_cell(self) -> Int { @cells.size - 1 }

// The largest entry that starts where a phrase's first use ends. It may be in another phrase. A
// settled cell has to use this one.
pub fn Grammar.after_first_use(self, id: PhraseId) -> Entry {
  at = @phrase(id).end + Int(@first_count(id) > 1)
  var rest = Range { phrase: top, at, end: @cells.size }
  @next_entry(edit rest) else panic("the open cell comes later")
}

// The largest phrase inside the range's own that starts at its next cell.
inline fn Grammar.first_use_at(self, range: Range) -> PhraseId {
  claim if @is_stored() and range.is_in(@layout) and range.at < range.end {
    result == @layout.first_use_at(range.phrase, range.at)
  }

  proof layout.describe_first_use(@layout, range.phrase, range.at)
  edge = @cell(range.at).edge
  if not opens(edge) or phrase_of(edge) == range.phrase { return one_cell }
  is_at_start = range.phrase != top and @phrase(range.phrase).start == range.at
  @phrase(if is_at_start { range.phrase } else { phrase_of(edge) }).inner
}

// Moves past the largest phrase that's written out at the range's next cell and has no more symbols
// than the limit, and returns its size.
pub fn Grammar.pass_first_use(self, edit range: Range, limit: Int) -> Int? {
  spec is_readable = @is_stored() and (old range).is_in(@layout) and old range.at < old range.end

  claim range.phrase == old range.phrase, range.end == old range.end
  claim if result is none { range.at == old range.at }
  claim if is_readable and result is some(size) {
    old range.at <= range.at <= range.end
      and size == @layout.stretch(old range.at, range.at).size <= limit
  }

  proof layout.describe_first_use(@layout, range.phrase, range.at)
  var id = @first_use_at(range)
  if id == one_cell { return none }
  while @phrase(id).size > limit {
    invariant if is_readable { @layout.is_written_in(id, range.at, range.end) }

    proof layout.describe_inner_phrase(@layout, id, range.at, range.end)
    if @cell(range.at).edge == opening(id) { return none }
    id = @phrase(id).inner
  }

  range.at = @phrase(id).end
  @phrase(id).size
}

// A short range has no later cells to look at, and a few phrases stay in the cache.
inline fn Grammar.is_worth_prefetching(self, range: Range) -> Bool {
  range.end - range.at > 256 and @phrases.size > 4096
}

// In a long range, returns the phrase that a later cell uses or opens, or else `top`, for the
// caller to prefetch what it keeps about that. It prefetches the phrase's own record.
pub inline fn Grammar.upcoming_phrase(self, range: Range) -> PhraseId? {
  if not @is_worth_prefetching(range) { return none }
  cell = @cell(range.at + 32)
  opened = phrase_of(cell.edge) & -Int(opens(cell.edge))
  @phrases.prefetch(opened)
  opened | (phrase_or_top(cell.item) & -Int(opened == top))
}

// In a long range, asks for the phrases that later cells use, and then for their own cells.
pub inline fn Grammar.prefetch_expansions(self, range: Range) {
  if not @is_worth_prefetching(range) { return }
  @prefetch_phrase(phrase_or_top(@cell(range.at + 32).item))
  @prefetch_cells_of(phrase_or_top(@cell(range.at + 16).item))
}

pub inline fn Grammar.prefetch_phrase(self, id: PhraseId) { @phrases.prefetch(id) }

pub inline fn Grammar.prefetch_cells_of(self, id: PhraseId) {
  @cells.prefetch(@phrase(id).start)
  @cells.prefetch(@phrase(id).end)
}
