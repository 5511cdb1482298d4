// The rule by which both plain versions put a split loop back together.

pub type Item = symbol(Int) | phrase(Int)
pub data Entry { item: Item, count: Int = 1 }

// What the rule needs from a grammar. Phrase 0 is the top level.
pub trait Rejoinable {
  body(self, phrase: Int) -> List<Entry>
  uses(self, phrase: Int) -> Int

  // The last two entries of the top level.
  last_pair(self) -> (Entry, Entry)?

  // Removes copies of the top level's last entry, and dissolves a phrase that's left with one use.
  remove_copies(edit self, count: Int)
  append(edit self, entry: Entry)
}

const most_entries = 32

// This is done before each symbol that differs from the last one.
pub fn rejoin<G: Rejoinable>(edit grammar: G) {
  var room = most_entries
  while grammar.last_pair() is some((whole, last)) and not is_new(grammar, last) {
    // A new phrase only gives up its second copy, and is then dissolved.
    is_going = is_new(grammar, whole)
    if is_going and whole.item is :phrase(id) and grammar.uses(id) > 2 { return }
    before = if is_going { Entry { item: whole.item } } else { whole }
    entries = joined(grammar, before, last) else return
    if entries.size > room { return }
    room -= entries.size
    grammar.remove_copies(last.count)
    grammar.remove_copies(before.count)
    for entry in entries { grammar.append(entry) }
  }
}

// Whether an entry's phrase wouldn't be one without it.
fn is_new<G: Rejoinable>(grammar: G, entry: Entry) -> Bool {
  entry.item is :phrase(id) and grammar.uses(id) - entry.count < 2
}

// If one entry ends with copies of the next one's item, takes it apart until they can be joined.
fn joined<G: Rejoinable>(grammar: G, before: Entry, last: Entry) -> List<Entry>? {
  var entries: List<Entry> = [before], steps = 0
  while (try entries.last()).item != last.item { steps += try unfold(grammar, edit entries) }
  entries[entries.size - 1].count += last.count
  if steps <= most_entries { entries } else { none }
}

// Writes out the last copy of the last entry, if it's a phrase, and returns its number of entries.
fn unfold<G: Rejoinable>(grammar: G, edit entries: List<Entry>) -> Int? {
  entry = try entries.pop()
  :phrase(id) = entry.item else return none
  if entry.count > 1 { entries.push(Entry { ..entry, count: entry.count - 1 }) }
  body = grammar.body(id)
  entries.extend(body)
  body.size
}
