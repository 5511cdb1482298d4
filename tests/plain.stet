// Two plain versions of the algorithm, which plain.tests compares the package with. They share no
// code with it, so that one slip can't change both.
//
// This file has what the two have in common: their entries, and the rule by which they put a split
// loop back together.

part plain/linked, plain/model

type Item = symbol(Int) | phrase(Int)
type Entry { item: Item, count: Int = 1 }

// What the rule needs from a grammar. Phrase 0 is the top level.
trait Rejoinable {
  body(self, phrase: Int) -> List<Entry>
  uses(self, phrase: Int) -> Int
  size(self, phrase: Int) -> Int

  // The last two entries of the top level.
  last_pair(self) -> (Entry, Entry)?

  // Removes copies of the top level's last entry, and dissolves a phrase that's left with one use.
  remove_copies(edit self, count: Int)
  append(edit self, entry: Entry)
}

const most_entries = 32

// This is done before each symbol that differs from the last one.
fn rejoin<G: Rejoinable>(edit grammar: G) {
  var room = most_entries
  while grammar.last_pair() is some((whole, last)) and not is_new(grammar, last) {
    // A new phrase only gives up its second copy, and is then dissolved.
    is_going = is_new(grammar, whole)
    if is_going and whole.item is :phrase(id) and grammar.uses(id) > 2 { return }
    before = if is_going { Entry { item: whole.item } } else { whole }
    entries = joined(grammar, [before], last) else finished(grammar, before, last) else return
    if entries.size > room { return }
    room -= entries.size
    grammar.remove_copies(last.count)
    grammar.remove_copies(before.count)
    for entry in entries { grammar.append(entry) }
  }
}

// Whether an entry's phrase wouldn't be one without it.
fn is_new<G: Rejoinable>(grammar: G, entry: Entry) -> Bool {
  entry.item is :phrase(id) and grammar.uses(id) - entry.count < 2
}

// If some entries end with copies of the next one's item, takes them apart until those can join it.
fn joined<G: Rejoinable>(grammar: G, take entries: List<Entry>, last: Entry) -> List<Entry>? {
  var steps = 0
  while (try entries.last()).item != last.item { steps += try unfold(grammar, edit entries) }
  entries[entries.size - 1].count += last.count
  if steps <= most_entries { entries } else { none }
}

// If the last entry finishes another copy of a phrase that the one before repeats, joins that copy.
fn finished<G: Rejoinable>(grammar: G, before: Entry, last: Entry) -> List<Entry>? {
  (repeated, due) = try unfinished_copies(grammar, [Entry { item: before.item }], 0)
    .max_by(candidate => candidate.1)
  if due != size_of(grammar, last.item) * last.count { return none }

  // The two are compared from their ends, taking the longer apart wherever they differ.
  var entries: List<Entry> = [before, last], wanted: List<Entry> = [Entry { item: repeated }]
  var steps = 0
  while wanted.last() is some(next) {
    end = try entries.last()
    if end.item == next.item {
      remove_copy(edit entries)
      remove_copy(edit wanted)
    } else if size_of(grammar, end.item) >= size_of(grammar, next.item) {
      steps += try unfold(grammar, edit entries)
    } else {
      steps += try unfold(grammar, edit wanted)
    }
  }

  if steps <= most_entries { joined(grammar, entries, Entry { item: repeated }) } else { none }
}

// Each phrase that has a count anywhere in some entries, outermost first, with the symbols that
// another copy of it would still need, given that there are `later` ones after these entries.
// allow(may-not-terminate): no phrase is inside itself.
fn unfinished_copies<G: Rejoinable>(grammar: G, entries: [Entry], later: Int) -> List<(Item, Int)> {
  var found = List<(Item, Int)>()
  var after = later + entries.sum(entry => size_of(grammar, entry.item) * entry.count)
  for entry in entries {
    after -= size_of(grammar, entry.item) * entry.count
    :phrase(id) = entry.item else continue
    if grammar.size(id) <= after { continue }
    if entry.count > 1 { found.push((entry.item, grammar.size(id) - after)) }
    found.append(unfinished_copies(grammar, grammar.body(id), after))
  }

  found
}

fn size_of<G: Rejoinable>(grammar: G, item: Item) -> Int {
  if item is :phrase(id) { grammar.size(id) } else { 1 }
}

fn remove_copy(edit entries: List<Entry>) {
  entries[entries.size - 1].count -= 1
  entries.retain(entry => entry.count > 0)
}

// Writes out the last copy of the last entry, if it's a phrase, and returns its number of entries.
fn unfold<G: Rejoinable>(grammar: G, edit entries: List<Entry>) -> Int? {
  :phrase(id) = (try entries.last()).item else return none
  remove_copy(edit entries)
  body = grammar.body(id)
  entries.extend(body)
  body.size
}
