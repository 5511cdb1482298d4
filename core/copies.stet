// Finds where each copy of a phrase starts in the input.

import ./grammar { Range }
import ./items { PhraseId, id_of, is_phrase, top }
import ./layout { Layout, copies }
import ./marks { Group, Marks, is_rising, origin, shifted, spaced }
import ./pattern { starts_at }
import ./store { Store }

// Whether the positions rise, and each is the start of `wanted` in a text.
pub spec fn are_places(wanted: [Int], text: [Int], positions: [Int]) -> Bool {
  opaque

  is_rising(positions)
    and every position in positions { position < text.size and starts_at(wanted, text, position) }
}

// Each phrase that has been gone through has a group, of the places in one copy of it.
spec fn are_groups(groups: [Group?], marked: Marks, model: Layout, wanted: Int) -> Bool {
  every id, known in groups {
    if known is some(group) {
      marked.has(group)
        and (id == wanted or not group.is_origin())
        and are_places(model.text_of_range(wanted), model.text_of_range(id), group.positions())
    }
  }
}

pub fn find_copies(store: Store, wanted: PhraseId) -> (Marks, Group) {
  spec model = store.layout()

  require wanted != top
  claim result.0.has(result.1), not result.1.is_origin()
  claim are_places(model.text_of_range(wanted), model.input, result.1.positions())

  order = store.innermost_first()
  var marked = Marks.new(), groups: List<Group?> = List.filled(order.size, none)
  for id in order {
    whole = store.range_of(id)
    if id == wanted {
      proof layout.phrase_has_symbols(model, id)
      groups[id] = origin()
    } else {
      groups[id] = gather(store, whole, groups, edit marked, proof_only(wanted))
    }
  }

  (marked, groups[top] else panic("the top level comes last"))
}

// Groups the places that a phrase's entries have.
fn gather(
  store: Store,
  whole: Range,
  groups: [Group?],
  edit marked: Marks,
  wanted: ProofOnly<Int>,
) -> Group {
  spec model = store.layout()
  spec symbols = model.text_of_range(wanted)
  spec id = whole.phrase
  spec start = whole.at

  proved require are_groups(groups, marked, model, wanted)
  proved require 0 <= id < model.phrases.size, whole.is_all_of(model, id)
  claim marked.extends(old marked), marked.has(result), not result.is_origin()
  claim are_places(symbols, model.text_of_range(id), result.positions())

  first_mark = marked.size()
  var range = whole, offset = 0
  proof {
    layout.describe_range(model, id)
    layout.range_starts_with_an_entry(model, id)
  }

  loop {
    spec text = model.stretch(start, range.at)

    invariant range.phrase == id, range.is_at_entry(model), offset == text.size
    invariant marked.extends(old marked), are_places(symbols, text, marked.since(first_mark))

    proof if range.at != range.end { layout.pass_entry(model, id, range.at) }
    (item, count) = store.next_entry(edit range) else break
    size = store.size_of(item)
    spec before = marked
    if is_phrase(item) {
      inner = groups[id_of(item)] else panic("inner phrases come first")
      marked.add(inner, offset, size, count)
      proof {
        marks.follow_on(old marked, before, marked)
        add_copies(
          symbols,
          text,
          before.since(first_mark),
          model.text_of(item),
          inner.positions(),
          count,
        )
      }
    } else {
      proof add_copies(symbols, text, before.since(first_mark), model.text_of(item), [], count)
    }

    offset += count * size
  }

  marked.group_since(first_mark)
}

proof fn add_copies(
  wanted: [Int],
  text: [Int],
  positions: [Int],
  item: [Int],
  inside: [Int],
  count: Int,
) {
  require are_places(wanted, text, positions), are_places(wanted, item, inside)
  decreases count
  claim are_places(
    wanted,
    text + copies(item, count),
    positions + spaced(inside, text.size, item.size, count),
  )

  if count > 0 {
    add_copies(wanted, text + item, positions + shifted(inside, text.size), item, inside, count - 1)
  }
}
