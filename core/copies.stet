// Finds where each copy of a phrase starts in the input.

import ./grammar { PhraseId, id_of, is_phrase, top }
import ./marks { Group, Marks, no_positions, origin }
import ./store { Store }

pub fn find_copies(store: Store, wanted: PhraseId) -> (Marks, Group) {
  order = store.innermost_first()

  // Each phrase's group has the places in one copy of it.
  var marks = Marks.new(), groups = List.filled(order.size, no_positions())
  for id in order {
    if id == wanted {
      groups[id] = origin()
      continue
    }

    first_mark = marks.size()
    var range = store.range_of(id), offset = 0
    while store.next_entry(edit range) is some((item, count)) {
      size = store.size_of(item)
      if is_phrase(item) { marks.add(groups[id_of(item)], offset, size, count) }
      offset += count * size
    }

    groups[id] = marks.group_since(first_mark)
  }

  (marks, groups[top])
}
