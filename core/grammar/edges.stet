// Packs into one number where an entry stands in its phrase.

part of grammar

// Says if an entry is the first or last of its phrase, which is then in the bits above these two.
// An entry can't be both, since a phrase has at least two.
type Edge = Int

const opening_bit = 1
const closing_bit = 2
const middle: Edge = 0

// A repeat cell ends the first use of a phrase, much as its last entry would have.
const repeat: Edge = closing_bit

fn opening(phrase: PhraseId) -> Edge {
  claim result == 4 * phrase + 1

  (phrase << 2) | opening_bit
}

fn closing(phrase: PhraseId) -> Edge {
  claim result == 4 * phrase + 2

  (phrase << 2) | closing_bit
}

fn opens(edge: Edge) -> Bool { (edge & opening_bit) != 0 }

fn closes(edge: Edge) -> Bool { (edge & closing_bit) != 0 }

fn phrase_of(edge: Edge) -> PhraseId { edge >> 2 }

// If a cell neither opens nor closes a phrase, the upper bits of its edge are free. They hold its
// slot in the table of pairs, unless it has opened or closed one since it was given that.
fn middle_with_slot(slot: Int) -> Edge { (slot + 1) * 4 }

fn slot_of(edge: Edge) -> Int {
  if opens(edge) or closes(edge) { no_slot } else { (edge >> 2) - 1 }
}
