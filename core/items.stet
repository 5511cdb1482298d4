// What a grammar is made of. An entry has an item, which is a symbol or a phrase in one number.

// A position in a grammar's list of phrases. Once a phrase is gone, a new one may get its id.
pub type PhraseId = Int

// Stands for the top level. No entry uses it.
pub const top: PhraseId = 0

// The id of a symbol or a phrase, above a bit that says which.
pub type Item = Int

// An item and its count.
pub type Entry = (Item, Int)

pub fn symbol_item(symbol: Size) -> Item {
  claim result == 2 * symbol + 1

  (symbol << 1) | 1
}

pub fn phrase_item(phrase: PhraseId) -> Item {
  claim result == 2 * phrase

  phrase << 1
}

pub fn id_of(item: Item) -> Int {
  claim 2 * result <= item <= 2 * result + 1

  item >> 1
}

pub fn is_phrase(item: Item) -> Bool {
  claim result == (item % 2 == 0)

  (item & 1) == 0
}

// This doesn't branch on which kind the item is, since that's hard to predict.
pub fn phrase_or_top(item: Item) -> PhraseId { id_of(item) & -Int(is_phrase(item)) }
