// The questions whose work test/work.py counts.

import ../common/keys { entry_count, hash, same, summarize }
import ../common/shapes { Shape, stream }

// Each is asked of a whole summary. Those after `locator` first do what it does.
pub type Question =
  | nothing
  | search
  | long_search
  | every_position
  | places
  | locator
  | covering
  | expand_from

// Returns what the work should be in proportion to, which is mostly the number of entries.
pub fn ask(question: Question, shape: Shape, size: Size) -> Int {
  input = stream(shape, size)
  summary = summarize(input)
  phrases = summary.phrases().map(counted => counted.phrase)

  // The 10 allows for the fixed cost of a question about a tiny grammar.
  entries = 10 + entry_count(summary)
  match question {
    :nothing => {}
    :search => _ = summary.search(input[..3], same, hash).positions(size / 2).first()
    :long_search => {
      _ = summary.search(input[size / 4..][..size / 2], same, hash).count()
      return size
    }
    :every_position => return entries + summary.search(input[..1], same, hash).positions().count()
    :places => _ = phrases.last().map(phrase => phrase.places().positions(size / 2).first())
    :locator => _ = summary.locator()
    :covering | :expand_from => {
      locator = summary.locator()
      var covers = 0
      for position in 0..size by size / 500 {
        covers += locator.covering(position).size
        if question is :expand_from { _ = locator.expand_from(position).next() }
      }

      return covers
    }
  }

  entries
}
