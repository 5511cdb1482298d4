// The laws are proved for the calls that return, so these check that some do.

fn hash(symbol: Int) -> u64 { u64.wrap(symbol) }

expect round_trip([1, 2, 1], 2, [3, 1, 2], hash) == [1, 2, 1, 2, 3, 1, 2]
expect read_in_pieces([1, 2, 1, 2, 3, 1, 2], 3, 3, hash) == [2, 3, 1, 2]
expect read_around_run([1, 2], 3, 1 << 50, [4], 1 << 50, hash) == ((1 << 50) + 3, 3)
expect search([1, 2, 1, 2, 1, 3, 1, 2, 1], [1, 2, 1], hash) == (3, [0, 2, 6])

test "the laws about entries compare real ones" {
  summary = summarize([1, 2, 3, 1], 2, [4], hash)
  phrase = summary.phrases()[0].phrase
  expect neighbors_differ(summary.entries(), hash)
  expect pair_occurs_once(summary.entries(), phrase.entries(), hash)

  // The top level is #1 3 #1 4.
  entries = summary.entries().list()
  expect are_same(entries[0], entries[2]) and not are_same(entries[1], entries[3])
}
