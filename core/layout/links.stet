// Each rewrite keeps the links from a phrase to its first and last entries.

part of layout

proof fn new_phrase_keeps_links(layout: Layout, twin: Twin) {
  require layout.has_homes(), layout.is_nested(), layout.is_linked(), layout.repeats(twin)
  require not layout.is_whole(twin), not layout.loses_a_use(twin)

  spec next = layout.with_phrase(twin)

  claim next.is_linked()

  twin_is_earlier(layout, twin)
  edges_are_unique(layout)
  prove every id in 1..next.phrases.size { next.has_closer(id) }
}

proof fn lengthening_keeps_links(layout: Layout, twin: Twin) {
  require layout.has_homes(), layout.is_nested(), layout.is_linked(), layout.repeats(twin)
  require not layout.is_whole(twin), layout.loses_a_use(twin)

  spec next = layout.lengthened(twin)

  claim next.is_linked()

  twin_is_earlier(layout, twin)
  prove every id in 1..next.phrases.size { next.has_closer(id) }
}

proof fn dissolving_keeps_links(layout: Layout, twin: Twin) {
  require layout.has_homes(), layout.is_nested(), layout.is_linked(), layout.repeats(twin)
  require layout.is_whole(twin), layout.loses_a_use(twin)

  spec next = layout.dissolved(twin)

  claim next.is_linked()

  twin_is_earlier(layout, twin)
  edges_are_unique(layout)
  prove every id in 1..next.phrases.size { next.has_closer(id) }
}
