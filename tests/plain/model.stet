// The plainest version, which searches its whole grammar for each rewrite.

part of plain

// The first body is the top level. A phrase that's gone has an empty one.
type Model { bodies: List<List<Entry>> = [[]], latest: Char? = none }

fn Model.push(edit self, symbol: Char) {
  if replace(edit @latest, symbol) != symbol { rejoin(edit self) }
  @append(Entry { item: :symbol(Int(symbol)) })
}

Model is Rejoinable {
  fn body(self, phrase: Int) -> List<Entry> { @bodies[phrase] }
  fn uses(self, phrase: Int) -> Int { @all_uses()[phrase] }

  fn size(self, phrase: Int) -> Int {
    @bodies[phrase].sum(
      entry => entry.count * if entry.item is :phrase(id) { @size(id) } else { 1 }
    )
  }

  fn last_pair(self) -> (Entry, Entry)? {
    [before, last] = @bodies[0].last_items(2) else return none
    (before, last)
  }

  fn remove_copies(edit self, count: Int) {
    last = @bodies[0].pop() else panic("there's an entry")
    if last.count > count { @bodies[0].push(Entry { ..last, count: last.count - count }) }
    @restore_rules()
  }

  fn append(edit self, entry: Entry) {
    @bodies[0].push(entry)
    @restore_rules()
  }
}

fn Model.restore_rules(edit self) {
  while @dissolve_a_phrase() or @merge_neighbors() or @fold_a_pair() {}
}

fn Model.all_uses(self) -> List<Int> {
  var uses = List.filled(@bodies.size, 0)
  for body in @bodies {
    for entry in body {
      if entry.item is :phrase(id) { uses[id] += entry.count }
    }
  }

  uses
}

fn Model.dissolve_a_phrase(edit self) -> Bool {
  phrase = @all_uses().find(1) else return false
  @replace_all([Entry { item: :phrase(phrase) }], replace(edit @bodies[phrase], []), phrase)
  true
}

fn Model.merge_neighbors(edit self) -> Bool {
  for edit body in @bodies {
    for at in 1..body.size {
      if body[at - 1].item == body[at].item {
        second = body.remove(at)
        body[at - 1].count += second.count
        return true
      }
    }
  }

  false
}

fn Model.fold_a_pair(edit self) -> Bool {
  pair = @repeated_pair() else return false
  phrase = @bodies.find(pair) else @bodies.size
  if phrase == @bodies.size { @bodies.push(pair) }
  @replace_all(pair, [Entry { item: :phrase(phrase) }], phrase)
  true
}

fn Model.repeated_pair(self) -> List<Entry>? {
  var seen = Set<(Entry, Entry)>()
  for body in @bodies {
    for at in 1..body.size {
      if seen.has((body[at - 1], body[at])) { return copy body[at - 1..at + 1] }
      seen.add((body[at - 1], body[at]))
    }
  }

  none
}

fn Model.replace_all(edit self, before: [Entry], after: [Entry], except_in: Int) {
  for id in 0..@bodies.size {
    if id == except_in { continue }
    var rewritten = List<Entry>(), at = 0
    while at < @bodies[id].size {
      if @bodies[id][at..].first_items(before.size) == before {
        rewritten.extend(after)
        at += before.size
      } else {
        rewritten.push(@bodies[id][at])
        at += 1
      }
    }

    @bodies[id] = rewritten
  }
}
