// The grammar of a stream of symbols, which are known here only by their ids.
//
// The entries are a ring of doubly linked nodes, which starts and ends at a head node. So any of
// them can be replaced in constant time.

const top_head = 0

// A position in `Grammar.nodes`.
pub type NodeId = Int

// Only an entry has a count above 0.
type Node { previous: NodeId, next: NodeId, symbol: Int, count: Int }

pub type Grammar { nodes: List<Node>, pub readonly size: Size = 0 }

pub fn Grammar.new() -> Grammar {
  Grammar { nodes: [Node { previous: top_head, next: top_head, symbol: 0, count: 0 }] }
}

// Adds a symbol to the end of the input.
pub fn Grammar.append(edit self, symbol: Size) {
  @size += 1
  last = @nodes[top_head].previous
  if @is_entry(last) and @nodes[last].symbol == symbol {
    @nodes[last].count += 1
    return
  }

  @nodes.push(Node { previous: last, next: top_head, symbol, count: 1 })
  @nodes[last].next = @nodes.size - 1
  @nodes[top_head].previous = @nodes.size - 1
}

pub fn Grammar.first_entry(self) -> NodeId? { @entry_after(top_head) }

pub fn Grammar.entry_after(self, node: NodeId) -> NodeId? {
  next = @nodes[node].next
  if @is_entry(next) { next } else { none }
}

pub fn Grammar.symbol_at(self, entry: NodeId) -> Int { @nodes[entry].symbol }

pub fn Grammar.count_at(self, entry: NodeId) -> Int { @nodes[entry].count }

fn Grammar.is_entry(self, node: NodeId) -> Bool { @nodes[node].count > 0 }
