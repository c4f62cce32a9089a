// Adds edges to a network one at a time, and only ever between two different pieces.

import ./edge { Edge, NodeCount }
import ./forest { Forest }
import ./pairs { Span }
import ./source { below }

// `numbers` has a random number for each edge that it takes to leave one piece.
pub type Joiner { pub readonly forest: Forest, numbers: List<u64>, pub readonly added: List<Edge> }

pub fn Joiner.new(take forest: Forest, take numbers: List<u64>) -> Joiner {
  var added = List<Edge>()
  added.reserve_exact(numbers.size)
  Joiner { forest, numbers, added }
}

// Adds an edge from the node to a random one of the hosts, unless it's in their piece already.
// `anchor` is any node of that piece. It's likelier to be in the cache than a random host is.
pub inline fn Joiner.join(edit self, node: u32, hosts: Span, anchor: u32) {
  pieces_before = @forest.count
  _ = @forest.link(anchor, node)
  if @forest.count == pieces_before { return }

  host = u32(hosts.start + below(@numbers[@added.size], hosts.size()))
  @added.push(Edge { low: min(host, node), high: max(host, node), kind: :added })
}

// Returns the first of these nodes that isn't in the anchor's piece, or else their end.
pub inline fn Joiner.first_apart(edit self, nodes: Span, anchor: u32) -> NodeCount {
  @forest.first_apart(nodes, anchor)
}

// Joins each of these nodes but the first to a random earlier one.
pub fn Joiner.join_all(edit self, nodes: Span) {
  var node = nodes.start
  while node < nodes.end {
    node = @forest.first_apart(Span { start: node, end: nodes.end }, u32(nodes.start))
    if node < nodes.end {
      @join(u32(node), Span { start: nodes.start, end: node }, u32(nodes.start))
    }
  }
}
