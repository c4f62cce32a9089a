// Tracks which nodes are connected as edges go by, in four bytes a node (union-find).

import ./edge { Edge, NodeCount }

// Each node points to an earlier one in its piece, except for a piece's first node, which points to
// itself.
pub type Pieces { parents: List<u32>, pub readonly count: Size }

// Starts with no edges, so that each node is a piece.
pub fn Pieces.new(node_count: NodeCount) -> Pieces {
  Pieces { parents: List.filled_by(node_count, node => u32(node)), count: node_count }
}

pub fn Pieces.node_count(self) -> Size { @parents.size }

pub fn Pieces.add(edit self, edge: Edge) {
  require edge.high < @node_count()

  a = first_of_piece(edit @parents, edge.low)
  b = first_of_piece(edit @parents, edge.high)
  if a != b {
    @parents[max(a, b)] = min(a, b)
    @count -= 1
  }
}

// Whether this node has the lowest number in its piece.
pub fn Pieces.is_first(self, node: Size) -> Bool {
  require node < @node_count()

  @parents[node] == node
}

// This halves the path that it follows, so that later searches are short.
fn first_of_piece(edit parents: [u32], start: u32) -> u32 {
  var node = start
  while parents[node] != node {
    grandparent = parents[parents[node]]
    parents[node] = grandparent
    node = grandparent
  }

  node
}
