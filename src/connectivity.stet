// What the claims mean by connected pieces. None of this is compiled.
//
// It's said with colors and not with paths: two nodes are in one piece if there's no way to color
// them differently while giving both ends of each edge the same color.

import ./edge { Edge }

pub spec fn is_coloring(node_count: Int, edges: [Edge], colors: [Int]) -> Bool {
  colors.size == node_count and every edge in edges {
    edge.high < node_count and colors[edge.low] == colors[edge.high]
  }
}

pub spec fn share_a_piece(node_count: Int, edges: [Edge], a: Int, b: Int) -> Bool {
  0 <= a < node_count and 0 <= b < node_count and every colors: List<Int> {
    if is_coloring(node_count, edges, colors) { colors[a] == colors[b] }
  }
}

pub spec fn is_first_in_piece(node_count: Int, edges: [Edge], node: Int) -> Bool {
  every earlier in 0..node { not share_a_piece(node_count, edges, earlier, node) }
}

// Each piece has exactly one first node.
pub spec fn number_of_pieces(node_count: Int, edges: [Edge]) -> Int {
  range_list(0, node_count).count(node => is_first_in_piece(node_count, edges, node))
}

pub spec fn is_connected(node_count: Int, edges: [Edge]) -> Bool {
  every node in 0..node_count { share_a_piece(node_count, edges, 0, node) }
}
