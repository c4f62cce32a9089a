// What the claims mean by connected pieces. None of this is compiled.
//
// It's said with colors and not with paths: two nodes are in one piece if there's no way to color
// them differently while giving both ends of each edge the same color.

import ./edge { Edge, NodeCount, has_no_repeats, max_nodes }

pub spec fn are_within(node_count: Int, edges: [Edge]) -> Bool {
  every edge in edges { edge.high < node_count }
}

pub spec fn is_coloring(node_count: Int, edges: [Edge], colors: [Int]) -> Bool {
  colors.size == node_count and every edge in edges {
    edge.high < node_count and colors[edge.low] == colors[edge.high]
  }
}

pub spec fn share_a_piece(node_count: Int, edges: [Edge], a: Int, b: Int) -> Bool {
  0 <= a < node_count and 0 <= b < node_count and every colors: List<Int> {
    if is_coloring(node_count, edges, colors) { colors[a] == colors[b] }
  }
}

pub spec fn is_first_in_piece(node_count: Int, edges: [Edge], node: Int) -> Bool {
  every earlier in 0..node { not share_a_piece(node_count, edges, earlier, node) }
}

// Each piece has exactly one first node.
pub spec fn number_of_pieces(node_count: Int, edges: [Edge]) -> Int {
  range_list(0, node_count).count(node => is_first_in_piece(node_count, edges, node))
}

// Whether these are the first nodes of all the pieces that start below `end`, in order.
pub spec fn are_firsts(node_count: Int, edges: [Edge], end: Int, firsts: [u32]) -> Bool {
  firsts.map(node => Int(node))
    == range_list(0, end).filter(node => is_first_in_piece(node_count, edges, node))
}

pub spec fn is_connected(node_count: Int, edges: [Edge]) -> Bool {
  every node in 0..node_count { share_a_piece(node_count, edges, 0, node) }
}

// Whether `added` has one edge from the first node of each piece but node 0's, to an earlier node.
pub spec fn joins_each_piece(node_count: Int, edges: [Edge], added: [Edge]) -> Bool {
  (every edge in added {
    edge.high < node_count and is_first_in_piece(node_count, edges, edge.high)
  })
    and (every j in 0..added.size {
      every i in 0..j { added[i].high < added[j].high }
    })
    and every node in 1..node_count {
      if is_first_in_piece(node_count, edges, node) {
        any edge in added { edge.high == node }
      }
    }
}

pub proof fn joining_repeats_nothing(node_count: Int, edges: [Edge], added: [Edge]) {
  require joins_each_piece(node_count, edges, added), has_no_repeats(edges)
  claim has_no_repeats(edges + added)

  prove every edge in edges {
    if edge.high < node_count { share_a_piece(node_count, edges, edge.low, edge.high) }
  }
}

pub proof fn joining_connects(node_count: Int, edges: [Edge], added: [Edge]) {
  require joins_each_piece(node_count, edges, added)
  claim is_connected(node_count, edges + added)

  // By induction, since each node but 0 shares a piece with an earlier one or gets an edge to one.
  prove every colors: List<Int> {
    if is_coloring(node_count, edges + added, colors) {
      every node in 0..node_count { colors[node] == colors[0] }
    }
  }
}

// Whether each node but 0 has an edge to an earlier one.
pub spec fn has_edges_down(node_count: Int, edges: [Edge]) -> Bool {
  every node in 1..node_count {
    any edge in edges { edge.high == node }
  }
}

pub proof fn one_piece_has_one_first(node_count: Int, edges: [Edge]) {
  require node_count >= 1, has_edges_down(node_count, edges)
  claim are_firsts(node_count, edges, node_count, [0])

  prove every edge in edges {
    if edge.high < node_count { share_a_piece(node_count, edges, edge.low, edge.high) }
  }

  prove every end in 1..node_count + 1 { are_firsts(node_count, edges, end, [0]) }
}

pub proof fn firsts_are_listed(node_count: Int, edges: [Edge], firsts: [u32]) {
  require node_count >= 0, are_firsts(node_count, edges, node_count, firsts)
  claim firsts.size == number_of_pieces(node_count, edges)
  claim if node_count > 0 { firsts.first() == 0 }
  claim every node in firsts {
    node < node_count and is_first_in_piece(node_count, edges, node)
  }

  claim every j in 0..firsts.size {
    every i in 0..j { firsts[i] < firsts[j] }
  }

  claim every node in 0..node_count {
    if is_first_in_piece(node_count, edges, node) {
      any first in firsts { first == node }
    }
  }

  firsts_are_counted(node_count, edges, firsts)
  if node_count > 0 { node_0_comes_first(node_count, edges, firsts) }
}

proof fn firsts_are_counted(node_count: Int, edges: [Edge], firsts: [u32]) {
  require node_count >= 0, are_firsts(node_count, edges, node_count, firsts)
  claim firsts.size == number_of_pieces(node_count, edges)
}

proof fn node_0_comes_first(node_count: Int, edges: [Edge], firsts: [u32]) {
  require node_count > 0, are_firsts(node_count, edges, node_count, firsts)
  claim firsts.first() == 0

  prove range_list(0, node_count) == [0] + range_list(1, node_count)
}

pub proof fn no_new_firsts(node_count: Int, edges: [Edge], start: Int, end: Int, firsts: [u32]) {
  require 0 <= start <= end, are_firsts(node_count, edges, start, firsts)
  require every node in start..end { not is_first_in_piece(node_count, edges, node) }
  claim are_firsts(node_count, edges, end, firsts)
  decreases end

  if start < end { no_new_firsts(node_count, edges, start, end - 1, firsts) }
}

// It takes one fewer edge than there are pieces to connect them, or more.
pub proof fn connecting_takes_enough(node_count: NodeCount, edges: [Edge], added: [Edge]) {
  require are_within(node_count, edges), are_within(node_count, added)
  require is_connected(node_count, edges + added)
  claim added.size >= number_of_pieces(node_count, edges) - 1
  decreases added.size

  if added.size == 0 {
    connected_is_one_piece(node_count, edges)
  } else {
    connecting_takes_enough(node_count, edges + [added[0]], added[1..])
    an_edge_joins_two_pieces(node_count, edges, added[0])
  }
}

proof fn connected_is_one_piece(node_count: NodeCount, edges: [Edge]) {
  require is_connected(node_count, edges)
  claim number_of_pieces(node_count, edges) <= 1

  if node_count > 0 {
    prove every node in 1..node_count { not is_first_in_piece(node_count, edges, node) }
  }
}

proof fn an_edge_joins_two_pieces(node_count: NodeCount, edges: [Edge], edge: Edge) {
  require are_within(node_count, edges), edge.high < node_count
  claim number_of_pieces(node_count, edges + [edge]) >= number_of_pieces(node_count, edges) - 1

  // Coloring each node by the first of its piece, but for one piece, tells the others apart.
  (a, b) = (first_of(node_count, edges, edge.low), first_of(node_count, edges, edge.high))
  firsts = range_list(0, node_count).map(node => first_of(node_count, edges, node))
  prove every old_edge in edges { firsts[old_edge.low] == firsts[old_edge.high] } by {
    same_piece_same_first(node_count, edges, old_edge.low, old_edge.high)
  }

  colors = firsts.map(first => if first == max(a, b) { min(a, b) } else { first })
  prove is_coloring(node_count, edges + [edge], colors)
  prove every node in 0..node_count { colors[node] <= node }
  prove every node in 0..node_count {
    if node != max(a, b) and is_first_in_piece(node_count, edges, node) {
      colors[node] == node and is_first_in_piece(node_count, edges + [edge], node)
    }
  }

  counts_differ_by_one(
    node_count,
    max(a, b),
    node => is_first_in_piece(node_count, edges, node),
    node => is_first_in_piece(node_count, edges + [edge], node),
  )
}

proof fn counts_differ_by_one(
  end: Int,
  lost: Int,
  before: fn(Int) -> Bool,
  after: fn(Int) -> Bool,
) {
  require 0 <= end <= max_nodes,
    every node in 0..end { node == lost or not before(node) or after(node) }
  claim range_list(0, end).count(after) >= range_list(0, end).count(before) - Int(lost < end)

  if end > 0 { counts_differ_by_one(end - 1, lost, before, after) }
}

pub spec fn first_of(node_count: Int, edges: [Edge], node: Int) -> Int {
  require 0 <= node < node_count
  claim 0 <= result <= node and share_a_piece(node_count, edges, result, node)
  claim every earlier in 0..result { not share_a_piece(node_count, edges, earlier, node) }

  range_list(0, node).find_where(earlier => share_a_piece(node_count, edges, earlier, node))
    else node
}

proof fn same_piece_same_first(node_count: Int, edges: [Edge], a: Int, b: Int) {
  require share_a_piece(node_count, edges, a, b)
  claim first_of(node_count, edges, a) == first_of(node_count, edges, b)

  prove share_a_piece(node_count, edges, first_of(node_count, edges, a), b)
  prove share_a_piece(node_count, edges, first_of(node_count, edges, b), a)
}
