// The idea that `Forest` and `Pieces` share (union-find), and why it works. None of this is
// compiled.
//
// Each piece is a tree. A node's parent is an earlier node of its piece, except for the piece's
// first node, which is its own parent.

import ./edge { max_nodes }

pub spec fn points_back(parents: [u32]) -> Bool {
  every node, parent in parents { parent <= node }
}

// Whether each tree has a single color.
pub spec fn follows(colors: [Int], parents: [u32]) -> Bool {
  colors.size == parents.size
    and every node, parent in parents { parent < colors.size and colors[parent] == colors[node] }
}

pub spec fn share_a_tree(parents: [u32], a: Int, b: Int) -> Bool {
  0 <= a < parents.size and 0 <= b < parents.size and every colors: List<Int> {
    if follows(colors, parents) { colors[a] == colors[b] }
  }
}

// The number of trees that have a node below `end`.
pub spec fn firsts_below(parents: [u32], end: Int) -> Int {
  require 0 <= end <= parents.size

  range_list(0, end).count(node => parents[node] == node)
}

// Whether the two have the same pieces, with the same first nodes.
pub spec fn is_shortened(before: [u32], after: [u32]) -> Bool {
  after.size == before.size
    and points_back(after)
    and (every node, parent in after { (parent == node) == (before[node] == node) })
    and every colors: List<Int> { follows(colors, after) == follows(colors, before) }
}

pub spec fn root(parents: [u32], node: Int) -> Int {
  require points_back(parents), 0 <= node < parents.size
  claim 0 <= result <= node and parents[result] == result
  decreases node

  if parents[node] == node { node } else { root(parents, parents[node]) }
}

pub proof fn same_firsts(before: [u32], after: [u32], end: Int) {
  require before.size == after.size, 0 <= end <= after.size
  require every node in 0..end { (after[node] == node) == (before[node] == node) }
  claim firsts_below(after, end) == firsts_below(before, end)
}

pub proof fn one_fewer_first(before: [u32], after: [u32], joined: Int, end: Int) {
  require before.size == after.size, 0 <= joined < after.size, 0 <= end <= after.size
  require before[joined] == joined
  require every node, parent in after {
    (parent == node) == (node != joined and before[node] == node)
  }

  claim firsts_below(after, end) == firsts_below(before, end) - if joined < end { 1 } else { 0 }

  if end > 0 { one_fewer_first(before, after, joined, end - 1) }
}

pub proof fn firsts_are_apart(parents: [u32], a: Int, b: Int) {
  require points_back(parents),
    parents.size <= max_nodes,
    0 <= a < parents.size,
    0 <= b < parents.size
  require parents[a] == a, parents[b] == b
  claim share_a_tree(parents, a, b) == (a == b)

  // Coloring each node by the first of its piece tells all the pieces apart.
  roots = range_list(0, parents.size).map(node => root(parents, node))
  prove follows(roots, parents) and roots[a] == a and roots[b] == b
}
