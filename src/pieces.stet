// Tracks which nodes are connected as edges go by, in five bytes a node (union-find).
//
// In most networks, one piece soon takes in node 0 and nearly all of the others. So a byte for each
// node says whether it's known to be in that piece, and most edges need look no further.

import hint
import ./connectivity { is_coloring, is_first_in_piece, number_of_pieces, share_a_piece }
import ./edge { Edge, NodeCount, max_nodes }

// `main` is node 0's piece. A node that's `linked` has an edge, and may or may not be in it.
type Standing = alone | main | linked

// A node that isn't alone points to an earlier one in its piece, except for a piece's first node,
// which points to itself. The others point to node 0 already, in case they join it.
pub type Pieces {
  standings: List<Standing>,
  parents: List<u32>,

  // Each node below this is in the main piece.
  settled: Size,
  pub readonly count: Size,
}
  claim @standings.size <= max_nodes and is_forest(@standings, @parents)
  claim @settled <= @standings.size and every node in 0..@settled { @standings[node] == :main }
  claim @count == firsts_below(@tree(), @standings.size)

// Starts with no edges, so that each node is a piece.
pub fn Pieces.new(node_count: NodeCount) -> Pieces {
  claim result.node_count() == node_count
  claim every colors: List<Int> { result.fits(colors) == (colors.size == node_count) }

  var standings = List.filled(node_count, Standing.alone)
  if node_count > 0 { standings[0] = :main }
  parents = List.filled(node_count, u32(0))
  Pieces { standings, parents, settled: min(node_count, 1), count: node_count }
}

pub fn Pieces.node_count(self) -> Size { @standings.size }

pub inline fn Pieces.add(edit self, edge: Edge) {
  require edge.high < @node_count()
  claim @node_count() == (old self).node_count()
  claim every colors: List<Int> {
    @fits(colors) == ((old self).fits(colors) and colors[edge.low] == colors[edge.high])
  }

  if edge.high > @settled {
    @link(edge.low, edge.high)
  } else if edge.high == @settled {
    // Hubs and rings stay in one piece as they grow, and so never look at an edge's low node.
    @link(0, edge.high)
    @settled += 1
  }
}

inline fn Pieces.link(edit self, low: u32, high: u32) {
  (a, b) = (Int(@standings[low]), Int(@standings[high]))

  // One test finds the edges whose ends are both in the main piece, or in it and alone.
  if (a | b) == Int(Standing.main) {
    @standings[low] = :main
    @standings[high] = :main
    @count -= a ^ b
  } else {
    @count -= Int(join(edit @standings, edit @parents, low, high))
  }
}

// Returns whether the two nodes were in different pieces.
fn join(edit standings: [Standing], edit parents: [u32], low: u32, high: u32) -> Bool {
  hint.no_inline()
  a = first_of(standings, edit parents, low)
  b = first_of(standings, edit parents, high)
  first = min(a, b)
  standing: Standing = if first == 0 { :main } else { :linked }
  (parents[a], parents[b]) = (first, first)
  (standings[low], standings[high]) = (standing, standing)
  a != b
}

inline fn first_of(standings: [Standing], edit parents: [u32], node: u32) -> u32 {
  if standings[node] == :linked {
    first_of_piece(edit parents, node)
  } else {
    node * u32(standings[node] == :alone)
  }
}

// Whether this node has the lowest number in its piece.
pub fn Pieces.is_first(self, node: Size) -> Bool {
  require node < @node_count()

  match @standings[node] {
    :alone => true
    :main => node == 0
    :linked => @parents[node] == node
  }
}

internal fn Pieces.is_known_to_be_main(self, node: Size) -> Bool { @standings[node] == :main }

// Joins each node that has an edge and passes the test to node 0.
internal fn Pieces.join_linked_to_main(edit self, test: fn(Size) -> Bool) {
  for node in 1..@node_count() {
    if @standings[node] == :linked and test(node) { @link(0, u32(node)) }
  }
}

// This halves the path that it follows, so that later searches are short.
fn first_of_piece(edit parents: [u32], start: u32) -> u32 {
  proved require points_back(parents) and start < parents.size
  claim is_shortened(old parents, parents)
  claim result <= start and parents[result] == result
  claim every colors: List<Int> {
    if follows(colors, parents) { colors[result] == colors[start] }
  }

  var node = start
  while parents[node] != node {
    // Halving changes no piece, and the search never leaves the piece that it started in.
    invariant node <= start and is_shortened(old parents, parents)
    invariant every colors: List<Int> {
      if follows(colors, parents) { colors[node] == colors[start] }
    }

    decreases node

    grandparent = parents[parents[node]]
    parents[node] = grandparent
    node = grandparent
  }

  node
}

// Whether each piece has a single color.
pub spec fn Pieces.fits(self, colors: [Int]) -> Bool { follows(colors, @tree()) }

// Whether these are the pieces that the edges make.
pub spec fn Pieces.describes(self, edges: [Edge]) -> Bool {
  every colors: List<Int> { @fits(colors) == is_coloring(@node_count(), edges, colors) }
}

// The number of pieces that have a node below `end`.
pub spec fn Pieces.count_below(self, end: Int) -> Int {
  require 0 <= end <= @node_count()

  firsts_below(@tree(), end)
}

spec fn Pieces.tree(self) -> [u32] { tree_of(@standings, @parents) }

// Each node's parent, with a node that's alone as its own.
spec fn tree_of(standings: [Standing], parents: [u32]) -> [u32] {
  require standings.size == parents.size, parents.size <= max_nodes

  range_list(0, parents.size).map(node => {
    if standings[node] == :alone { u32(node) } else { parents[node] }
  })
}

spec fn is_forest(standings: [Standing], parents: [u32]) -> Bool {
  standings.size == parents.size and points_back(parents) and every node, parent in parents {
    standings[parent] != :alone and (standings[node] == :linked or parent == 0)
  }
}

spec fn points_back(parents: [u32]) -> Bool {
  every node, parent in parents { parent <= node }
}

spec fn firsts_below(parents: [u32], end: Int) -> Int {
  require 0 <= end <= parents.size

  range_list(0, end).count(node => parents[node] == node)
}

proof fn same_firsts(before: [u32], after: [u32], end: Int) {
  require 0 <= end <= before.size, after.size == before.size
  require every node in 0..end { (after[node] == node) == (before[node] == node) }
  claim firsts_below(after, end) == firsts_below(before, end)
}

proof fn one_fewer_first(before: [u32], after: [u32], joined: Int, end: Int) {
  require 0 <= joined < before.size, 0 <= end <= before.size, after.size == before.size
  require before[joined] == joined, after[joined] != joined
  require every node in 0..before.size { node == joined or after[node] == before[node] }
  claim firsts_below(after, end) == firsts_below(before, end) - if joined < end { 1 } else { 0 }

  if end > 0 { one_fewer_first(before, after, joined, end - 1) }
}

spec fn follows(colors: [Int], parents: [u32]) -> Bool {
  colors.size == parents.size
    and every node, parent in parents { parent < colors.size and colors[parent] == colors[node] }
}

// Whether the two have the same pieces, with the same first nodes.
spec fn is_shortened(before: [u32], after: [u32]) -> Bool {
  after.size == before.size
    and points_back(after)
    and (every node, parent in after { (parent == node) == (before[node] == node) })
    and every colors: List<Int> { follows(colors, after) == follows(colors, before) }
}

spec fn root(parents: [u32], node: Int) -> Int {
  require points_back(parents), 0 <= node < parents.size
  claim 0 <= result <= node
  decreases node

  if parents[node] == node { node } else { root(parents, parents[node]) }
}

pub proof fn firsts_are_right(pieces: Pieces, edges: [Edge]) {
  require pieces.describes(edges)
  claim every node in 0..pieces.node_count() {
    pieces.is_first(node) == is_first_in_piece(pieces.node_count(), edges, node)
  }

  claim pieces.count == number_of_pieces(pieces.node_count(), edges)

  size = pieces.node_count()

  // Coloring each node by the first of its piece tells all the pieces apart.
  colors = range_list(0, size).map(node => root(pieces.tree(), node))
  prove pieces.fits(colors)
  prove is_coloring(size, edges, colors)
  prove every node in 0..size {
    if pieces.is_first(node) { is_first_in_piece(size, edges, node) }
  }

  prove every node in 0..size { share_a_piece(size, edges, pieces.tree()[node], node) }
}
