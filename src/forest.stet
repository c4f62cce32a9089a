// The pieces of a network, as the trees that trees.stet describes.
//
// A `Pieces` is quicker while nearly all the nodes are in node 0's piece. This is quicker
// otherwise, since it has one list to look in and few branches to mispredict.

import parallel
import ./connectivity { is_coloring, is_first_in_piece, number_of_pieces, share_a_piece }
import ./edge { Edge, NodeCount, max_nodes }
import ./pairs { Span }
import ./trees {
  firsts_are_apart, firsts_below, follows, is_shortened, one_fewer_first, points_back, root,
  same_firsts, share_a_tree,
}

// With fewer nodes than this, threads don't pay.
const least_parallel_nodes = 1 << 18

pub type Forest { parents: List<u32>, pub readonly count: Size } where parents.size <= max_nodes
  claim points_back(@parents)
  claim @count == firsts_below(@parents, @parents.size)

// Starts with no edges, so that each node is a piece.
pub fn Forest.new(node_count: NodeCount) -> Forest {
  claim result.node_count() == node_count
  claim every colors: List<Int> { result.fits(colors) == (colors.size == node_count) }

  parents = if node_count < least_parallel_nodes {
    List.filled_by(node_count, node => u32(node))
  } else {
    parallel.filled_by(node_count, node => u32(node))
  }

  Forest { parents, count: node_count }
}

// Makes the trees in which each node has this parent.
pub fn Forest.of(take parents: List<u32>) -> Forest {
  require parents.size <= max_nodes
  proved require points_back(parents)
  claim result.node_count() == (old parents).size
    and result.count == firsts_below(old parents, result.node_count())
  claim every colors: List<Int> { result.fits(colors) == follows(colors, old parents) }

  var count: Size = 0
  for node, parent in parents { count += Int(parent == node) }

  Forest { parents, count }
}

pub fn Forest.node_count(self) -> Size { @parents.size }

// Whether this node has the lowest number in its piece.
pub inline fn Forest.is_first(self, node: Size) -> Bool {
  require node < @node_count()

  @parents[node] == node
}

// Asks for the memory that linking this edge's ends will read.
pub inline fn Forest.prefetch(self, edge: Edge) {
  @parents.prefetch(edge.low)
  @parents.prefetch(edge.high)
}

// Puts two nodes in one piece. Returns an early node of that piece, which is usually its first.
pub inline fn Forest.link(edit self, a: u32, b: u32) -> u32 {
  require a < @node_count(), b < @node_count()
  claim @node_count() == (old self).node_count() and result <= min(a, b)
  claim every colors: List<Int> {
    if @fits(colors) { colors[result] == colors[a] }
  }

  claim every node in 0..@node_count() { (old self).is_first(node) or not @is_first(node) }
  claim every colors: List<Int> {
    every node in 0..@node_count() {
      if @fits(colors) and @is_first(node) != (old self).is_first(node) {
        colors[node] == colors[a]
      }
    }
  }

  claim every colors: List<Int> {
    @fits(colors) == ((old self).fits(colors) and colors[a] == colors[b])
  }

  claim @count == old @count - if (old self).are_joined(a, b) { 0 } else { 1 }

  if @parents[a] == @parents[b] { return @parents[a] }
  (first, were_apart) = join(edit @parents, a, b)
  @count -= Int(were_apart)
  first
}

// Returns the first node of the joined piece, and whether the nodes were in different pieces.
inline fn join(edit parents: [u32], a: u32, b: u32) -> (u32, Bool) {
  proved require points_back(parents) and a < parents.size and b < parents.size
  proved require parents.size <= max_nodes
  claim points_back(parents) and result.0 <= min(a, b)
  claim every node, parent in parents {
    (parent == node) == ((old parents)[node] == node) or parent == result.0 < node
  }

  claim firsts_below(parents, parents.size)
    == firsts_below(old parents, parents.size) - Int(result.1)
  claim every colors: List<Int> {
    follows(colors, parents) == (follows(colors, old parents) and colors[a] == colors[b])
  }

  claim every colors: List<Int> {
    if follows(colors, parents) { colors[result.0] == colors[a] }
  }

  claim result.1 != share_a_tree(old parents, a, b)

  one = first_of_piece(edit parents, a)
  other = first_of_piece(edit parents, b)
  proof firsts_are_apart(parents, one, other)
  proof same_firsts(old parents, parents, parents.size)
  spec before = parents
  first = min(one, other)
  parents[max(one, other)] = first
  proof if one != other {
    one_fewer_first(before, parents, max(one, other), parents.size)
  }

  (first, one != other)
}

// Returns the first of these nodes that isn't in the anchor's piece, or else their end.
pub inline fn Forest.first_apart(edit self, nodes: Span, anchor: u32) -> NodeCount {
  require nodes.end <= @node_count(), anchor < @node_count()
  claim @node_count() == (old self).node_count() and @count == old @count
  claim nodes.start <= result <= nodes.end
    and (result > anchor or result == nodes.end or nodes.start != anchor)
  claim every colors: List<Int> { @fits(colors) == (old self).fits(colors) }
  claim @holds(Span { start: nodes.start, end: result }, anchor)

  first_in_other_tree(edit @parents, nodes, anchor)
}

inline fn first_in_other_tree(edit parents: [u32], nodes: Span, anchor: u32) -> NodeCount {
  proved require points_back(parents) and nodes.end <= parents.size and anchor < parents.size
  claim is_shortened(old parents, parents)
  claim nodes.start <= result <= nodes.end
    and (result > anchor or result == nodes.end or nodes.start != anchor)
  claim every colors: List<Int> {
    if follows(colors, parents) {
      every node in nodes.start..result { colors[node] == colors[anchor] }
    }
  }

  first = first_of_piece(edit parents, anchor)
  for node in nodes.start..nodes.end {
    invariant is_shortened(old parents, parents)
      and (node > nodes.start or parents[anchor] == first)
    invariant every colors: List<Int> {
      if follows(colors, parents) {
        every earlier in nodes.start..node { colors[earlier] == colors[anchor] }
      }
    }

    if parents[node] != first and first_of_piece(edit parents, u32(node)) != first { return node }
  }

  nodes.end
}

// This halves the path that it follows, so that later searches are short.
inline fn first_of_piece(edit parents: [u32], start: u32) -> u32 {
  proved require points_back(parents) and start < parents.size
  claim is_shortened(old parents, parents)
  claim result <= start and parents[result] == result and parents[start] == result
  claim every colors: List<Int> {
    if follows(colors, parents) { colors[result] == colors[start] }
  }

  // Two steps are nearly always enough, and taking them untested makes the loop predictable.
  var node = parents[parents[start]]
  while parents[node] != node {
    // Halving changes no piece.
    invariant node <= start and is_shortened(old parents, parents)
    decreases node

    grandparent = parents[parents[node]]
    parents[node] = grandparent
    node = grandparent
  }

  parents[start] = node
  node
}

// Whether each piece has a single color.
pub spec fn Forest.fits(self, colors: [Int]) -> Bool { follows(colors, @parents) }

pub spec fn Forest.are_joined(self, a: Int, b: Int) -> Bool { share_a_tree(@parents, a, b) }

// Whether these nodes are all in the anchor's piece.
pub spec fn Forest.holds(self, nodes: Span, anchor: Int) -> Bool {
  nodes.end <= @node_count() and 0 <= anchor < @node_count() and every colors: List<Int> {
    if @fits(colors) {
      every node in nodes.start..nodes.end { colors[node] == colors[anchor] }
    }
  }
}

// Whether the nodes that pass the test all have node 0's color.
pub spec fn are_like_node_0(colors: [Int], test: fn(Size) -> Bool) -> Bool {
  every node in 0..min(colors.size, max_nodes) {
    if test(node) { colors[node] == colors[0] }
  }
}

// Whether each node below `end` that passes the test is the first of its piece, or is in node 0's.
pub spec fn Forest.has_joined(self, test: fn(Size) -> Bool, end: Int) -> Bool {
  every colors: List<Int> {
    every node in 0..min(end, @node_count()) {
      if @fits(colors) and test(node) and not @is_first(node) { colors[node] == colors[0] }
    }
  }
}

pub proof fn count_is_right(forest: Forest, edges: [Edge]) {
  spec size = forest.node_count()

  require every colors: List<Int> { forest.fits(colors) == is_coloring(size, edges, colors) }

  claim forest.count == number_of_pieces(size, edges)

  firsts_are_right_but_for(forest, edges, _ => false)
}

pub proof fn node_0_is_counted(forest: Forest) {
  require forest.node_count() >= 1
  claim forest.count >= 1
  claim if forest.count == 1 { forest.holds(Span { start: 0, end: forest.node_count() }, 0) }

  size = forest.node_count()
  prove range_list(0, size) == [0] + range_list(1, size)
  if forest.count == 1 {
    prove every node in 1..size { forest.parents[node] < node }
    prove every colors: List<Int> {
      if forest.fits(colors) {
        every node in 0..size { colors[node] == colors[0] }
      }
    }
  }
}

pub proof fn one_piece_is_counted_once(forest: Forest) {
  require forest.holds(Span { start: 0, end: forest.node_count() }, 0)
  claim forest.count == 1

  size = forest.node_count()
  prove every node in 1..size { not forest.is_first(node) } by {
    if forest.is_first(node) { firsts_are_apart(forest.parents, node, 0) }
  }

  prove range_list(0, size) == [0] + range_list(1, size)
}

// Says which nodes are first, if the edges make the forest's pieces and also put the nodes that
// pass the test in node 0's.
pub proof fn firsts_are_right_but_for(forest: Forest, edges: [Edge], test: fn(Size) -> Bool) {
  spec size = forest.node_count()

  require forest.has_joined(test, size)
  require every colors: List<Int> {
    (forest.fits(colors) and are_like_node_0(colors, test)) == is_coloring(size, edges, colors)
  }

  claim every node in 1..size {
    (not test(node) and forest.is_first(node)) == is_first_in_piece(size, edges, node)
  }

  // Coloring each node by the first of its piece tells all the pieces apart.
  roots = range_list(0, size).map(node => root(forest.parents, node))
  prove forest.fits(roots)
  colors = range_list(0, size).map(node => if test(roots[node]) { 0 } else { roots[node] })
  prove forest.fits(colors) and are_like_node_0(colors, test)
  prove is_coloring(size, edges, colors)
  prove every node in 0..size {
    forest.is_first(node) or share_a_piece(size, edges, forest.parents[node], node)
  }

  prove every node in 0..size { not test(node) or share_a_piece(size, edges, 0, node) }
}
