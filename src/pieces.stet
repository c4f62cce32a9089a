// Tracks which nodes are connected as edges go by, in five bytes a node.
//
// It keeps the trees that trees.stet describes, as a `Forest` does. But in most networks, one piece
// soon takes in node 0 and nearly all of the others. So a byte for each node says whether it's
// known to be in that piece, and most edges need look no further.

import ./connectivity { is_coloring, is_first_in_piece, number_of_pieces, share_a_piece }
import ./edge { Edge, NodeCount, max_nodes }
import ./forest { Forest }
import ./trees { firsts_below, follows, is_shortened, one_fewer_first, root, same_firsts }

// `main` is node 0's piece. A node that's `linked` has an edge, and may or may not be in it.
type Standing = alone | main | linked

// A node that's alone is its own parent, but `parents` has node 0 for it already, in case it joins
// the main piece.
pub type Pieces {
  standings: List<Standing>,
  parents: List<u32>,

  // Each node below this is in the main piece.
  settled: Size,
  pub readonly count: Size,
}
  claim @standings.size <= max_nodes and is_forest(@standings, @parents)
  claim @settled <= @standings.size and every node in 0..@settled { @standings[node] == :main }
  claim @count == firsts_below(trees_of(@standings, @parents), @standings.size)

// Starts with no edges, so that each node is a piece.
pub fn Pieces.new(node_count: NodeCount) -> Pieces {
  claim result.node_count() == node_count
  claim every colors: List<Int> { result.fits(colors) == (colors.size == node_count) }

  var standings = List.filled(node_count, Standing.alone)
  if node_count > 0 { standings[0] = :main }
  parents = List.filled(node_count, u32(0))
  Pieces { standings, parents, settled: min(node_count, 1), count: node_count }
}

pub fn Pieces.node_count(self) -> Size { @standings.size }

pub inline fn Pieces.add(edit self, edge: Edge) {
  require edge.high < @node_count()
  claim @node_count() == (old self).node_count()
  claim every colors: List<Int> {
    @fits(colors) == ((old self).fits(colors) and colors[edge.low] == colors[edge.high])
  }

  if edge.high > @settled {
    @link(edge.low, edge.high)
  } else if edge.high == @settled {
    // Hubs and rings stay in one piece as they grow, and so never look at an edge's low node.
    @link(0, edge.high)
    if @standings[edge.high] == :main { @settled += 1 }
  }
}

inline fn Pieces.link(edit self, low: u32, high: u32) {
  require low < high < @node_count()
  claim @node_count() == (old self).node_count() and @settled == old @settled
  claim every node, standing in @standings {
    node == low or node == high or standing == (old @standings)[node]
  }

  claim every colors: List<Int> {
    @fits(colors) == ((old self).fits(colors) and colors[low] == colors[high])
  }

  (a, b) = (Int(@standings[low]), Int(@standings[high]))

  // One test finds the edges whose ends are both in the main piece, or in it and alone.
  if (a | b) == Int(Standing.main) {
    @standings[low] = :main
    @standings[high] = :main
    spec before = trees_of(old @standings, @parents)
    spec after = trees_of(@standings, @parents)
    proof if a == b {
      same_firsts(before, after, @parents.size)
    } else {
      joined = if a == 0 { low } else { high }
      one_fewer_first(before, after, joined, @parents.size)
    }

    @count -= a ^ b
  } else {
    @count -= Int(join(edit @standings, edit @parents, low, high))
  }
}

// Returns whether the two nodes were in different pieces.
fn join(edit standings: [Standing], edit parents: [u32], low: u32, high: u32) -> Bool {
  proved require is_forest(standings, parents) and low < high < parents.size
  claim is_forest(standings, parents)
  claim every node, standing in old standings {
    standings[node] == standing or (standing != :main and (node == low or node == high))
  }

  claim firsts_below(trees_of(standings, parents), parents.size)
    == firsts_below(trees_of(old standings, old parents), parents.size) - Int(result)
  claim every colors: List<Int> {
    follows(colors, trees_of(standings, parents))
      == (follows(colors, trees_of(old standings, old parents)) and colors[low] == colors[high])
  }

  a = first_of_piece(standings, edit parents, low)
  b = first_of_piece(standings, edit parents, high)
  spec before = trees_of(standings, parents)
  proof same_firsts(trees_of(standings, old parents), before, parents.size)
  (parents[a], parents[b]) = (min(a, b), min(a, b))
  promote(edit standings[low], parents[low])
  promote(edit standings[high], parents[high])
  proof if a != b {
    one_fewer_first(before, trees_of(standings, parents), max(a, b), parents.size)
  }

  a != b
}

inline fn promote(edit standing: Standing, parent: u32) {
  if standing != :main {
    standing = if parent == 0 { :main } else { :linked }
  }
}

// Whether this node has the lowest number in its piece.
pub fn Pieces.is_first(self, node: Size) -> Bool {
  require node < @node_count()
  claim result == (trees_of(@standings, @parents)[node] == node)

  match @standings[node] {
    :alone => true
    :main => node == 0
    :linked => @parents[node] == node
  }
}

// Returns the same pieces as a `Forest`. It isn't a method, since the package's users would see it.
pub fn as_forest(pieces: Pieces) -> Forest {
  claim result.node_count() == pieces.node_count() and result.count == pieces.count
  claim every colors: List<Int> { result.fits(colors) == pieces.fits(colors) }

  Forest.of(List.filled_by(pieces.node_count(), node => pieces.parent_of(node)))
}

// Returns an earlier node of this one's piece, or the node itself if there's none.
internal inline fn Pieces.parent_of(self, node: Size) -> u32 {
  require node < @node_count()

  if @standings[node] == :alone { u32(node) } else { @parents[node] }
}

// This halves the path that it follows, so that later searches are short.
inline fn first_of_piece(standings: [Standing], edit parents: [u32], start: u32) -> u32 {
  proved require is_forest(standings, parents) and start < parents.size
  claim is_forest(standings, parents)
    and is_shortened(trees_of(standings, old parents), trees_of(standings, parents))
  claim result <= start and trees_of(standings, parents)[result] == result
  claim (result == start) == (trees_of(standings, parents)[start] == start)
  claim standings[result] != :alone or result == start
  claim if standings[start] == :main { result == 0 }
  claim every colors: List<Int> {
    if follows(colors, trees_of(standings, parents)) { colors[result] == colors[start] }
  }

  if standings[start] != :linked { return start * u32(standings[start] == :alone) }
  var node = start
  while parents[node] != node {
    // Halving changes no piece.
    invariant node <= start
      and standings[node] != :alone
      and is_forest(standings, parents)
      and is_shortened(trees_of(standings, old parents), trees_of(standings, parents))

    decreases node

    grandparent = parents[parents[node]]
    parents[node] = grandparent
    node = grandparent
  }

  node
}

// Whether each piece has a single color.
pub spec fn Pieces.fits(self, colors: [Int]) -> Bool {
  follows(colors, trees_of(@standings, @parents))
}

// Whether these are the pieces that the edges make.
pub spec fn Pieces.describes(self, edges: [Edge]) -> Bool {
  every colors: List<Int> { @fits(colors) == is_coloring(@node_count(), edges, colors) }
}

// The number of pieces that have a node below `end`.
pub spec fn Pieces.count_below(self, end: Int) -> Int {
  require 0 <= end <= @node_count()

  firsts_below(trees_of(@standings, @parents), end)
}

// Each node's real parent.
spec fn trees_of(standings: [Standing], parents: [u32]) -> [u32] {
  require standings.size == parents.size <= max_nodes

  range_list(0, parents.size)
    .map(node => if standings[node] == :alone { u32(node) } else { parents[node] })
}

spec fn is_forest(standings: [Standing], parents: [u32]) -> Bool {
  standings.size == parents.size <= max_nodes
    and (standings.size == 0 or standings[0] == :main)
    and every node, parent in parents {
      parent <= node and standings[parent] != :alone and (standings[node] == :linked or parent == 0)
    }
}

pub proof fn firsts_are_right(pieces: Pieces, edges: [Edge]) {
  require pieces.describes(edges)
  claim every node in 0..pieces.node_count() {
    pieces.is_first(node) == is_first_in_piece(pieces.node_count(), edges, node)
  }

  claim pieces.count == number_of_pieces(pieces.node_count(), edges)

  size = pieces.node_count()

  // Coloring each node by the first of its piece tells all the pieces apart.
  colors = range_list(0, size).map(node => root(trees_of(pieces.standings, pieces.parents), node))
  prove pieces.fits(colors)
  prove is_coloring(size, edges, colors)
  prove every node in 0..size {
    pieces.is_first(node) or share_a_piece(size, edges, pieces.parents[node], node)
  }
}
