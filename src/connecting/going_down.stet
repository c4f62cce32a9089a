// The simple way to connect a network: an edge goes down from each piece's first node to a random
// earlier node, which has to be in another piece. ways.stet says when this is enough.

import ../communities { Communities }
import ../connectivity {
  are_within, is_coloring, joining_connects, joins_each_piece, number_of_pieces, share_a_piece,
}
import ../edge { Edge }
import ../pieces { Pieces }
import ../shape { Shape }
import ../source { Source, below }
import ./rules {
  all_links_are_enough, blurs, few_enough_stay_sharp, first_sharp, keeps_what_was_planted,
  later_sharp, makes_all_links, stays_sharp,
}

// Appends an edge down from each of these nodes.
pub fn add_edges_down<S: Source>(
  shape: Shape,
  nodes: [u32],
  edit edges: List<Edge>,
  edit source: S,
) {
  spec start = (old edges).size
  proved require every node in nodes { 1 <= node < shape.node_count() }
  claim (old edges).is_prefix_of(edges) and edges.size == start + nodes.size
  claim every at, edge in edges[start..] {
    edge.high == nodes[at] and edge.kind == :added and goes_down(shape, edge)
  }

  edges.reserve_exact(nodes.size)
  for node in nodes { edges.push(edge_down_from(shape, node, source.bits())) }
}

// Returns an edge down from the first node of each piece but node 0's.
pub fn edges_down_for<S: Source>(shape: Shape, pieces: Pieces, edit source: S) -> List<Edge> {
  require pieces.node_count() == shape.node_count(), pieces.count > 1
  claim result.size == pieces.count - 1 and joins_firsts(pieces, result, shape.node_count())
  claim every edge in result { edge.kind == :added and goes_down(shape, edge) }

  var edges = List<Edge>()
  edges.reserve_exact(pieces.count - 1)
  for node in 1..shape.node_count() {
    invariant edges.size == pieces.count_below(node) - 1

    if pieces.is_first(node) { edges.push(edge_down_from(shape, node, source.bits())) }
  }

  edges
}

// The earlier node is random, since joining all the pieces to one node, or in a row, would plant a
// hub or a long path. It's in the same community if it can be, so as not to blur the communities.
fn edge_down_from(shape: Shape, node: Int, bits: u64) -> Edge {
  proved require 1 <= node < shape.node_count()
  claim result.high == node and result.kind == :added and goes_down(shape, result)

  start = if shape is :communities(model) {
    model.members(model.community_of(node)).start
  } else {
    0
  }

  lowest = if start < node { start } else { 0 }
  Edge { low: u32(lowest + below(bits, node - lowest)), high: u32(node), kind: :added }
}

// Whether the edge is inside one community, or else its high node is the first of its own.
pub spec fn goes_down(shape: Shape, edge: Edge) -> Bool {
  edge.high < shape.node_count()
    and (shape.community_of(edge.low) == shape.community_of(edge.high)
      or every earlier in 0..edge.high {
        shape.community_of(earlier) != shape.community_of(edge.high)
      })
}

// Whether there's one edge down from each piece's first node that's in 1..end, and no others.
pub spec fn joins_firsts(pieces: Pieces, edges: [Edge], end: Int) -> Bool {
  (every edge in edges {
    edge.high < min(end, pieces.node_count()) and pieces.is_first(edge.high)
  })
    and (every j in 0..edges.size {
      every i in 0..j { edges[i].high < edges[j].high }
    })
    and every node in 1..min(end, pieces.node_count()) {
      if pieces.is_first(node) {
        any edge in edges { edge.high == node }
      }
    }
}

// Whether going down is as good as any choice, for communities that have these edges.
spec fn is_enough(model: Communities, edges: [Edge]) -> Bool {
  not model.has_chance_of_zero()
    or (not model.has_chance_between() and every edge in edges { model.is_inside(edge) })
}

// What the lemmas below start from: the additions go down, and that's enough.
spec fn go_down_well(model: Communities, edges: [Edge], added: [Edge]) -> Bool {
  joins_each_piece(model.node_count(), edges, added)
    and (every edge in added {
      model.is_inside(edge) or edge.high == model.members(model.community_of(edge.high)).start
    })
    and is_enough(model, edges)
}

pub proof fn going_down_is_good(shape: Shape, edges: [Edge], added: [Edge]) {
  spec size = shape.node_count()

  require are_within(size, edges), added.size == max(number_of_pieces(size, edges) - 1, 0)
  require joins_each_piece(size, edges, added), every edge in added { goes_down(shape, edge) }
  require if shape is :communities(model) { is_enough(model, edges) }

  claim keeps_what_was_planted(shape, edges, added)

  :communities(model) = shape else return
  prove every edge in added {
    model.is_inside(edge) or edge.high == model.members(model.community_of(edge.high)).start
  } by {
    prove shape.community_of(model.members(model.community_of(edge.high)).start)
      == shape.community_of(edge.high)
  }

  going_down_makes_all_links(model, edges, added)
  all_links_are_enough(model, edges, added)
  going_down_stays_sharp(model, edges, added)
}

proof fn going_down_makes_all_links(model: Communities, edges: [Edge], added: [Edge]) {
  spec size = model.node_count()

  require go_down_well(model, edges, added)

  claim every colors: List<Int> {
    if is_coloring(size, edges, colors) { makes_all_links(model, added, colors) }
  }

  joining_connects(size, edges, added)
  prove every colors: List<Int> {
    if is_coloring(size, edges, colors) { makes_all_links(model, added, colors) }
  } by {
    if (every edge in added {
      if model.can_link(edge.low, edge.high) { colors[edge.low] == colors[edge.high] }
    }) {
      if model.has_chance_of_zero() {
        prove every node in 0..size {
          if model.can_link(node, node) {
            colors[node] == colors[model.members(model.community_of(node)).start]
          }
        } by {
          goes_down_to_start(model, edges, added, colors, node)
        }
      } else {
        prove is_coloring(size, edges + added, colors)
      }
    }
  }
}

proof fn goes_down_to_start(
  model: Communities,
  edges: [Edge],
  added: [Edge],
  colors: List<Int>,
  node: Int,
) {
  spec size = model.node_count()

  require go_down_well(model, edges, added), model.has_chance_of_zero(), model.can_link(node, node)
  require is_coloring(size, edges, colors)
  require every edge in added {
    if model.can_link(edge.low, edge.high) { colors[edge.low] == colors[edge.high] }
  }

  claim colors[node] == colors[model.members(model.community_of(node)).start]

  decreases node

  if node == model.members(model.community_of(node)).start { return }
  if range_list(0, node).find_where(earlier => share_a_piece(size, edges, earlier, node))
      is some(earlier) {
    labels = range_list(0, size).map(each => Int(model.community_of(each)))
    prove is_coloring(size, edges, labels)
    goes_down_to_start(model, edges, added, colors, earlier)
  } else {
    if added.first_where(edge => edge.high == node) is some(edge) {
      goes_down_to_start(model, edges, added, colors, edge.low)
    }
  }
}

// Each addition that blurs two communities goes down from the start of a different one.
proof fn going_down_stays_sharp(model: Communities, edges: [Edge], added: [Edge]) {
  require go_down_well(model, edges, added)
  claim stays_sharp(model, added)

  blurring = added.filter(edge => blurs(model, edge))
  later = later_sharp(model, first_sharp(model))
  prove every j in 0..blurring.size {
    every i in 0..j { blurring[i].high < blurring[j].high }
  }

  prove every edge in blurring { later.has(label_of(model, edge)) } by {
    prove range_list(0, model.count())[label_of(model, edge)] == label_of(model, edge)
  }

  pigeonhole(blurring, edge => label_of(model, edge), later)
  few_enough_stay_sharp(model, added)
}

spec fn label_of(model: Communities, edge: Edge) -> Int {
  if edge.high < model.node_count() { model.community_of(edge.high) } else { 0 }
}
