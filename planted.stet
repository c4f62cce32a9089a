// Generates large sparse random graphs whose structure is known, for testing graph algorithms.
//
//     model = planted.communities([600, 400], within: 0.02, between: 0.001)
//     var rng = random.new(7), stream = model.stream()
//     while stream.next(edit rng) is some(edge) { Console.print("{edge.low} {edge.high}") }

pub module

must only panic explicitly

part src/terms

import ./src/communities as community_model { Communities }
import ./src/community_counts
import ./src/connecting/rules
import ./src/connecting/ways { are_additions_for }
import ./src/connectivity { are_within, firsts_are_listed, is_connected, number_of_pieces }
import ./src/degrees { degrees_of }
import ./src/edge as edge_types { degree_in, has_edge, has_no_repeats, without_additions }
import ./src/flood { firsts_of }
import ./src/hubs as hub_model { Hubs }
import ./src/lookahead { Lookahead }
import ./src/numbering { Numbering, numbers_are_no_matter }
import ./src/pieces as piece_types
import ./src/power_law { PowerLaw }
import ./src/problem { checked_node_count }
import ./src/ring as ring_model { Ring }
import ./src/shape { Shape, always_one_piece }
import ./src/source as sources
import ./src/walk { walk_keeps_its_rules }

pub const max_nodes = edge_types.max_nodes

pub type Edge = edge_types.Edge
pub type Kind = edge_types.Kind
pub type NodeCount = edge_types.NodeCount
pub type Pair = edge_types.Pair
pub type Pieces = piece_types.Pieces
pub type Problem = problem.Problem

// A `random.Rng` is a Source, and a type of your own can be one.
pub trait Source = sources.Source

// Says how a network is drawn, and holds the truth that's planted in it. It always goes by the
// numbers that nodes are drawn with, so a shuffled network's model gives no labels or additions.
pub type Model {
  internal readonly shape: Shape,

  // The numbering of the network that holds this model. It isn't a field of `Network`, since a
  // third one there would break callers that take a network apart.
  internal readonly numbering: Numbering = :unshuffled,
}

// Plants communities of these sizes. The first has the lowest node numbers, and so on. Two nodes
// are linked with the chance `within` if they share a community, and otherwise with `between`.
pub fn communities(sizes: [Int], within: F64, between: F64) -> Model fails Problem {
  Model { shape: :communities(Communities.uniform(sizes, within, between)) }
}

// Like `communities`, but a node of community a and one of b are linked with the chance
// chances[a][b]. Edges have no direction, so that has to equal chances[b][a].
pub fn communities_by_matrix(sizes: [Int], chances: [List<F64>]) -> Model fails Problem {
  Model { shape: :communities(Communities.by_matrix(sizes, chances)) }
}

// Grows a network in which well-linked nodes attract more links, so that the earliest tend to
// become hubs. It starts with the nodes 0 to `links`, all linked to each other. Each later node
// links to `links` different earlier ones, picked with chances in proportion to their numbers of
// edges.
pub fn hubs(node_count: Int, links: Int) -> Model fails Problem {
  Model { shape: :hubs(Hubs(node_count, links)) }
}

// Stands the nodes in a circle in the order of their numbers, and links each to the `reach` nearest
// on either side. Each other pair gets a shortcut with the chance `shortcut_chance`.
pub fn ring(node_count: Int, reach: Int, shortcut_chance: F64) -> Model fails Problem {
  Model { shape: :ring(Ring(node_count, reach, shortcut_chance)) }
}

// Returns the same communities with these weights, one for each node, in place of any that they
// had. Each community's are scaled to average 1. Two nodes whose scaled weights are a and b, and
// whose communities have the chance p, are then linked with the chance 1 - (1 - p)^(a * b).
pub fn Model.with_weights(self, weights: [F64]) -> Model fails Problem {
  :communities(model) = @shape else fail :weights_need_communities
  Model { shape: :communities(model.with_weights(weights)) }
}

// Draws weights for `with_weights`. Each is from 1 to `top`, with a density in proportion to
// weight^-exponent, and takes one number from the source.
pub fn power_law_weights<S: Source>(
  count: Int,
  exponent: F64,
  top: F64,
  edit source: S,
) -> List<F64> fails Problem {
  law = PowerLaw(exponent, top)
  List.filled_by(checked_node_count(count), _ => law.weight_for(source.bits()))
}

pub fn Model.node_count(self) -> NodeCount { @shape.node_count() }

// A model that wasn't given communities has all of its nodes in one.
pub fn Model.community_count(self) -> Size {
  if @shape is :communities(model) { model.count() } else { 1 }
}

pub fn Model.community_of(self, node: Int) -> Size {
  require 0 <= node < @node_count()

  @shape.community_of(node)
}

// Returns each node's community. A shuffled network's model panics, so ask the network.
pub fn Model.labels(self) -> List<Size> {
  if @numbering is :shuffled(_) {
    panic("this model's network is shuffled, so ask the network, by network.labels()")
  }

  @shape.labels()
}

// The node's weight, over the average weight in its community. Without weights, that's 1.
pub fn Model.scaled_weight_of(self, node: Int) -> F64 {
  require 0 <= node < @node_count()

  if @shape is :communities(model) { model.scaled_weight_of(node) } else { 1.0 }
}

// The number of edges that are drawn, on average over all the networks that the model can give.
pub fn Model.expected_edges(self) -> F64 { @shape.expected_edges() }

// Like `expected_edges`, but for just one kind.
pub fn Model.expected_edges_of(self, kind: Kind) -> F64 { @shape.expected_edges_of(kind) }

// Like `expected_edges`, but for just those between two communities, or inside one if a == b.
pub fn Model.expected_edges_between(self, a: Int, b: Int) -> F64 {
  require 0 <= a < @community_count(), 0 <= b < @community_count()

  if @shape is :communities(model) {
    community_counts.expected_edges(model, a, b)
  } else {
    @expected_edges()
  }
}

// Draws one network, an edge at a time.
pub type Stream { lookahead: Lookahead }

pub fn Model.stream(self) -> Stream {
  claim identical(result.model(), @unshuffled())
  claim result.given().is_empty()
  claim every pair: Pair { result.is_pending(pair) == (pair.high < @node_count()) }

  Stream { lookahead: Lookahead(@shape.walk()) }
}

// Returns the next edge, or none once the network is complete.
pub inline fn Stream.next<S: Source>(edit self, edit source: S) -> Edge? {
  claim identical(@model(), (old self).model())
  claim @given()
    == if result is some(edge) { (old self).given() + [edge] } else { (old self).given() }

  // An edge settles a pair that was pending, and no pair is ever pending again.
  claim if result is some(edge) {
    (old self).is_pending(edge.pair()) and not @is_pending(edge.pair()) and @model().allows(edge)
  }

  claim every pair: Pair {
    if @is_pending(pair) { (old self).is_pending(pair) and result is not none }
  }

  // A pair that's certain is never jumped over.
  claim every pair: Pair {
    if (old self).is_pending(pair) and @model().must_link(pair) {
      @is_pending(pair) or (result is some(edge) and edge.pair() == pair)
    }
  }

  claim if result is none { @model().can_give(@given()) }

  next = @lookahead.next(edit source)
  proof walk_keeps_its_rules(@lookahead.walk)
  next
}

// Returns the edges that join these pieces into one, each of the kind `added`. To connect a
// streamed network, give each of its edges to a `Pieces`, and call this at the end. They join
// as few pairs whose chance is zero as they can. A shuffled network's model panics, so ask the
// network to `connect`.
pub fn Model.connecting_edges<S: Source>(self, pieces: Pieces, edit source: S) -> List<Edge> {
  require pieces.node_count() == @node_count()
  claim every edge in result { edge.high < @node_count() and edge.kind == :added }
  claim result.size == max(pieces.count - 1, 0)
  claim are_additions_for(@shape, pieces, result)

  if @numbering is :shuffled(_) {
    panic("this model's network is shuffled, so ask the network, by network.connect(edit source)")
  }

  ways.connecting_edges(@shape, pieces, edit source)
}

// A whole network in memory, with the model that it was drawn from.
pub type Network { pub readonly model: Model, pub readonly edges: List<Edge> }
  claim are_within(@model.node_count(), @edges) and has_no_repeats(@edges)
  claim @model.numbering.can_hold(@model.shape, @edges)

// Draws the edges that a stream would, and keeps them.
pub fn Model.generate<S: Source>(self, edit source: S) -> Network {
  claim identical(result.model, @unshuffled()) and has_no_repeats(result.edges)
  claim every edge in result.edges { @allows(edge) and edge.kind != :added }
  claim every pair: Pair {
    if @must_link(pair) { has_edge(result.edges, pair) }
  }

  claim @can_give(result.edges)

  edges = @shape.draw(edit source)
  Network { model: Model { shape: @shape }, edges }
}

// Gives the nodes new numbers, and puts the edges in a random order, so that neither gives the
// truth away. Every numbering is equally likely, and so is every order.
pub fn Network.shuffle<S: Source>(edit self, edit source: S) {
  claim identical(@model.unshuffled(), (old @model).unshuffled())
  claim is_permutation(@model.in_drawn_numbers(@edges), (old @model).in_drawn_numbers(old @edges))

  @model.numbering.shuffle(@model.shape, edit @edges, edit source)
}

// The number that this node was drawn with, which is the one that the model knows it by.
pub fn Network.drawn_number_of(self, node: Int) -> Size {
  require 0 <= node < @model.node_count()

  @model.numbering.drawn_number_of(node)
}

// Returns each node's community, under the number that the node has now.
pub fn Network.labels(self) -> List<Size> {
  claim result.size == @model.node_count()
  claim every node, label in result { label == @model.community_of(@drawn_number_of(node)) }

  @model.numbering.labels(@model.shape)
}

pub fn Network.count_of(self, kind: Kind) -> Size {
  claim result == @edges.filter(edge => edge.kind == kind).size

  @edges.count(edge => edge.kind == kind)
}

// Returns each node's number of edges.
pub fn Network.degrees(self) -> List<Int> {
  claim result.size == @model.node_count()
  claim every node, degree in result { degree == degree_in(@edges, node) }

  if @model.shape is :ring(model) and @model.numbering is :unshuffled {
    // The neighbors' edges come first, and each node has the same number of them.
    prove @edges
      == without_additions(@edges)[..model.neighbor_count()] + @edges[model.neighbor_count()..]
    degrees_of(model.node_count, @edges[model.neighbor_count()..], model.neighbors_of_each())
  } else {
    degrees_of(@model.node_count(), @edges)
  }
}

// The number of connected pieces. A node that has no edges is a piece by itself.
pub fn Network.piece_count(self) -> Size {
  claim result == number_of_pieces(@model.node_count(), @edges)

  if @model.shape.is_always_one_piece() {
    proof numbers_are_no_matter(@model.numbering, @model.shape, @edges)
    proof always_one_piece(@model.shape, @model.in_drawn_numbers(@edges))
    return 1
  }

  firsts = firsts_of(@model.node_count(), @edges)
  proof firsts_are_listed(@model.node_count(), @edges, firsts)
  firsts.size
}

// Leaves the network in one piece, by appending as few edges as that takes, each of the kind
// `added`. They join as few pairs whose chance is zero as they can.
pub fn Network.connect<S: Source>(edit self, edit source: S) {
  spec before = old @edges
  claim identical(@model, old @model) and is_connected(@model.node_count(), @edges)
  claim before.is_prefix_of(@edges) and every edge in @edges[before.size..] { edge.kind == :added }
  claim @edges.size - before.size == max(number_of_pieces(@model.node_count(), before) - 1, 0)
  claim @model.numbering.can_add(@model.shape, before, @edges[before.size..])

  @model.numbering.connect(@model.shape, edit @edges, edit source)
}
