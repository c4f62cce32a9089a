// Generates large sparse random graphs whose structure is known, for testing graph algorithms.
//
//     model = planted.communities([600, 400], within: 0.02, between: 0.001)
//     var rng = random.new(7), stream = model.stream()
//     while stream.next(edit rng) is some(edge) { Console.print("{edge.low} {edge.high}") }

pub module

must only panic explicitly

import ./src/bulk { draw_in_bulk, least_bulk_edges }
import ./src/communities as community_model { Communities }
import ./src/community_counts
import ./src/connecting/rules
import ./src/connecting/ways {
  are_additions_for, are_additions_in_some_order, are_additions_to, connects,
}
import ./src/connectivity { are_within, firsts_are_listed, is_connected, number_of_pieces }
import ./src/degrees { degrees_of }
import ./src/edge as edge_types { degree_in, has_edge, has_no_repeats, without_additions }
import ./src/flood { firsts_of }
import ./src/hubs as hub_model { Hubs }
import ./src/lookahead { Lookahead }
import ./src/numbering { Numbering, renumber, renumbered, shuffle_items, with_numbers }
import ./src/pieces as piece_types
import ./src/power_law { PowerLaw }
import ./src/problem { checked_node_count }
import ./src/ring as ring_model { Ring }
import ./src/sameness {
  renumbering_keeps_degrees, renumbering_keeps_edges, renumbering_keeps_pieces,
  reordering_keeps_pieces, reordering_keeps_the_rules,
}
import ./src/source as sources
import ./src/walk { walk_keeps_its_rules }
import ./src/shape { Shape }

pub const max_nodes = edge_types.max_nodes

pub type Edge = edge_types.Edge
pub type Kind = edge_types.Kind
pub type NodeCount = edge_types.NodeCount
pub type Pair = edge_types.Pair
pub type Pieces = piece_types.Pieces
pub type Problem = problem.Problem

// A `random.Rng` is a Source, and a type of your own can be one.
pub trait Source = sources.Source

// Says how a network is drawn, and holds the truth that's planted in it. It always goes by the
// numbers that nodes are drawn with, so a shuffled network's model gives no labels or additions.
pub type Model {
  internal readonly shape: Shape,

  // Only a shuffled network's model has this. It isn't a field of `Network`, since a third one
  // there would break callers that take a network apart.
  numbering: Frozen<Numbering>? = none,
}

// Plants communities of these sizes. The first has the lowest node numbers, and so on. Two nodes
// are linked with the chance `within` if they share a community, and otherwise with `between`.
pub fn communities(sizes: [Int], within: F64, between: F64) -> Model fails Problem {
  Model { shape: :communities(Communities.uniform(sizes, within, between)) }
}

// Like `communities`, but a node of community a and one of b are linked with the chance
// chances[a][b]. Edges have no direction, so that has to equal chances[b][a].
pub fn communities_by_matrix(sizes: [Int], chances: [List<F64>]) -> Model fails Problem {
  Model { shape: :communities(Communities.by_matrix(sizes, chances)) }
}

// Grows a network in which well-linked nodes attract more links, so that the earliest tend to
// become hubs. It starts with the nodes 0 to `links`, all linked to each other. Each later node
// links to `links` different earlier ones, picked with chances in proportion to their numbers of
// edges.
pub fn hubs(node_count: Int, links: Int) -> Model fails Problem {
  Model { shape: :hubs(Hubs(node_count, links)) }
}

// Stands the nodes in a circle in the order of their numbers, and links each to the `reach` nearest
// on either side. Each other pair gets a shortcut with the chance `shortcut_chance`.
pub fn ring(node_count: Int, reach: Int, shortcut_chance: F64) -> Model fails Problem {
  Model { shape: :ring(Ring(node_count, reach, shortcut_chance)) }
}

// Returns the same communities with these weights, one for each node, in place of any that they
// had. Each community's are scaled to average 1. Two nodes whose scaled weights are a and b, and
// whose communities have the chance p, are then linked with the chance 1 - (1 - p)^(a * b).
pub fn Model.with_weights(self, weights: [F64]) -> Model fails Problem {
  :communities(model) = @shape else fail :weights_need_communities
  Model { shape: :communities(model.with_weights(weights)) }
}

// Draws weights for `with_weights`. Each is from 1 to `top`, with a density in proportion to
// weight^-exponent, and takes one number from the source.
pub fn power_law_weights<S: Source>(
  count: Int,
  exponent: F64,
  top: F64,
  edit source: S,
) -> List<F64> fails Problem {
  law = PowerLaw(exponent, top)
  List.filled_by(checked_node_count(count), _ => law.weight_for(source.bits()))
}

pub fn Model.node_count(self) -> NodeCount { @shape.node_count() }

// A model that wasn't given communities has all of its nodes in one.
pub fn Model.community_count(self) -> Size {
  if @shape is :communities(model) { model.count() } else { 1 }
}

pub fn Model.community_of(self, node: Int) -> Size {
  require 0 <= node < @node_count()

  @shape.community_of(node)
}

// Returns each node's community. A shuffled network's model panics, so ask the network.
pub fn Model.labels(self) -> List<Size> {
  if @numbering is not none {
    panic("this model's network is shuffled, so ask the network, by network.labels()")
  }

  @shape.labels()
}

// The node's weight, over the average weight in its community. Without weights, that's 1.
pub fn Model.scaled_weight_of(self, node: Int) -> F64 {
  require 0 <= node < @node_count()

  if @shape is :communities(model) { model.scaled_weight_of(node) } else { 1.0 }
}

// The number of edges that are drawn, on average over all the networks that the model can give.
pub fn Model.expected_edges(self) -> F64 {
  var total = 0.0
  for kind in Kind.all { total += @expected_edges_of(kind) }
  total
}

// Like `expected_edges`, but for just one kind.
pub fn Model.expected_edges_of(self, kind: Kind) -> F64 {
  match (@shape, kind) {
    (:communities(model), :within) => community_counts.expected_within(model)
    (:communities(model), :between) => community_counts.expected_between(model)
    (:hubs(model), :founding) => F64(model.founding_count())
    (:hubs(model), :attached) => F64(model.attached_count())
    (:ring(model), :neighbor) => F64(model.neighbor_count())
    (:ring(model), :shortcut) => model.expected_shortcuts()
    else => 0.0
  }
}

// Like `expected_edges`, but for just those between two communities, or inside one if a == b.
pub fn Model.expected_edges_between(self, a: Int, b: Int) -> F64 {
  require 0 <= a < @community_count(), 0 <= b < @community_count()

  if @shape is :communities(model) {
    community_counts.expected_edges(model, a, b)
  } else {
    @expected_edges()
  }
}

// Draws one network, an edge at a time.
pub type Stream { lookahead: Lookahead }

pub fn Model.stream(self) -> Stream {
  claim identical(result.model(), @unshuffled())
  claim result.given().is_empty()
  claim every pair: Pair { result.is_pending(pair) == (pair.high < @node_count()) }

  Stream { lookahead: Lookahead(@shape.walk()) }
}

// Returns the next edge, or none once the network is complete.
pub inline fn Stream.next<S: Source>(edit self, edit source: S) -> Edge? {
  claim identical(@model(), (old self).model())
  claim @given()
    == if result is some(edge) { (old self).given() + [edge] } else { (old self).given() }

  // An edge settles a pair that was pending, and no pair is ever pending again.
  claim if result is some(edge) {
    (old self).is_pending(edge.pair()) and not @is_pending(edge.pair()) and @model().allows(edge)
  }

  claim every pair: Pair {
    if @is_pending(pair) { (old self).is_pending(pair) and result is not none }
  }

  // A pair that's certain is never jumped over.
  claim every pair: Pair {
    if (old self).is_pending(pair) and @model().must_link(pair) {
      @is_pending(pair) or (result is some(edge) and edge.pair() == pair)
    }
  }

  claim if result is none { @model().can_give(@given()) }

  next = @lookahead.next(edit source)
  proof walk_keeps_its_rules(@lookahead.walk)
  next
}

// Returns the edges that join these pieces into one, each of the kind `added`. To connect a
// streamed network, give each of its edges to a `Pieces`, and call this at the end. They join
// as few pairs whose chance is zero as they can. A shuffled network's model panics, so ask the
// network to `connect`.
pub fn Model.connecting_edges<S: Source>(self, pieces: Pieces, edit source: S) -> List<Edge> {
  require pieces.node_count() == @node_count()
  claim every edge in result { edge.high < @node_count() and edge.kind == :added }
  claim result.size == max(pieces.count - 1, 0)
  claim are_additions_for(@shape, pieces, result)

  if @numbering is not none {
    panic("this model's network is shuffled, so ask the network, by network.connect(edit source)")
  }

  ways.connecting_edges(@shape, pieces, edit source)
}

// A whole network in memory, with the model that it was drawn from.
pub type Network { pub readonly model: Model, pub readonly edges: List<Edge> }
  claim are_within(@model.node_count(), @edges) and has_no_repeats(@edges)
  claim if @model.numbering is some(numbering) { numbering.drawn.size == @model.node_count() }
  claim @model.can_hold(@model.as_drawn(@edges))
  // Until it's shuffled, it starts with what was drawn, and any other edges are additions.
  claim if @model.numbering is none {
    @model.can_give(without_additions(@edges)) and without_additions(@edges).is_prefix_of(@edges)
  }

// Draws the edges that a stream would, and keeps them.
pub fn Model.generate<S: Source>(self, edit source: S) -> Network {
  claim identical(result.model, @unshuffled()) and has_no_repeats(result.edges)
  claim every edge in result.edges { @allows(edge) and edge.kind != :added }
  claim every pair: Pair {
    if @must_link(pair) { has_edge(result.edges, pair) }
  }

  claim @can_give(result.edges)

  if @shape.is_quick_to_count() {
    expected = @expected_edges()
    if expected >= least_bulk_edges
        and draw_in_bulk(@shape.walk(), expected, edit source) is some(edges) {
      return Network { model: @unshuffled(), edges }
    }
  }

  var stream = @stream(), edges = List<Edge>()
  while stream.next(edit source) is some(edge) {
    invariant identical(stream.model(), @unshuffled()) and edges == stream.given()

    edges.push(edge)
  }

  Network { model: @unshuffled(), edges }
}

// The same model, without the numbering that a shuffled network keeps in it.
internal fn Model.unshuffled(self) -> Model { Model { shape: @shape } }

// Gives the nodes new numbers, and puts the edges in a random order, so that neither gives the
// truth away. Every numbering is equally likely, and so is every order.
pub fn Network.shuffle<S: Source>(edit self, edit source: S) {
  claim identical(@model.unshuffled(), (old @model).unshuffled())
  claim is_permutation(@model.as_drawn(@edges), (old @model).as_drawn(old @edges))

  if @model.numbering is some(earlier) {
    proof renumbering_keeps_edges(@edges, earlier.drawn, earlier.current)
    renumber(edit @edges, earlier.drawn)
  }

  spec drawn = @edges
  numbering = Numbering.random(@model.node_count(), edit source)
  proof renumbering_keeps_edges(@edges, numbering.current, numbering.drawn)
  renumber(edit @edges, numbering.current)
  shuffle_items(edit @edges, edit source)
  proof shuffling_keeps_the_network(@model.shape, numbering, drawn, @edges)
  @model.numbering = Frozen.of(numbering)
}

// The number that this node was drawn with, which is the one that the model knows it by.
pub fn Network.drawn_number_of(self, node: Int) -> Size {
  require 0 <= node < @model.node_count()

  if @model.numbering is some(numbering) { numbering.drawn[node] } else { node }
}

// Returns each node's community, under the number that the node has now.
pub fn Network.labels(self) -> List<Size> {
  claim result.size == @model.node_count()
  claim every node, label in result { label == @model.community_of(@drawn_number_of(node)) }

  some(numbering) = @model.numbering else return @model.labels()
  numbering.drawn.map(number => @model.community_of(number))
}

pub fn Network.count_of(self, kind: Kind) -> Size {
  claim result == @edges.filter(edge => edge.kind == kind).size

  @edges.count(edge => edge.kind == kind)
}

// Returns each node's number of edges.
pub fn Network.degrees(self) -> List<Int> {
  claim result.size == @model.node_count()
  claim every node, degree in result { degree == degree_in(@edges, node) }

  if @model.shape is :ring(model) and @model.numbering is none {
    // The neighbors' edges come first, and each node has the same number of them.
    prove @edges
      == without_additions(@edges)[..model.neighbor_count()] + @edges[model.neighbor_count()..]
    degrees_of(model.node_count, @edges[model.neighbor_count()..], model.neighbors_of_each())
  } else {
    degrees_of(@model.node_count(), @edges)
  }
}

// The number of connected pieces. A node that has no edges is a piece by itself.
pub fn Network.piece_count(self) -> Size {
  claim result == number_of_pieces(@model.node_count(), @edges)

  firsts = if @model.numbering is none {
    @model.shape.firsts(@edges)
  } else {
    firsts_of(@model.node_count(), @edges)
  }

  proof firsts_are_listed(@model.node_count(), @edges, firsts)
  firsts.size
}

// Leaves the network in one piece, by appending as few edges as that takes, each of the kind
// `added`. They join as few pairs whose chance is zero as they can.
pub fn Network.connect<S: Source>(edit self, edit source: S) {
  spec before = old @edges
  claim identical(@model, old @model) and is_connected(@model.node_count(), @edges)
  claim before.is_prefix_of(@edges) and every edge in @edges[before.size..] { edge.kind == :added }
  claim @edges.size - before.size == max(number_of_pieces(@model.node_count(), before) - 1, 0)
  claim if @model.numbering is none {
    are_additions_to(@model.shape, before, @edges[before.size..])
  } else {
    are_additions_in_some_order(
      @model.shape,
      @model.as_drawn(before),
      @model.as_drawn(@edges[before.size..]),
    )
  }

  some(numbering) =
    @model.numbering else return ways.connect(@model.shape, edit @edges, edit source)

  // The model only knows the numbers that the nodes were drawn with.
  start = @edges.size
  renumber(edit @edges, numbering.drawn)
  ways.connect(@model.shape, edit @edges, edit source)
  spec joined = @edges
  renumber(edit @edges, numbering.current)

  // The additions come in the order of those numbers, which would give them away.
  shuffle_items(edit @edges[start..], edit source)
  proof shuffled_additions_connect(@model, numbering, before, joined, @edges)
}

// The claims above are written in terms of these definitions, which are never compiled.

// Whether the model can draw this edge, with this kind.
pub spec fn Model.allows(self, edge: Edge) -> Bool { @shape.allows(edge) }

// Whether the model links this pair whatever the random numbers are.
pub spec fn Model.must_link(self, pair: Pair) -> Bool { @shape.must_link(pair) }

// Whether these edges are a whole network that keeps all of the model's rules.
pub spec fn Model.can_give(self, edges: [Edge]) -> Bool { @shape.can_give(edges) }

// Whether these edges are a whole network and its additions, in any order.
pub spec fn Model.can_hold(self, edges: [Edge]) -> Bool { @shape.can_hold(edges) }

// The edges of this model's network, under the numbers that its nodes were drawn with.
pub spec fn Model.as_drawn(self, edges: [Edge]) -> [Edge] {
  if @numbering is some(numbering) { renumbered(edges, numbering.drawn) } else { edges }
}

// Whether `with_weights` takes these.
pub spec fn Model.accepts(self, weights: [F64]) -> Bool {
  @shape is :communities(_)
    and weights.size == @node_count()
    and every weight in weights { weight.is_finite() and weight > 0.0 }
}

// Whether the chance for these two communities is above zero. Hubs and rings have no such chance.
pub spec fn Model.may_link(self, a: Int, b: Int) -> Bool {
  @shape is :communities(model)
    and 0 <= a < model.count()
    and 0 <= b < model.count()
    and model.may_link(a, b)
}

// Whether the additions to a network of communities join as few pairs whose chance is zero as any
// could, and keep the communities sharp.
pub spec fn Model.keeps_what_was_planted(self, edges: [Edge], added: [Edge]) -> Bool {
  rules.keeps_what_was_planted(@shape, edges, added)
}

pub spec fn Stream.model(self) -> Model { Model { shape: @lookahead.walk.shape() } }

// The edges that the stream has given, in order.
pub spec fn Stream.given(self) -> [Edge] { @lookahead.given }

// Whether the stream has neither given this pair's edge nor come to its end.
pub spec fn Stream.is_pending(self, pair: Pair) -> Bool {
  pair.high < @model().node_count() and not has_edge(@given(), pair) and not @lookahead.is_over()
}

proof fn shuffling_keeps_the_network(
  shape: Shape,
  numbering: Numbering,
  drawn: [Edge],
  edges: [Edge],
) {
  spec size = shape.node_count()
  spec moved = renumbered(drawn, numbering.current)
  spec back = renumbered(edges, numbering.drawn)

  require numbering.drawn.size == size, shape.can_hold(drawn), is_permutation(edges, moved)

  claim are_within(size, edges) and has_no_repeats(edges)
  claim is_permutation(back, drawn) and shape.can_hold(back)

  renumbering_keeps_edges(drawn, numbering.current, numbering.drawn)
  permutation_map(edges, moved, edge => with_numbers(edge, numbering.drawn))
  reordering_keeps_the_rules(shape, without_additions(back), without_additions(drawn))
}

// `joined` is what connecting gave, under the numbers that the nodes were drawn with.
proof fn shuffled_additions_connect(
  model: Model,
  numbering: Numbering,
  before: [Edge],
  joined: List<Edge>,
  after: [Edge],
) {
  spec size = model.node_count()
  spec drawn = renumbered(before, numbering.drawn)
  spec moved = renumbered(joined, numbering.current)
  spec start = before.size

  require numbering.drawn.size == size,
    are_within(size, before),
    connects(model.shape, drawn, joined)
  require after.size == joined.size, after[..start] == moved[..start]
  require is_permutation(after[start..], moved[start..])

  claim are_within(size, after) and has_no_repeats(after) and is_connected(size, after)
  claim model.can_hold(renumbered(after, numbering.drawn))
  claim before.is_prefix_of(after) and every edge in after[start..] { edge.kind == :added }
  claim after.size - start == max(number_of_pieces(size, before) - 1, 0)
  claim are_additions_in_some_order(model.shape, drawn, renumbered(after[start..], numbering.drawn))

  prove after == after[..start] + after[start..] and moved == moved[..start] + moved[start..]
  shuffling_keeps_the_network(model.shape, numbering, joined, after)
  renumbering_keeps_pieces(joined, numbering.current, numbering.drawn)
  reordering_keeps_pieces(size, after, moved)
  renumbering_keeps_pieces(before, numbering.drawn, numbering.current)
  renumbering_keeps_edges(before, numbering.drawn, numbering.current)
  prove moved[..start] == renumbered(drawn, numbering.current)
  prove moved[start..] == renumbered(joined[start..], numbering.current)
  renumbering_keeps_edges(joined[start..], numbering.current, numbering.drawn)
  permutation_has_same_items(after[start..], moved[start..])
  permutation_map(after[start..], moved[start..], edge => with_numbers(edge, numbering.drawn))
  prove is_permutation(renumbered(after[start..], numbering.drawn), joined[start..])
}

// The rest are for proved.stet. They aren't claims on the calls, which each importer proves again.

// A network has the pieces and the degrees that it would have under its drawn numbers.
pub proof fn numbers_are_no_matter(network: Network) {
  spec size = network.model.node_count()
  spec drawn = network.model.as_drawn(network.edges)

  claim number_of_pieces(size, drawn) == number_of_pieces(size, network.edges)
  claim every node in 0..size {
    degree_in(drawn, network.drawn_number_of(node)) == degree_in(network.edges, node)
  }

  if network.model.numbering is some(numbering) {
    renumbering_keeps_pieces(network.edges, numbering.drawn, numbering.current)
    prove every node in 0..size {
      degree_in(drawn, numbering.drawn[node]) == degree_in(network.edges, node)
    } by {
      renumbering_keeps_degrees(network.edges, numbering.drawn, numbering.current, node)
    }
  }
}
