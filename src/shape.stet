// Any of the three kinds of model. A shape knows nothing of shuffling, so every node and edge here
// has its drawn number.

import ./bulk { draw_in_bulk, least_bulk_edges }
import ./communities { Communities }
import ./community_counts
import ./community_walk
import ./connectivity {
  are_firsts, are_within, firsts_are_listed, has_edges_down, number_of_pieces,
  one_piece_has_one_first,
}
import ./edge { Edge, Kind, NodeCount, Pair, has_edge, has_no_repeats, without_additions }
import ./flood { firsts_of }
import ./hubs { Hubs }
import ./lookahead { Lookahead }
import ./ring { Ring }
import ./walk { Walk, walk_keeps_its_rules }
import ./source { Source }

pub type Shape = communities(Communities) | hubs(Hubs) | ring(Ring)

pub fn Shape.node_count(self) -> NodeCount {
  match self {
    :communities(model) => model.node_count()
    :hubs(model) => model.node_count
    :ring(model) => model.node_count
  }
}

pub fn Shape.community_of(self, node: Int) -> Size {
  require 0 <= node < @node_count()

  if self is :communities(model) { model.community_of(node) } else { 0 }
}

pub fn Shape.labels(self) -> List<Size> {
  if self is :communities(model) { model.labels() } else { List.filled(@node_count(), Size(0)) }
}

// Returns the lowest node of each piece, in order.
pub fn Shape.firsts(self, edges: [Edge]) -> List<u32> {
  proved require @can_hold(edges)
  claim are_firsts(@node_count(), edges, @node_count(), result)

  if not @is_always_one_piece() { return firsts_of(@node_count(), edges) }
  proof always_one_piece(self, edges)
  [0]
}

pub fn Shape.is_always_one_piece(self) -> Bool {
  match self {
    :communities(_) => false
    :hubs(_) => true
    :ring(model) => model.neighbor_count() > 0
  }
}

pub fn Shape.expected_edges(self) -> F64 {
  var total = 0.0
  for kind in Kind.all { total += @expected_edges_of(kind) }
  total
}

pub fn Shape.expected_edges_of(self, kind: Kind) -> F64 {
  match (self, kind) {
    (:communities(model), :within) => community_counts.expected_within(model)
    (:communities(model), :between) => community_counts.expected_between(model)
    (:hubs(model), :founding) => F64(model.founding_count())
    (:hubs(model), :attached) => F64(model.attached_count())
    (:ring(model), :neighbor) => F64(model.neighbor_count())
    (:ring(model), :shortcut) => model.expected_shortcuts()
    else => 0.0
  }
}

// Whether working out the expected counts is sure to cost little beside drawing the edges.
fn Shape.is_quick_to_count(self) -> Bool {
  if self is :communities(model) { community_counts.is_quick_to_count(model) } else { true }
}

pub fn Shape.walk(self) -> Walk {
  claim identical(result.shape(), self) and result.drawn().is_empty()
  claim not result.is_over() or every pair: Pair { pair.high >= @node_count() }

  match self {
    :communities(model) => :communities(community_walk.Walk(model))
    :hubs(model) => :hubs(model.walk())
    :ring(model) => :ring(model.walk())
  }
}

// Draws the edges that a stream would, and keeps them.
pub fn Shape.draw<S: Source>(self, edit source: S) -> List<Edge> {
  claim @can_give(result)

  if @is_quick_to_count() {
    expected = @expected_edges()
    if expected >= least_bulk_edges
        and draw_in_bulk(@walk(), expected, edit source) is some(edges) {
      return edges
    }
  }

  var lookahead = Lookahead(@walk()), edges = List<Edge>()
  while lookahead.next(edit source) is some(edge) {
    invariant identical(lookahead.walk.shape(), self) and edges == lookahead.given

    edges.push(edge)
  }

  proof walk_keeps_its_rules(lookahead.walk)
  edges
}

pub spec fn Shape.allows(self, edge: Edge) -> Bool {
  match self {
    :communities(model) => model.allows(edge)
    :hubs(model) => model.allows(edge)
    :ring(model) => model.allows(edge)
  }
}

pub spec fn Shape.must_link(self, pair: Pair) -> Bool {
  match self {
    :communities(model) => model.must_link(pair)
    :hubs(model) => model.must_link(pair)
    :ring(model) => model.must_link(pair)
  }
}

// Whether these edges are a whole network that keeps the model's rules.
pub spec fn Shape.can_give(self, edges: [Edge]) -> Bool {
  @can_give_in_some_order(edges) and if self is :ring(model) { model.has_neighbors_first(edges) }
}

// Like `can_give`, but the edges may be in any order.
pub spec fn Shape.can_give_in_some_order(self, edges: [Edge]) -> Bool {
  has_no_repeats(edges)
    and (every edge in edges { @allows(edge) })
    and (every pair: Pair {
      if @must_link(pair) { has_edge(edges, pair) }
    })
    and if self is :hubs(model) { model.has_all_links(edges) }
}

// Whether these edges are a whole network and its additions, in any order.
pub spec fn Shape.can_hold(self, edges: [Edge]) -> Bool {
  are_within(@node_count(), edges)
    and has_no_repeats(edges)
    and @can_give_in_some_order(without_additions(edges))
}

pub proof fn always_one_piece(shape: Shape, edges: [Edge]) {
  spec size = shape.node_count()

  require shape.is_always_one_piece(), shape.can_hold(edges)

  claim are_firsts(size, edges, size, [0]) and number_of_pieces(size, edges) == 1

  each_node_links_down(shape, without_additions(edges))
  one_piece_has_one_first(size, edges)
  firsts_are_listed(size, edges, [0])
}

proof fn each_node_links_down(shape: Shape, edges: [Edge]) {
  require shape.is_always_one_piece(), shape.can_give_in_some_order(edges)
  claim shape.node_count() >= 1 and has_edges_down(shape.node_count(), edges)

  prove every node in 1..shape.node_count() {
    any edge in edges { edge.high == node }
  } by {
    pair = Pair { low: u32(node - 1), high: u32(node) }
    if shape.must_link(pair) {
      prove has_edge(edges, pair)
    } else {
      prove edges.count(edge => edge.high == node) >= 1
    }
  }
}
