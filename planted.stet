// Generates large sparse random graphs whose structure is known, for testing graph algorithms.
//
//     model = planted.communities([600, 400], within: 0.02, between: 0.001)
//     var rng = random.new(7), stream = model.stream()
//     while stream.next(edit rng) is some(edge) { Console.print("{edge.low} {edge.high}") }

pub module

import ./src/communities as community_model { Communities }
import ./src/edge as edge_types
import ./src/problem
import ./src/source as sources

pub const max_nodes = edge_types.max_nodes

pub type Edge = edge_types.Edge
pub type Kind = edge_types.Kind
pub type NodeCount = edge_types.NodeCount
pub type Problem = problem.Problem

// A `random.Rng` is a Source, and a type of your own can be one.
pub trait Source = sources.Source

// Says how a network is drawn, and holds the truth that's planted in it.
pub type Model { shape: Shape }

type Shape = communities(Communities)

// Plants communities of these sizes. The first has the lowest node numbers, and so on. Two nodes
// are linked with the chance `within` if they share a community, and otherwise with `between`.
pub fn communities(sizes: [Int], within: F64, between: F64) -> Model fails Problem {
  Model { shape: :communities(Communities.uniform(sizes, within, between)) }
}

// Like `communities`, but a node of community a and one of b are linked with the chance
// chances[a][b]. Edges have no direction, so that has to equal chances[b][a].
pub fn communities_by_matrix(sizes: [Int], chances: [List<F64>]) -> Model fails Problem {
  Model { shape: :communities(Communities.by_matrix(sizes, chances)) }
}

pub fn Model.node_count(self) -> NodeCount {
  match @shape {
    :communities(model) => model.node_count()
  }
}

pub fn Model.community_count(self) -> Size {
  match @shape {
    :communities(model) => model.count()
  }
}

pub fn Model.community_of(self, node: Int) -> Size {
  require 0 <= node < @node_count()

  match @shape {
    :communities(model) => model.community_of(node)
  }
}

// Returns each node's community.
pub fn Model.labels(self) -> List<Size> {
  List.filled_by(@node_count(), node => @community_of(node))
}

// The number of edges that are drawn, on average over all the networks that the model can give.
pub fn Model.expected_edges(self) -> F64 {
  var total = 0.0
  for kind in Kind.all { total += @expected_edges_of(kind) }
  total
}

// Like `expected_edges`, but for just one kind.
pub fn Model.expected_edges_of(self, kind: Kind) -> F64 {
  match (@shape, kind) {
    (:communities(model), :within) => model.expected_within()
    (:communities(model), :between) => model.expected_between()
  }
}

// Like `expected_edges`, but for just those between two communities, or inside one if a == b.
pub fn Model.expected_edges_between(self, a: Int, b: Int) -> F64 {
  require 0 <= a < @community_count(), 0 <= b < @community_count()

  match @shape {
    :communities(model) => model.expected_edges(a, b)
  }
}

// Draws one network, an edge at a time.
pub type Stream { walk: Walk }

type Walk = communities(community_model.Walk)

pub fn Model.stream(self) -> Stream {
  walk: Walk = match @shape {
    :communities(model) => :communities(model.walk())
  }

  Stream { walk }
}

// Returns the next edge, or none once the network is complete.
pub fn Stream.next<S: Source>(edit self, edit source: S) -> Edge? {
  match edit @walk {
    :communities(walk) => walk.next(edit source)
  }
}

// A whole network in memory, with the model that it was drawn from.
pub type Network { pub readonly model: Model, pub readonly edges: List<Edge> }

// Draws the edges that a stream would, and keeps them.
pub fn Model.generate<S: Source>(self, edit source: S) -> Network {
  var stream = @stream(), edges = List<Edge>()
  while stream.next(edit source) is some(edge) { edges.push(edge) }
  Network { model: self, edges }
}

pub fn Network.count_of(self, kind: Kind) -> Size { @edges.count(edge => edge.kind == kind) }
