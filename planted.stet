// Generates large sparse random graphs whose structure is known, for testing graph algorithms.
//
//     model = planted.communities([600, 400], within: 0.02, between: 0.001)
//     var rng = random.new(7), stream = model.stream()
//     while stream.next(edit rng) is some(edge) { Console.print("{edge.low} {edge.high}") }

pub module

import ./src/communities as community_model { Communities }
import ./src/edge as edge_types
import ./src/problem
import ./src/source as sources

pub type NodeCount = edge_types.NodeCount

pub const max_nodes = edge_types.max_nodes

pub type Edge = edge_types.Edge
pub type Kind = edge_types.Kind
pub type Problem = problem.Problem

// A `random.Rng` is a Source, and a type of your own can be one.
pub trait Source = sources.Source

// Says how a network is drawn, and holds the truth that's planted in it.
pub type Model { shape: Shape }

type Shape = communities(Communities)

// Plants communities of these sizes. The first has the lowest node numbers, and so on. Two nodes
// are linked with the chance `within` if they share a community, and otherwise with `between`.
pub fn communities(sizes: [Int], within: F64, between: F64) -> Model fails Problem {
  Model { shape: :communities(Communities.uniform(sizes, within, between)) }
}

// Like `communities`, but a node of community a and one of b are linked with the chance
// chances[a][b]. Edges have no direction, so that has to equal chances[b][a].
pub fn communities_by_matrix(sizes: [Int], chances: [List<F64>]) -> Model fails Problem {
  Model { shape: :communities(Communities.by_matrix(sizes, chances)) }
}

pub fn Model.node_count(self) -> edge_types.NodeCount {
  match @shape {
    :communities(model) => model.node_count()
  }
}

// Draws one network, an edge at a time.
pub type Stream { walk: Walk }

type Walk = communities(community_model.Walk)

pub fn Model.stream(self) -> Stream {
  walk: Walk = match @shape {
    :communities(model) => :communities(model.walk())
  }

  Stream { walk }
}

// Returns the next edge, or none once the network is complete.
pub fn Stream.next<S: Source>(edit self, edit source: S) -> Edge? {
  match edit @walk {
    :communities(walk) => walk.next(edit source)
  }
}
