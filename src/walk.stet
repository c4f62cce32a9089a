// A model's way through its edges, either one at a time or in runs.

import ./communities { Communities }
import ./community_counts
import ./community_walk
import ./connectivity { has_edges_down }
import ./edge { Edge, NodeCount, Pair, Run, has_edge, has_no_repeats }
import ./hubs { Hubs }
import ./ring { Ring }
import ./source { Source }

pub type Shape = communities(Communities) | hubs(Hubs) | ring(Ring)

pub type Walk = communities(community_walk.Walk) | hubs(hubs.Walk) | ring(ring.Walk)

pub fn Shape.node_count(self) -> NodeCount {
  match self {
    :communities(model) => model.node_count()
    :hubs(model) => model.node_count
    :ring(model) => model.node_count
  }
}

pub fn Shape.is_always_one_piece(self) -> Bool {
  match self {
    :communities(_) => false
    :hubs(_) => true
    :ring(model) => model.neighbor_count() > 0
  }
}

// Whether working out the expected counts is sure to cost little beside drawing the edges.
pub fn Shape.is_quick_to_count(self) -> Bool {
  if self is :communities(model) { community_counts.is_quick_to_count(model) } else { true }
}

pub fn Shape.walk(self) -> Walk {
  claim identical(result.shape(), self) and result.drawn().is_empty()
  claim not result.is_over() or every pair: Pair { pair.high >= @node_count() }

  match self {
    :communities(model) => :communities(community_walk.Walk(model))
    :hubs(model) => :hubs(model.walk())
    :ring(model) => :ring(model.walk())
  }
}

pub fn Walk.next<S: Source>(edit self, edit source: S) -> Edge? {
  claim identical(@shape(), (old self).shape())
  claim if result is some(edge) {
    @drawn() == (old self).drawn() + [edge] and not (old self).is_over()
  } else {
    @drawn() == (old self).drawn() and @is_over()
  }

  match edit self {
    :communities(walk) => walk.next(edit source)
    :hubs(walk) => walk.next(edit source)
    :ring(walk) => walk.next(edit source)
  }
}

// Draws the edges that `next` would with these numbers, for as long as that's quick, and stores
// their ends. The run may be empty, and `next` has to deal with whatever stopped it.
pub fn Walk.run(edit self, numbers: [u64], halvings: [F64], edit ends: [u64]) -> Run {
  require numbers.size == halvings.size <= ends.size
  claim identical(@shape(), (old self).shape())
    and result.extends((old self).drawn(), @drawn(), ends)
  claim result.is_certain or (result.size <= numbers.size and result.size <= @undoable())

  match edit self {
    :communities(walk) => walk.run(halvings, edit ends)
    :hubs(walk) => walk.run(numbers, edit ends)
    :ring(walk) => walk.run(halvings, edit ends)
  }
}

pub fn Walk.needs_halvings(self) -> Bool { self is not :hubs(_) }

// Undoes the last few edges of the last run. `last_kept` has the ends of the edge before them.
pub fn Walk.take_back(edit self, count: Size, last_kept: u64) {
  spec kept = (old self).drawn().size - count
  proved require 0 < count <= @undoable() and count < @drawn().size
  proved require @drawn()[@drawn().size - count - 1].is_packed_in(last_kept)
  claim identical(@shape(), (old self).shape()) and @drawn() == (old self).drawn()[..kept]

  match edit self {
    :communities(walk) => walk.take_back(count, last_kept)
    :hubs(walk) => walk.take_back(count)
    :ring(walk) => walk.take_back(count, last_kept)
  }
}

pub spec fn Walk.shape(self) -> Shape {
  match self {
    :communities(walk) => :communities(walk.model)
    :hubs(walk) => :hubs(walk.model)
    :ring(walk) => :ring(walk.model)
  }
}

// The edges so far, in order.
pub spec fn Walk.drawn(self) -> [Edge] {
  opaque
  match self {
    :communities(walk) => walk.drawn()
    :hubs(walk) => walk.drawn()
    :ring(walk) => walk.drawn()
  }
}

pub spec fn Walk.is_over(self) -> Bool {
  opaque
  match self {
    :communities(walk) => walk.is_over()
    :hubs(walk) => walk.is_over()
    :ring(walk) => walk.is_over()
  }
}

// How many of the last edges can be taken back.
pub spec fn Walk.undoable(self) -> Int {
  opaque
  match self {
    :communities(walk) => walk.undoable()
    :hubs(walk) => walk.undoable()
    :ring(walk) => walk.undoable()
  }
}

pub spec fn Shape.allows(self, edge: Edge) -> Bool {
  match self {
    :communities(model) => model.allows(edge)
    :hubs(model) => model.allows(edge)
    :ring(model) => model.allows(edge)
  }
}

pub spec fn Shape.must_link(self, pair: Pair) -> Bool {
  match self {
    :communities(model) => model.must_link(pair)
    :hubs(model) => model.must_link(pair)
    :ring(model) => model.must_link(pair)
  }
}

// Whether these edges are a whole network that keeps the model's rules.
pub spec fn Shape.can_give(self, edges: [Edge]) -> Bool {
  @can_give_in_some_order(edges) and if self is :ring(model) { model.has_neighbors_first(edges) }
}

// Like `can_give`, but the edges may be in any order.
pub spec fn Shape.can_give_in_some_order(self, edges: [Edge]) -> Bool {
  has_no_repeats(edges)
    and (every edge in edges { @allows(edge) })
    and (every pair: Pair {
      if @must_link(pair) { has_edge(edges, pair) }
    })
    and if self is :hubs(model) { model.has_all_links(edges) }
}

pub proof fn walk_keeps_its_rules(walk: Walk) {
  claim has_no_repeats(walk.drawn()) and every edge in walk.drawn() { walk.shape().allows(edge) }
  claim if walk.is_over() { walk.shape().can_give(walk.drawn()) }

  match walk {
    :communities(inner) => community_walk.walk_keeps_its_rules(inner)
    :hubs(inner) => hubs.walk_keeps_its_rules(inner)
    :ring(inner) => ring.walk_keeps_its_rules(inner)
  }
}

pub proof fn each_node_links_down(shape: Shape, edges: [Edge]) {
  require shape.is_always_one_piece(), shape.can_give_in_some_order(edges)
  claim shape.node_count() >= 1 and has_edges_down(shape.node_count(), edges)

  prove every node in 1..shape.node_count() {
    any edge in edges { edge.high == node }
  } by {
    pair = Pair { low: u32(node - 1), high: u32(node) }
    if shape.must_link(pair) {
      prove has_edge(edges, pair)
    } else {
      prove edges.count(edge => edge.high == node) >= 1
    }
  }
}
