// A model's way through its edges, either one at a time or in runs.

import ./community_walk
import ./edge { Edge, Run, has_no_repeats }
import ./hubs
import ./ring
import ./shape { Shape }
import ./source { Source }

pub type Walk = communities(community_walk.Walk) | hubs(hubs.Walk) | ring(ring.Walk)

pub fn Walk.next<S: Source>(edit self, edit source: S) -> Edge? {
  claim identical(@shape(), (old self).shape())
  claim if result is some(edge) {
    @drawn() == (old self).drawn() + [edge] and not (old self).is_over()
  } else {
    @drawn() == (old self).drawn() and @is_over()
  }

  match edit self {
    :communities(walk) => walk.next(edit source)
    :hubs(walk) => walk.next(edit source)
    :ring(walk) => walk.next(edit source)
  }
}

// Draws the edges that `next` would with these numbers, for as long as that's quick, and stores
// their ends. The run may be empty, and `next` has to deal with whatever stopped it.
pub fn Walk.run(edit self, numbers: [u64], halvings: [F64], edit ends: [u64]) -> Run {
  require numbers.size == halvings.size <= ends.size
  claim identical(@shape(), (old self).shape())
    and result.extends((old self).drawn(), @drawn(), ends)
  claim result.is_certain or (result.size <= numbers.size and result.size <= @undoable())

  match edit self {
    :communities(walk) => walk.run(halvings, edit ends)
    :hubs(walk) => walk.run(numbers, edit ends)
    :ring(walk) => walk.run(halvings, edit ends)
  }
}

pub fn Walk.needs_halvings(self) -> Bool { self is not :hubs(_) }

// Undoes the last few edges of the last run. `last_kept` has the ends of the edge before them.
pub fn Walk.take_back(edit self, count: Size, last_kept: u64) {
  spec kept = (old self).drawn().size - count
  proved require 0 < count <= @undoable() and count < @drawn().size
  proved require @drawn()[@drawn().size - count - 1].is_packed_in(last_kept)
  claim identical(@shape(), (old self).shape()) and @drawn() == (old self).drawn()[..kept]

  match edit self {
    :communities(walk) => walk.take_back(count, last_kept)
    :hubs(walk) => walk.take_back(count)
    :ring(walk) => walk.take_back(count, last_kept)
  }
}

pub spec fn Walk.shape(self) -> Shape {
  match self {
    :communities(walk) => :communities(walk.model)
    :hubs(walk) => :hubs(walk.model)
    :ring(walk) => :ring(walk.model)
  }
}

// The edges so far, in order.
pub spec fn Walk.drawn(self) -> [Edge] {
  opaque
  match self {
    :communities(walk) => walk.drawn()
    :hubs(walk) => walk.drawn()
    :ring(walk) => walk.drawn()
  }
}

pub spec fn Walk.is_over(self) -> Bool {
  opaque
  match self {
    :communities(walk) => walk.is_over()
    :hubs(walk) => walk.is_over()
    :ring(walk) => walk.is_over()
  }
}

// How many of the last edges can be taken back.
pub spec fn Walk.undoable(self) -> Int {
  opaque
  match self {
    :communities(walk) => walk.undoable()
    :hubs(walk) => walk.undoable()
    :ring(walk) => walk.undoable()
  }
}

pub proof fn walk_keeps_its_rules(walk: Walk) {
  claim has_no_repeats(walk.drawn()) and every edge in walk.drawn() { walk.shape().allows(edge) }
  claim if walk.is_over() { walk.shape().can_give(walk.drawn()) }

  match walk {
    :communities(inner) => community_walk.walk_keeps_its_rules(inner)
    :hubs(inner) => hubs.walk_keeps_its_rules(inner)
    :ring(inner) => ring.walk_keeps_its_rules(inner)
  }
}
