// A model's way through its edges, either one at a time or in runs.

import ./communities
import ./edge { Edge, Pair, Run }
import ./hubs
import ./ring
import ./source { Source }

pub type Walk = communities(communities.Walk) | hubs(hubs.Walk) | ring(ring.Walk)

pub fn Walk.next<S: Source>(edit self, edit source: S) -> Edge? {
  match edit self {
    :communities(walk) => walk.next(edit source)
    :hubs(walk) => walk.next(edit source)
    :ring(walk) => walk.next(edit source)
  }
}

// Draws the edges that `next` would with these numbers, for as long as that's quick, and stores
// their ends. The run may be empty, and `next` has to deal with whatever stopped it.
pub fn Walk.run(edit self, numbers: [u64], halvings: [F64], edit ends: [u64]) -> Run {
  match edit self {
    :communities(walk) => walk.run(halvings, edit ends)
    :hubs(walk) => walk.run(numbers, edit ends)
    :ring(walk) => walk.run(halvings, edit ends)
  }
}

pub fn Walk.needs_halvings(self) -> Bool { self is not :hubs(_) }

// Undoes the last few edges of the last run. `last_kept` has the ends of the edge before them.
pub fn Walk.take_back(edit self, count: Size, last_kept: u64) {
  match edit self {
    :communities(walk) => walk.take_back(count, last_kept)
    :hubs(walk) => walk.take_back(count)
    :ring(walk) => walk.take_back(count, last_kept)
  }
}

pub spec fn Walk.is_pending(self, pair: Pair) -> Bool {
  match self {
    :communities(walk) => walk.is_pending(pair)
    :hubs(walk) => walk.is_pending(pair)
    :ring(walk) => walk.is_pending(pair)
  }
}
