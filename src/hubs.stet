// Growth that favors well-linked nodes, after Barabási and Albert. Nodes arrive in the order of
// their numbers. The first `links + 1` are the founders, and are all linked to each other. Each
// newcomer then picks `links` different earlier nodes, with chances in proportion to the numbers of
// edges that they had when it arrived.

import random
import ./edge { Edge, Kind, NodeCount, Pair }
import ./problem { Problem, checked_node_count }
import ./source { Source, below }

pub type Hubs { pub readonly node_count: NodeCount, links: NodeCount } where 1 <= links < node_count

pub fn Hubs.new(node_count: Int, links: Int) -> Hubs fails Problem {
  size = checked_node_count(node_count)
  if not (1 <= links < size) { fail :links_out_of_range(links) }
  Hubs { node_count: size, links }
}

pub fn Hubs.founding_count(self) -> Int { @links * (@links + 1) / 2 }

pub fn Hubs.attached_count(self) -> Int { @links * (@node_count - @links - 1) }

// A pick is a lottery in which a node holds a ticket for each of its edges. Founder or not, a node
// starts with `links` edges, so those tickets need no memory. The others are in `picks`.
pub type Walk {
  pub readonly model: Hubs,

  // The node that's making its edges, and how many of them it has made.
  newest: NodeCount = 1,
  linked: NodeCount = 0,

  // Each pick that a newcomer has made, in order.
  picks: List<u32> = [],

  // For each node before the newest, the last one that linked to it, or 0 if none has.
  linked_by: List<u32> = [0],
}
  claim 1 <= @newest <= @model.node_count and @linked_by.size == @newest
  claim @linked < min(@newest, @model.links)
  claim every node in @picks { node < @newest }
  claim every node in @linked_by { node <= @newest }

  // A founder links to the earlier nodes in order.
  claim if @newest <= @model.links {
    every node, last in @linked_by { (last == @newest) == (node < @linked) }
  }

pub fn Hubs.walk(self) -> Walk {
  claim identical(result.model, self)
  claim every pair: Pair { result.is_pending(pair) == (pair.high < @node_count) }

  Walk { model: self }
}

pub fn Walk.next<S: Source>(edit self, edit source: S) -> Edge? {
  claim identical(@model, old @model)

  claim if result is some(edge) {
    (old self).is_pending(edge.pair()) and not @is_pending(edge.pair()) and @model.allows(edge)
  }

  claim every pair: Pair {
    if @is_pending(pair) { (old self).is_pending(pair) and result is not none }
  }

  claim every pair: Pair {
    if (old self).is_pending(pair) and @model.must_link(pair) {
      @is_pending(pair) or (result is some(edge) and edge.pair() == pair)
    }
  }

  if @newest == @model.node_count { return none }
  is_founder = @newest <= @model.links
  low = if is_founder { u32(@linked) } else { @pick(source.bits()) }
  edge = Edge { low, high: u32(@newest), kind: if is_founder { Kind.founding } else { :attached } }

  if not is_founder { @picks.push(low) }
  @linked_by[low] = edge.high
  @linked += 1
  if @linked == min(@newest, @model.links) {
    @linked_by.push(0)
    (@newest, @linked) = (@newest + 1, 0)
  }

  edge
}

// Picks a node that the newest one isn't linked to yet.
fn Walk.pick(self, bits: u64) -> u32 {
  require @newest > @model.links
  claim result < @newest and @linked_by[result] != @newest

  // The newest node's own picks don't count until it has made them all.
  tickets = @newest * @model.links + @picks.size - @linked
  first = @holder(below(bits, tickets))
  if @linked_by[first] != @newest { return first }

  // The caller's source might give the same ticket forever, so further tries come from a generator
  // that its number seeds.
  var retries = random.stream(bits, @picks.size)
  loop {
    node = @holder(retries.below(tickets))
    if @linked_by[node] != @newest { return node }
  }
}

fn Walk.holder(self, ticket: Int) -> u32 {
  require 0 <= ticket < @newest * @model.links + @picks.size
  claim result < @newest

  starting_tickets = @newest * @model.links
  if ticket < starting_tickets {
    u32(ticket / @model.links)
  } else {
    @picks[ticket - starting_tickets]
  }
}

pub spec fn Hubs.allows(self, edge: Edge) -> Bool {
  edge.high < @node_count and edge.kind == if edge.high <= @links { :founding } else { :attached }
}

pub spec fn Hubs.must_link(self, pair: Pair) -> Bool { pair.high <= @links }

pub spec fn Walk.is_pending(self, pair: Pair) -> Bool {
  @newest <= pair.high < @model.node_count
    and (pair.high > @newest or @linked_by[pair.low] != @newest)
}
