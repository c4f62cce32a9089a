// Growth that favors well-linked nodes, after Barabási and Albert. Nodes arrive in the order of
// their numbers. The first `links + 1` are the founders, and are all linked to each other. Each
// newcomer then picks `links` different earlier nodes, with chances in proportion to the numbers of
// edges that they had when it arrived.

import random
import ./edge { Edge, Kind, NodeCount, Pair, Run, pack }
import ./problem { Problem, checked_node_count }
import ./source { Source, below }
import ./tickets { draw_tickets, lead, redeem_tickets, slot_of }

pub type Hubs { pub readonly node_count: NodeCount, links: NodeCount } where 1 <= links < node_count

pub fn Hubs.new(node_count: Int, links: Int) -> Hubs fails Problem {
  size = checked_node_count(node_count)
  if not (1 <= links < size) { fail :links_out_of_range(links) }
  Hubs { node_count: size, links }
}

pub fn Hubs.founding_count(self) -> Int { @links * (@links + 1) / 2 }

pub fn Hubs.attached_count(self) -> Int { @links * (@node_count - @links - 1) }

// A pick is a lottery in which a node holds a ticket for each of its edges. Founder or not, a node
// starts with `links` edges, so those tickets need no memory. The others are in `picks`.
pub type Walk {
  pub readonly model: Hubs,

  // The node that's making its edges, and how many of them it has made.
  newest: NodeCount = 1,
  linked: NodeCount = 0,

  // Each pick that a newcomer has made, in order.
  picks: List<u32> = [],

  // A slot for each remainder of a node's number, with the last newcomer that picked such a node.
  // It's far smaller than the network, so that it stays in the cache.
  picked_by: List<u32> = [],

  // Scratch space for a run.
  places: List<u64> = [],
} where 1 <= newest <= model.node_count and linked < min(newest, model.links)

pub fn Hubs.walk(self) -> Walk {
  claim identical(result.model, self)
  claim every pair: Pair { result.is_pending(pair) == (pair.high < @node_count) }

  Walk { model: self }
}

pub fn Walk.next<S: Source>(edit self, edit source: S) -> Edge? {
  tested claim identical(@model, old @model)

  tested claim if result is some(edge) {
    (old self).is_pending(edge.pair()) and not @is_pending(edge.pair()) and @model.allows(edge)
  }

  tested claim every pair: Pair {
    if @is_pending(pair) { (old self).is_pending(pair) and result is not none }
  }

  tested claim every pair: Pair {
    if (old self).is_pending(pair) and @model.must_link(pair) {
      @is_pending(pair) or (result is some(edge) and edge.pair() == pair)
    }
  }

  if @newest == @model.node_count { return none }
  is_founder = @newest <= @model.links
  low = if is_founder {
    u32(@linked)
  } else {
    pick(@model, @newest, @picks, @picked_by, source.bits())
  }

  edge = Edge { low, high: u32(@newest), kind: if is_founder { Kind.founding } else { :attached } }

  if not is_founder {
    @picks.push(low)
    @picked_by[slot_of(low, @picked_by)] = edge.high
  }

  @linked += 1
  if @linked == min(@newest, @model.links) {
    if @newest == @model.links { @picked_by = List.filled(@model.slot_count(), u32(0)) }
    (@newest, @linked) = (@newest + 1, 0)
  }

  edge
}

// With this many slots, a pick seldom shares one with another of the same newcomer's.
fn Hubs.slot_count(self) -> Size { 1 << (min(@node_count, 1024 * @links) - 1).bit_width() }

// A newcomer's own picks don't count until it has made them all.
inline fn Hubs.tickets(self, newcomer: NodeCount) -> Int { @links * (2 * newcomer - @links - 1) }

// Picks a node that the newest one isn't linked to yet.
fn pick(model: Hubs, newest: NodeCount, picks: [u32], picked_by: [u32], bits: u64) -> u32 {
  tickets = model.tickets(newest)
  own = picks[tickets - newest * model.links..]
  first = holder(below(bits, tickets), model, newest, picks)
  if not is_among(first, own, newest, picked_by) { return first }

  // The caller's source might give the same ticket forever, so further tries come from a generator
  // that its number seeds.
  var retries = random.stream(bits, picks.size)
  loop {
    node = holder(retries.below(tickets), model, newest, picks)
    if not is_among(node, own, newest, picked_by) { return node }
  }
}

fn is_among(node: u32, own: [u32], newest: NodeCount, picked_by: [u32]) -> Bool {
  // While there's a slot for each node, there's no need to search.
  picked_by[slot_of(node, picked_by)] == newest and (newest <= picked_by.size or own.has(node))
}

fn holder(ticket: Int, model: Hubs, newest: NodeCount, picks: [u32]) -> u32 {
  starting_tickets = newest * model.links
  if ticket < starting_tickets {
    u32(ticket / model.links)
  } else {
    picks[ticket - starting_tickets]
  }
}

// Draws the edges that `next` would with these numbers, and stores their ends.
pub fn Walk.run(edit self, numbers: [u64], edit ends: [u64]) -> Run {
  if @newest <= @model.links { return Run {} }
  start = @picks.size
  size = min(numbers.size, @model.attached_count() - start) / 8 * 8
  @picks.grow_by(size, 0)
  @places.grow_to(size + lead, 0)
  draw_tickets(@model.links, start, numbers[..size], edit ends[..size], edit @places[..size])

  var done = 0
  while done < size {
    done += redeem_tickets(
      start + done,
      @places[done..],
      edit ends[done..size],
      edit @picks,
      edit @picked_by,
    )
    if done < size {
      newest = u32(ends[done] >> 32)
      low = pick(@model, newest, @picks[..start + done], @picked_by, numbers[done])
      @picked_by[slot_of(low, @picked_by)] = newest
      @picks[start + done] = low
      ends[done] = pack(low, newest)
      done += 1
    }
  }

  @catch_up()
  Run { size, kind: :attached }
}

// Undoes the last few picks.
pub fn Walk.take_back(edit self, count: Size) {
  for node in @picks[@picks.size - count..] { @picked_by[slot_of(node, @picked_by)] = 0 }
  @picks.truncate(@picks.size - count)
  @catch_up()
  for node in @picks.last_items(@linked) { @picked_by[slot_of(node, @picked_by)] = u32(@newest) }
}

fn Walk.catch_up(edit self) {
  @newest = @model.links + 1 + @picks.size / @model.links
  @linked = @picks.size % @model.links
}

pub spec fn Hubs.allows(self, edge: Edge) -> Bool {
  edge.high < @node_count and edge.kind == if edge.high <= @links { :founding } else { :attached }
}

pub spec fn Hubs.must_link(self, pair: Pair) -> Bool { pair.high <= @links }

pub spec fn Walk.is_pending(self, pair: Pair) -> Bool {
  @newest <= pair.high < @model.node_count
    and (pair.high > @newest
      or if @newest <= @model.links {
        pair.low >= @linked
      } else {
        not @picks.last_items(@linked).has(pair.low)
      })
}
