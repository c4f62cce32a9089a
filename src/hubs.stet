// Growth that favors well-linked nodes, after Barabási and Albert. Nodes arrive in the order of
// their numbers. The first `links + 1` are the founders, and are all linked to each other. Each
// newcomer then picks `links` different earlier nodes, with chances in proportion to the numbers of
// edges that they had when it arrived.

import random
import ./edge { Edge, Kind, NodeCount, Pair, Run, edge_in, has_edge, has_no_repeats, pack }
import ./problem { Problem, checked_node_count }
import ./source { Source, below }
import ./tickets {
  are_by_pickers, are_marked, are_valid, draw_tickets, is_edge_of_pick, lead, picker, picker_at,
  progress, redeem_tickets, slot_of,
}

pub type Hubs { pub readonly node_count: NodeCount, links: NodeCount } where 1 <= links < node_count

pub fn Hubs.new(node_count: Int, links: Int) -> Hubs fails Problem {
  size = checked_node_count(node_count)
  if not (1 <= links < size) { fail :links_out_of_range(links) }
  Hubs { node_count: size, links }
}

pub fn Hubs.founding_count(self) -> Int { @links * (@links + 1) / 2 }

pub fn Hubs.attached_count(self) -> Int { @links * (@node_count - @links - 1) }

// A pick is a lottery in which a node holds a ticket for each of its edges. Founder or not, a node
// starts with `links` edges, so those tickets need no memory. The others are in `picks`.
pub type Walk {
  pub readonly model: Hubs,

  // The node that's making its edges, and how many of them it has made.
  newest: NodeCount = 1,
  linked: NodeCount = 0,

  // Each pick that a newcomer has made, in order.
  picks: List<u32> = [],

  // A slot for each remainder of a node's number, with the last newcomer that picked such a node.
  // It's far smaller than the network, so that it stays in the cache.
  picked_by: List<u32> = [],

  // Scratch space for a run.
  places: List<u64> = [],

  // The edges so far.
  founding: ProofOnly<List<Edge>> = proof_only([]),
  attached: ProofOnly<List<Edge>> = proof_only([]),
} where 1 <= newest <= model.node_count and linked < min(newest, model.links)
  claim has_no_repeats(@founding)
  claim every edge in @founding { edge.kind == :founding and @has_founded(edge.pair()) }
  claim every pair: Pair {
    if @has_founded(pair) { has_edge(@founding, pair) }
  }
  claim @attached.size == @picks.size and every i, edge in @attached {
    edge.low == @picks[i] and edge.high == picker(@model.links, i) and edge.kind == :attached
  }
  claim are_valid(@model.links, @picks, @picks.size)
  claim if @newest <= @model.links {
    @picks.is_empty()
  } else {
    @newest == picker(@model.links, @picks.size)
      and @picks.size == (@newest - @model.links - 1) * @model.links + @linked
      and (@newest < @model.node_count or @linked == 0)
      and are_marked(@model.links, @picks, @picks.size, @picked_by)
  }

pub fn Hubs.walk(self) -> Walk {
  claim identical(result.model, self) and result.drawn().is_empty()

  Walk { model: self }
}

pub fn Walk.next<S: Source>(edit self, edit source: S) -> Edge? {
  claim identical(@model, old @model)
  claim if result is some(edge) {
    @drawn() == (old self).drawn() + [edge] and not (old self).is_over()
  } else {
    @drawn() == (old self).drawn() and @is_over()
  }

  if @newest == @model.node_count { return none }
  if @newest <= @model.links { @link_founders() } else { @attach(source.bits()) }
}

fn Walk.link_founders(edit self) -> Edge {
  proved require @newest <= @model.links
  claim identical(@model, old @model) and @drawn() == (old self).drawn() + [result]

  edge = Edge { low: u32(@linked), high: u32(@newest), kind: :founding }
  @founding = proof_only(@founding + [edge])
  if @linked + 1 < @newest {
    @linked += 1
  } else {
    if @newest == @model.links { @picked_by = List.filled(@model.slot_count(), u32(0)) }
    (@newest, @linked) = (@newest + 1, 0)
  }

  edge
}

fn Walk.attach(edit self, bits: u64) -> Edge {
  proved require @model.links < @newest < @model.node_count
  claim identical(@model, old @model) and @drawn() == (old self).drawn() + [result]

  low = pick(@model, @newest, @picks, @picked_by, bits)
  edge = Edge { low, high: u32(@newest), kind: :attached }
  @attached = proof_only(@attached + [edge])
  @picks.push(low)
  @picked_by[slot_of(low, @picked_by.size)] = edge.high
  (@newest, @linked) = if @linked + 1 < @model.links {
    (@newest, @linked + 1)
  } else {
    (@newest + 1, 0)
  }

  edge
}

// With this many slots, a pick seldom shares one with another of the same newcomer's.
fn Hubs.slot_count(self) -> Size {
  claim result >= 1

  1 << (min(@node_count, 1024 * @links) - 1).bit_width()
}

// A newcomer's own picks don't count until it has made them all.
inline fn Hubs.tickets(self, newcomer: NodeCount) -> Int { @links * (2 * newcomer - @links - 1) }

// Picks a node that the newest one isn't linked to yet.
inline fn pick(model: Hubs, newest: NodeCount, picks: [u32], picked_by: [u32], bits: u64) -> u32 {
  proved require newest == picker(model.links, picks.size)
  proved require are_valid(model.links, picks, picks.size)
  proved require are_marked(model.links, picks, picks.size, picked_by)
  claim result < newest
  claim every i, node in picks { node != result or picker(model.links, i) != newest }

  spec linked = progress(model.links, picks.size).1
  proof picker_at(model.links, picks.size, newest, linked)
  tickets = model.tickets(newest)
  own = picks[tickets - newest * model.links..]
  first = holder(below(bits, tickets), model, newest, picks)
  if not is_among(first, own, newest, picked_by) { return first }

  // The caller's source might give the same ticket forever, so further tries come from a generator
  // that its number seeds.
  var retries = random.stream(bits, picks.size)
  loop {
    node = holder(retries.below(tickets), model, newest, picks)
    if not is_among(node, own, newest, picked_by) { return node }
  }
}

fn is_among(node: u32, own: [u32], newest: NodeCount, picked_by: [u32]) -> Bool {
  proved require picked_by.size >= 1

  // While there's a slot for each node, there's no need to search.
  picked_by[slot_of(node, picked_by.size)] == newest and (newest <= picked_by.size or own.has(node))
}

fn holder(ticket: Int, model: Hubs, newest: NodeCount, picks: [u32]) -> u32 {
  proved require 0 <= ticket < newest * model.links + picks.size
  proved require every node in picks { node < newest }
  claim result < newest

  starting_tickets = newest * model.links
  if ticket < starting_tickets {
    u32(ticket / model.links)
  } else {
    picks[ticket - starting_tickets]
  }
}

// Draws the edges that `next` would with these numbers, and stores their ends.
pub fn Walk.run(edit self, numbers: [u64], edit ends: [u64]) -> Run {
  require numbers.size <= ends.size
  claim identical(@model, old @model) and result.extends((old self).drawn(), @drawn(), ends)
  claim result.size <= numbers.size and result.size <= @undoable()

  if @newest <= @model.links { return Run {} }
  start = @picks.size
  size = min(numbers.size, @model.attached_count() - start) / 8 * 8
  @picks.grow_by(size, 0)
  @places.grow_to(size + lead, 0)
  draw_tickets(@model.links, start, numbers[..size], edit ends[..size], edit @places[..size])
  make_picks(@model, start, numbers, @places, edit ends[..size], edit @picks, edit @picked_by)
  spec added = ends[..size].map(word => edge_in(word, :attached))
  @attached = proof_only(@attached + added)
  (@newest, @linked) = progress(@model.links, @picks.size)
  Run { size, kind: :attached }
}

// Makes the picks from `start` on, whose tickets have been drawn.
inline fn make_picks(
  model: Hubs,
  start: Size,
  numbers: [u64],
  places: [u64],
  edit ends: [u64],
  edit picks: [u32],
  edit picked_by: [u32],
) {
  spec links = model.links
  proved require start + ends.size == picks.size and picker(links, picks.size) <= model.node_count
  proved require numbers.size >= ends.size and places.size >= ends.size + lead
  proved require are_by_pickers(links, start, ends)
  proved require are_valid(links, picks, start) and are_marked(links, picks, start, picked_by)
  claim picks[..start] == (old picks)[..start]
  claim are_valid(links, picks, picks.size) and are_marked(links, picks, picks.size, picked_by)
  claim every i in 0..ends.size { is_edge_of_pick(links, picks, start + i, ends[i]) }

  var done: Size = 0
  while done < ends.size {
    // Whichever way a pick is made, it's new to its newcomer, and is marked in its slot.
    invariant are_valid(links, picks, start + done)
      and are_marked(links, picks, start + done, picked_by)

    done += redeem_tickets(
      proof_only(model.links),
      start + done,
      places[done..],
      edit ends[done..],
      edit picks,
      edit picked_by,
    )
    if done < ends.size {
      (newest, _) = progress(model.links, start + done)
      low = pick(model, newest, picks[..start + done], picked_by, numbers[done])
      picked_by[slot_of(low, picked_by.size)] = u32(newest)
      picks[start + done] = low
      ends[done] = pack(low, u32(newest))
      done += 1
    }
  }
}

// Undoes the last few picks.
pub fn Walk.take_back(edit self, count: Size) {
  proved require 0 < count <= @undoable()
  claim identical(@model, old @model)
    and @drawn() == (old self).drawn()[..(old self).drawn().size - count]

  kept = @picks.size - count
  for node in @picks[kept..] { @picked_by[slot_of(node, @picked_by.size)] = 0 }
  @picks.truncate(kept)
  @attached = proof_only(@attached[..kept])
  (@newest, @linked) = progress(@model.links, kept)
  proof picker_at(@model.links, kept, @newest, @linked)
  mark(@picks[kept - @linked..], u32(@newest), edit @picked_by)
}

fn mark(nodes: [u32], newest: u32, edit picked_by: [u32]) {
  require picked_by.size >= 1
  claim every node in nodes { picked_by[slot_of(node, picked_by.size)] == newest }

  for node in nodes { picked_by[slot_of(node, picked_by.size)] = newest }
}

pub spec fn Hubs.allows(self, edge: Edge) -> Bool {
  edge.high < @node_count and edge.kind == if edge.high <= @links { :founding } else { :attached }
}

pub spec fn Hubs.must_link(self, pair: Pair) -> Bool { pair.high <= @links }

// Whether each newcomer has exactly `links` edges to earlier nodes.
pub spec fn Hubs.has_all_links(self, edges: [Edge]) -> Bool {
  every node in @links + 1..@node_count { edges.count(edge => edge.high == node) == @links }
}

spec fn Walk.has_founded(self, pair: Pair) -> Bool {
  pair.high <= @model.links
    and (pair.high < @newest or (pair.high == @newest and pair.low < @linked))
}

pub spec fn Walk.drawn(self) -> [Edge] { @founding + @attached }

pub spec fn Walk.is_over(self) -> Bool { @newest == @model.node_count }

pub spec fn Walk.undoable(self) -> Int { @picks.size }

proof fn picks_are_in_turn(links: Int, edges: [Edge], node: Int) {
  require 1 <= links < node, every i, edge in edges { edge.high == picker(links, i) }
  claim edges.count(edge => edge.high == node)
    == min(max(edges.size - (node - links - 1) * links, 0), links)

  if edges.size > 0 {
    last = edges.size - 1
    picks_are_in_turn(links, edges[..last], node)
  }
}

pub proof fn walk_keeps_its_rules(walk: Walk) {
  claim has_no_repeats(walk.drawn()) and every edge in walk.drawn() { walk.model.allows(edge) }
  claim every pair: Pair {
    if walk.is_over() and walk.model.must_link(pair) { has_edge(walk.drawn(), pair) }
  }

  claim if walk.is_over() { walk.model.has_all_links(walk.drawn()) }

  links = walk.model.links
  prove every node in links + 1..walk.model.node_count {
    not walk.is_over() or walk.drawn().count(edge => edge.high == node) == links
  } by {
    if walk.is_over() { picks_are_in_turn(links, walk.attached, node) }
  }
}
