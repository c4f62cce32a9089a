// A slow version of drawing, weights, connecting and shuffling, written as plainly as it can be. A
// seed has to give the network that it gives here, so this shares no code with the package. For the
// additions that have to avoid a chance of zero, it only says how well they can do.

import planted { Edge, Kind, Source }
import random

pub type Recipe =
  | two_chances(List<Int>, F64, F64)
  | matrix(List<Int>, List<List<F64>>)
  | hubs(Int, Int)
  | ring(Int, Int, F64)

// Takes a stream's edges. After every `period` of them, it takes a number for its own use from the
// same source, as it might for a weight.
pub data Caller { period: Int = Int.max_value(), edges: List<Edge> = [], numbers: List<u64> = [] }

pub fn Caller.receive<S: Source>(edit self, edge: Edge, edit source: S) {
  @edges.push(edge)
  if @edges.size % @period == 0 { @numbers.push(source.bits()) }
}

pub fn draw<S: Source>(recipe: Recipe, edit caller: Caller, edit source: S) {
  match recipe {
    :two_chances(sizes, within, between) => {
      var start = 0
      for size in sizes {
        across((0, start), (start, size), between, edit caller, edit source)
        among((start, size), 0, pair_count(size), within, :within, edit caller, edit source)
        start += size
      }
    }
    :matrix(sizes, chances) => {
      var start = 0
      for a, size in sizes {
        var earlier = 0
        for b in 0..a {
          across((earlier, sizes[b]), (start, size), chances[b][a], edit caller, edit source)
          earlier += sizes[b]
        }

        among((start, size), 0, pair_count(size), chances[a][a], :within, edit caller, edit source)
        start += size
      }
    }
    :hubs(node_count, links) => grow(node_count, links, edit caller, edit source)
    :ring(size, reach, chance) => {
      near = min(reach * size, pair_count(size))
      among((0, size), 0, near, 1.0, :neighbor, edit caller, edit source)
      among((0, size), near, pair_count(size), chance, :shortcut, edit caller, edit source)
    }
  }
}

fn pair_count(size: Int) -> Int { size * (size - 1) / 2 }

fn below(bits: u64, count: Int) -> Int { Int((i128(bits) * count) >> 64) }

pub fn gap(bits: u64, chance: F64) -> Int? {
  (((F64(Int(bits >> 12)) + 0.5) * F64.epsilon()).ln() / (-chance).log1p()).to_int()
}

// Returns the number of the next pair that's linked, from `at` up to `end`.
fn next_link<S: Source>(at: Int, end: Int, chance: F64, edit source: S) -> Int? {
  if at == end or chance == 0.0 { return none }
  if chance == 1.0 { return at }
  skipped = try gap(source.bits(), chance)
  if skipped < end - at { at + skipped } else { none }
}

// Each run of nodes is given by its start and its size.
fn across<S: Source>(
  lows: (Int, Int),
  highs: (Int, Int),
  chance: F64,
  edit caller: Caller,
  edit source: S,
) {
  var at = 0
  while next_link(at, lows.1 * highs.1, chance, edit source) is some(index) {
    (low, high) = (u32(lows.0 + index % lows.1), u32(highs.0 + index / lows.1))
    caller.receive(Edge { low, high, kind: :between }, edit source)
    at = index + 1
  }
}

fn among<S: Source>(
  nodes: (Int, Int),
  first: Int,
  end: Int,
  chance: F64,
  kind: Kind,
  edit caller: Caller,
  edit source: S,
) {
  (start, size) = nodes
  var at = first
  while next_link(at, end, chance, edit source) is some(index) {
    (a, b) = (u32(start + index % size), u32(start + (index % size + index / size + 1) % size))
    caller.receive(Edge { low: min(a, b), high: max(a, b), kind }, edit source)
    at = index + 1
  }
}

fn grow<S: Source>(node_count: Int, links: Int, edit caller: Caller, edit source: S) {
  var picks = List<Int>(), linked_by = List.filled(node_count, 0)
  for high in 1..=links {
    for low in 0..high {
      caller.receive(Edge { low: u32(low), high: u32(high), kind: :founding }, edit source)
    }
  }

  for high in links + 1..node_count {
    tickets = high * links + picks.size
    for _ in 0..links {
      bits = source.bits()
      var low = holder(below(bits, tickets), high, links, picks)
      var retries = random.stream(bits, picks.size)
      while linked_by[low] == high { low = holder(retries.below(tickets), high, links, picks) }
      linked_by[low] = high
      picks.push(low)
      caller.receive(Edge { low: u32(low), high: u32(high), kind: :attached }, edit source)
    }
  }
}

fn holder(ticket: Int, newest: Int, links: Int, picks: [Int]) -> Int {
  if ticket < newest * links { ticket / links } else { picks[ticket - newest * links] }
}

pub fn labels(recipe: Recipe) -> List<Int> {
  match recipe {
    :two_chances(sizes, _, _) | :matrix(sizes, _) => {
      var found = List<Int>()
      for community, size in sizes { found.grow_by(size, community) }
      found
    }
    :hubs(size, _) | :ring(size, _, _) => List.filled(size, 0)
  }
}

pub fn degrees(node_count: Int, edges: [Edge]) -> List<Int> {
  var counts = List.filled(node_count, 0)
  for edge in edges {
    counts[edge.low] += 1
    counts[edge.high] += 1
  }

  counts
}

// Returns the lowest node of each piece, in order.
pub fn firsts(node_count: Int, edges: [Edge]) -> List<Int> {
  var parents = List.filled_by(node_count, node => node)
  for edge in edges {
    (a, b) = (root(edit parents, edge.low), root(edit parents, edge.high))
    parents[max(a, b)] = min(a, b)
  }

  List.filled_by(node_count, node => node).filter(node => parents[node] == node)
}

fn root(edit parents: [Int], start: Int) -> Int {
  var node = start
  while parents[node] != node {
    parents[node] = parents[parents[node]]
    node = parents[node]
  }

  node
}

// The chance of a link between two communities, or inside one. Hubs and rings have no such chance.
pub fn chance_of(recipe: Recipe, a: Int, b: Int) -> F64? {
  match recipe {
    :two_chances(_, within, between) => if a == b { within } else { between }
    :matrix(_, chances) => chances[a][b]
    :hubs(_, _) | :ring(_, _, _) => none
  }
}

pub fn scaled_weights(recipe: Recipe, weights: [F64]) -> List<F64> {
  community = labels(recipe)
  var totals = Map<Int, F64>(), sizes = Map<Int, Int>()
  for node, weight in weights {
    totals.get_or_insert(community[node], 0.0) += weight
    sizes.increment(community[node])
  }

  List.filled_by(weights.size, node => {
    weights[node] / totals[community[node]] * F64(sizes[community[node]])
  })
}

// 1 - (1 - chance)^product, in a form that stays accurate when that's small.
pub fn weighted_chance(chance: F64, product: F64) -> F64 {
  if chance == 1.0 { 1.0 } else { -(product * (-chance).log1p()).expm1() }
}

// Draws communities whose weights aren't all equal, and visits every pair to do it.
pub fn draw_weighted<S: Source>(recipe: Recipe, weights: [F64], edit source: S) -> List<Edge> {
  (sizes, is_matrix) = match recipe {
    :two_chances(sizes, _, _) => (sizes, false)
    :matrix(sizes, _) => (sizes, true)
    :hubs(_, _) | :ring(_, _, _) => panic("only communities have weights")
  }

  scaled = scaled_weights(recipe, weights)
  var caller = Caller {}, start = 0
  for a, size in sizes {
    var earlier = 0
    for b in 0..if is_matrix { a } else { min(a, 1) } {
      lows = (earlier, if is_matrix { sizes[b] } else { start })
      chance = chance_of(recipe, a, b) else panic("it has communities")
      visit_pairs(lows, (start, size), chance, scaled, :between, edit caller, edit source)
      earlier += sizes[b]
    }

    own = chance_of(recipe, a, a) else panic("it has communities")
    if own == 1.0 {
      among((start, size), 0, pair_count(size), own, :within, edit caller, edit source)
    } else {
      for row in 0..size {
        visit_pairs((start, row), (start + row, 1), own, scaled, :within, edit caller, edit source)
      }
    }

    start += size
  }

  caller.edges
}

// A pair is linked once the chance of having missed it, and all since the last edge, is down to a
// random fraction.
fn visit_pairs<S: Source>(
  lows: (Int, Int),
  highs: (Int, Int),
  chance: F64,
  scaled: [F64],
  kind: Kind,
  edit caller: Caller,
  edit source: S,
) {
  if chance == 0.0 { return }
  var limit: F64? = none, log_of_missing = 0.0
  for high in highs.0..highs.0 + highs.1 {
    for low in lows.0..lows.0 + lows.1 {
      if chance < 1.0 {
        if limit is none {
          limit = ((F64(Int(source.bits() >> 12)) + 0.5) * F64.epsilon()).ln()
        }

        log_of_missing += scaled[low] * scaled[high] * (-chance).log1p()
        if limit is some(least) and log_of_missing >= least { continue }
      }

      caller.receive(Edge { low: u32(low), high: u32(high), kind }, edit source)
      (limit, log_of_missing) = (none, 0.0)
    }
  }
}

// The fewest pairs of chance zero that could connect these edges' pieces: as many as it would still
// take if every other pair were linked.
pub fn fewest_zero_pairs(recipe: Recipe, edges: [Edge]) -> Int {
  community = labels(recipe)
  var linked = copy edges
  for high in 0..community.size {
    for low in 0..high {
      if chance_of(recipe, community[low], community[high]) != 0.0 {
        linked.push(Edge { low: u32(low), high: u32(high), kind: :added })
      }
    }
  }

  max(firsts(community.size, linked).size - 1, 0)
}

// Whether a model has to get just the additions that `connecting_edges` gives. It does unless it
// has both a chance of zero and a chance above zero between two communities.
pub fn has_plain_additions(recipe: Recipe) -> Bool {
  match recipe {
    :two_chances(sizes, within, between) => within != 0.0 or between == 0.0 or sizes.size < 2
    :matrix(_, chances) => {
      var has_zero = false, has_link = false
      for a, row in chances {
        for b, chance in row {
          if chance == 0.0 { has_zero = true } else if a != b { has_link = true }
        }
      }

      not (has_zero and has_link)
    }
    :hubs(_, _) | :ring(_, _, _) => true
  }
}

pub fn connecting_edges<S: Source>(recipe: Recipe, edges: [Edge], edit source: S) -> List<Edge> {
  community = labels(recipe)
  var added = List<Edge>()
  for node in firsts(community.size, edges) {
    if node == 0 { continue }
    start = community.partition_point(label => label < community[node])
    lowest = if start < node { start } else { 0 }
    low = lowest + below(source.bits(), node - lowest)
    added.push(Edge { low: u32(low), high: u32(node), kind: :added })
  }

  added
}

// Returns the number that each node of a shuffled network was drawn with, and the network's edges.
pub fn shuffled<S: Source>(
  node_count: Int,
  edges: [Edge],
  edit source: S,
) -> (List<Int>, List<Edge>) {
  drawn = random_order(node_count, edit source)
  current = Map.of(List.filled_by(node_count, node => node), node => (drawn[node], u32(node)))
  moved = random_order(edges.size, edit source).map(at => {
    (a, b) = (current[Int(edges[at].low)], current[Int(edges[at].high)])
    Edge { low: min(a, b), high: max(a, b), kind: edges[at].kind }
  })

  (drawn, moved)
}

// Draws the numbers from a hat, and fills the last place first.
fn random_order<S: Source>(count: Int, edit source: S) -> List<Int> {
  var hat = List.filled_by(count, number => number), picked = List<Int>()
  while hat.size > 1 { picked.push(hat.swap_remove(below(source.bits(), hat.size))) }
  hat + picked.reversed()
}
