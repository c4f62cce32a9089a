// Which pairs get the additions, in communities that have a chance of zero.

import planted { Edge, Model, Network, Pieces }
import random
import sim
import ./helpers { Repeating, expect_good_additions, is_likely, pieces_of }
import ./inputs { any_communities, model_of, symmetric, tiny }

fn connected(model: Model, seed: Int) -> Network {
  var rng = random.new(seed), network = model.generate(edit rng)
  network.connect(edit rng)
  network
}

// Returns the two communities of each addition, sorted.
fn joined_by(model: Model, seed: Int) -> List<(Size, Size)> {
  added = connected(model, seed).edges.filter(edge => edge.kind == :added)
  added.map(edge => (model.community_of(edge.low), model.community_of(edge.high))).sorted()
}

test "two sides stay two sides" {
  model = planted.communities([300, 300], within: 0.0, between: 0.002)
  expect joined_by(model, 1) == List.filled(410, (Size(0), Size(1)))
}

fn chain() -> List<List<F64>> { [[1.0, tiny, 0.0], [tiny, 1.0, tiny], [0.0, tiny, 1.0]] }

test "a chain of communities is joined link by link" {
  model = planted.communities_by_matrix([10, 10, 10], chain())
  for seed in 1..=1000 { expect joined_by(model, seed) == [(0, 1), (1, 2)] }
}

test "a later community can be the bridge between two earlier ones" {
  chances: List<List<F64>> = [[1.0, 0.0, tiny], [0.0, 1.0, tiny], [tiny, tiny, 1.0]]
  model = planted.communities_by_matrix([10, 10, 10], chances)
  for seed in 1..=1000 { expect joined_by(model, seed) == [(0, 2), (1, 2)] }
}

test "an empty community is no bridge" (seed: u32) {
  expect joined_by(planted.communities_by_matrix([10, 0, 10], chain()), seed) == [(0, 2)]
}

test "a chance of zero is joined where there's no other way" (seed: u32) {
  chances: List<List<F64>> = [[0.0, tiny, 0.0], [tiny, 0.0, 0.0], [0.0, 0.0, 0.0]]
  joined = joined_by(planted.communities_by_matrix([3, 3, 2], chances), seed)
  expect joined.size == 7
  expect joined.count(ends => ends == (0, 1)) == 5 and joined.count(ends => ends.1 == 2) == 2
}

test "the smallest chance above zero is allowed, and minus zero isn't" {
  expect joined_by(planted.communities([2, 2], -0.0, 5e-324), 1) == [(0, 1), (0, 1), (0, 1)]
}

test "additions keep the rules, streamed or whole, whatever the numbers" (
  seed: u32,
  numbers: List<u64>,
) {
  for _ in 0..10 {
    recipe = any_communities()
    model = model_of(recipe)
    var rng = random.new(seed), network = model.generate(edit rng)
    pieces = pieces_of(model.node_count(), network.edges)

    var source = Repeating { numbers }, same_source = Repeating { numbers }
    drawn = network.edges
    added = model.connecting_edges(pieces, edit source)
    expect_good_additions(recipe, drawn, added)
    network.connect(edit same_source)
    expect network.edges == drawn + added
    expect source.used == added.size and same_source.used == added.size
  }
}

// Returns the most edges that a node has, and the most steps that it takes to reach one from
// node 0.
fn spread_of(network: Network) -> (Int, Int) {
  var neighbors = List.filled(network.model.node_count(), List<u32>())
  for edge in network.edges {
    neighbors[edge.low].push(edge.high)
    neighbors[edge.high].push(edge.low)
  }

  var seen = Set.of([u32(0)]), furthest: List<u32> = [0], steps = -1
  while not furthest.is_empty() {
    furthest = furthest.flat_map(node => neighbors[node]).filter(node => seen.add(node))
    steps += 1
  }

  (network.degrees().max() else 0, steps)
}

test "additions between two sides make no hub and no long path" {
  model = planted.communities([1000, 1000], within: 0.0, between: tiny)
  seed = each(1..=20)
  expect joined_by(model, seed) == List.filled(1999, (Size(0), Size(1)))
  (degree, steps) = spread_of(connected(model, seed))
  expect degree <= 40 and steps <= 100
}

fn linked_where(sizes: [Int], may_link: fn(Int, Int) -> Bool) -> Model {
  chances = symmetric(sizes.size, (a, b) => if may_link(a, b) { tiny } else { 0.0 })
  planted.communities_by_matrix(sizes, chances)
}

// In each of these, a tempting way to pick the hosts would give one node hundreds of edges.
fn lopsided_models() -> List<Model> {
  ones = List.filled(400, 1)
  [
    planted.communities([1, 1000, 1000], within: 0.0, between: tiny),
    planted.communities(List.filled(2000, 1), within: 0.0, between: tiny),
    linked_where([1, 1000, 1000], (a, b) => b == a + 1),
    linked_where([1000, 1, 1000], (a, b) => a != b),
    linked_where([400] + ones, (a, b) => a == 0 and b != 0),
    linked_where(ones + [400], (a, b) => b == 400),
    linked_where([1] + ones + [400], (a, b) => if a == 0 { 1 <= b <= 400 } else { b == 401 }),
    linked_where(List.filled(400, 5), (a, b) => (a + b) % 2 == 1),
  ]
}

test "additions between communities of very different sizes make no hub and no long path" {
  set_time_limit(120s)
  model = lopsided_models()[each(0..8)]
  for seed in 1..=3 {
    (degree, steps) = spread_of(connected(model, seed))
    expect degree <= 40 and steps <= 100
  }
}

// Puts a core, which may be linked with them all, at the place `core` in a chain of communities.
fn chain_with_core(sizes: [Int], to_next: F64, core: Int, core_size: Int, to_core: F64) -> Model {
  chances = List.filled_by(sizes.size + 1, a => List.filled_by(sizes.size + 1, b => {
    if a == b { return 0.0 }
    if a == core or b == core { return to_core }
    if (a - Int(a > core) - (b - Int(b > core))).abs() == 1 { to_next } else { 0.0 }
  }))

  planted.communities_by_matrix(sizes[..core] + [core_size] + sizes[core..], chances)
}

fn expect_spread(network: Network, most_edges: Int, most_steps: Int) {
  (degree, steps) = spread_of(network)
  expect degree <= most_edges and steps <= most_steps and network.piece_count() == 1

  labels = network.labels()
  for edge in network.edges {
    expect network.model.expected_edges_between(labels[edge.low], labels[edge.high]) > 0.0
  }
}

test "the core of a sparse chain gets no hubs" {
  set_time_limit(120s)
  core = each(1000, 0, 500)
  model = chain_with_core(List.filled(1000, 100), 0.005, core, core_size: 100, to_core: 0.00001)
  for seed in 1..=5 {
    network = connected(model, seed)
    expect_spread(network, most_edges: 40, most_steps: 200)
    if core == 1000 and seed == 1 {
      expect network.count_of(:between) == 49_896 and network.count_of(:added) == 50_324
    }
  }
}

test "a chain with a core and no drawn edges gets no hub and no long path" {
  set_time_limit(120s)
  (size, core_size, most_edges) = each((1000, 10, 80), (100, 100, 40))
  model = chain_with_core(List.filled(400, size), tiny, each(400, 0, 200), core_size, tiny)
  network = connected(model, each(1..=5))
  expect network.count_of(:added) == 400 * size + core_size - 1
  expect_spread(network, most_edges, most_steps: 100)
}

test "a hub that the chances force is still made" {
  network = connected(planted.communities([1, 1000], within: 0.0, between: tiny), 1)
  expect network.count_of(:added) == 1000 and network.edges.all(edge => edge.low == 0)
}

type Layout = chain | band | grid | tree | pairs

fn Layout.has_link(self, a: Int, b: Int) -> Bool {
  match self {
    :chain => b == a + 1
    :band => b <= a + 4
    :grid => b == a + 5 or (b == a + 1 and b % 5 != 0)
    :tree => a == (b - 1) / 2
    :pairs => a / 2 == b / 2
  }
}

// Numbers the communities at random. `chance_of` gets their places in `sizes`, the lower first.
fn in_any_order(sizes: [Int], seed: Int, chance_of: fn(Int, Int) -> F64) -> Model {
  // A layout's own order is the hardest, so it's often kept, but for where it starts.
  start = Sim.below(sizes.size)
  var rng = random.new(seed), order = List.filled_by(sizes.size, at => (start + at) % sizes.size)
  if Sim.below(3) == 1 { rng.shuffle(edit order) }
  if Sim.below(2) == 1 { order.reverse() }
  chances = order.map(a => order.map(b => chance_of(min(a, b), max(a, b))))
  planted.communities_by_matrix(order.map(at => sizes[at]), chances)
}

test "with a core, no layout of communities gets a hub or a long path" (layout: Layout, seed: u32) {
  mix = sim.one_of<List<Int>>([[60], [1], [60, 20, 60]])
  cores = sim.one_of<List<Int>>([[60], [3000], [20, 20, 20], List.filled(60, 1)])
  (own, cores_own) = (sim.one_of([0.0, tiny]), sim.one_of([0.0, tiny]))
  model = in_any_order(List.filled_by(300, at => mix[at % mix.size]) + cores, seed, (a, b) => {
    if a == b {
      return if a < 300 { own } else { cores_own }
    }

    if a < 300 and (b >= 300 or layout.has_link(a, b)) { tiny } else { 0.0 }
  })

  expect_spread(connected(model, seed), most_edges: 50, most_steps: 80)
}

// Here nearly every addition is inside a community, and joins pieces that reach into others.
test "with a core, communities that drawn edges already link get no hub and no long path" (
  layout: Layout,
  seed: u32,
) {
  model = in_any_order(List.filled(300, 50) + [200], seed, (a, b) => {
    if a == b { return tiny }
    if b == 300 { return 1e-4 }
    if layout.has_link(a, b) { 0.002 } else { 0.0 }
  })

  expect_spread(connected(model, seed), most_edges: 40, most_steps: 150)
}

test "each node of a community is as likely to get another community's addition" {
  model = linked_where([5, 1, 1], (a, b) => a == 0 and b <= 1)
  var rng = random.new(3), seen = [0; 5]
  for _ in 0..4000 {
    for edge in model.connecting_edges(Pieces.new(7), edit rng) {
      if edge.high == 5 { seen[edge.low] += 1 }
    }
  }

  for count in seen { expect is_likely(count, 4000, 0.2) }
}

test "an edge of the caller's own can be a bridge between communities that are never linked" {
  model = planted.communities_by_matrix([1, 2], [[0.0, 0.0], [0.0, tiny]])
  var rng = random.new(1), pieces = Pieces.new(3)
  pieces.add(Edge { low: 0, high: 2, kind: :added })
  expect model.connecting_edges(pieces, edit rng) == [Edge { low: 1, high: 2, kind: :added }]
}

test "additions keep the rules whatever edges made the pieces" (numbers: List<u64>) {
  for _ in 0..10 {
    recipe = any_communities()
    model = model_of(recipe)
    var edges = List<Edge>()
    for high in 1..model.node_count() {
      if Sim.below(3) != 0 { continue }
      edges.push(Edge { low: u32(Sim.below(high)), high: u32(high), kind: :added })
    }

    pieces = pieces_of(model.node_count(), edges)
    var source = Repeating { numbers }
    expect_good_additions(recipe, edges, model.connecting_edges(pieces, edit source))
  }
}

// This would run out of time if each community that's left then looked at all the others.
test "connecting many communities stops once there's one piece" {
  model = planted.communities(List.filled(200_000, 1), within: 0.0, between: tiny)
  var rng = random.new(1), pieces = Pieces.new(200_000)
  for high in 2..200_000 { pieces.add(Edge { low: 1, high: u32(high), kind: :between }) }
  added = model.connecting_edges(pieces, edit rng)
  expect added.size == 1 and added[0].low == 0 and added[0].kind == :added
}

test "many communities whose chances are all zero are cheap, even with a bridge" {
  model = planted.communities(List.filled(200_000, 1), within: 0.0, between: 0.0)
  var rng = random.new(1), pieces = Pieces.new(200_000)
  pieces.add(Edge { low: 0, high: 1, kind: :added })
  expect model.connecting_edges(pieces, edit rng).size == 199_998
}
