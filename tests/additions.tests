// Which pairs get the additions, in communities that have a chance of zero.

import planted { Edge, Model, Network, Pieces }
import random
import sim
import ./helpers { Repeating, expect_good_additions, model_of }
import ./plain { Recipe }

// This is above zero, but draws nothing at these sizes.
const tiny = 1e-15

fn connected(model: Model, seed: Int) -> Network {
  var rng = random.new(seed), network = model.generate(edit rng)
  network.connect(edit rng)
  network
}

// Returns the two communities of each addition, sorted.
fn joined_by(model: Model, seed: Int) -> List<(Size, Size)> {
  added = connected(model, seed).edges.filter(edge => edge.kind == :added)
  added.map(edge => (model.community_of(edge.low), model.community_of(edge.high))).sorted()
}

test "two sides stay two sides" {
  model = planted.communities([300, 300], within: 0.0, between: 0.002)
  expect joined_by(model, 1) == List.filled(410, (Size(0), Size(1)))
}

fn chain() -> List<List<F64>> { [[1.0, tiny, 0.0], [tiny, 1.0, tiny], [0.0, tiny, 1.0]] }

test "a chain of communities is joined link by link" {
  model = planted.communities_by_matrix([10, 10, 10], chain())
  for seed in 1..=1000 { expect joined_by(model, seed) == [(0, 1), (1, 2)] }
}

test "a later community can be the bridge between two earlier ones" {
  chances: List<List<F64>> = [[1.0, 0.0, tiny], [0.0, 1.0, tiny], [tiny, tiny, 1.0]]
  model = planted.communities_by_matrix([10, 10, 10], chances)
  for seed in 1..=1000 { expect joined_by(model, seed) == [(0, 2), (1, 2)] }
}

test "an empty community is no bridge" (seed: u32) {
  expect joined_by(planted.communities_by_matrix([10, 0, 10], chain()), seed) == [(0, 2)]
}

test "a chance of zero is joined where there's no other way" (seed: u32) {
  chances: List<List<F64>> = [[0.0, tiny, 0.0], [tiny, 0.0, 0.0], [0.0, 0.0, 0.0]]
  joined = joined_by(planted.communities_by_matrix([3, 3, 2], chances), seed)
  expect joined.size == 7
  expect joined.count(ends => ends == (0, 1)) == 5 and joined.count(ends => ends.1 == 2) == 2
}

test "the smallest chance above zero is allowed, and minus zero isn't" {
  expect joined_by(planted.communities([2, 2], -0.0, 5e-324), 1) == [(0, 1), (0, 1), (0, 1)]
}

fn any_communities() -> Recipe {
  sizes = List.filled_by(Sim.below(8), _ => sim.one_of([0, 1, 1, 2, 3, Sim.below(12)]))
  zeros = Sim.below(12)
  if zeros == 0 { return :two_chances(sizes, any_chance(2), any_chance(2)) }
  lower = List.filled_by(sizes.size, a => List.filled_by(a + 1, _ => any_chance(zeros - 1)))
  count = sizes.size
  :matrix(
    sizes,
    List.filled_by(count, a => List.filled_by(count, b => lower[max(a, b)][min(a, b)])),
  )
}

fn any_chance(zeros: Int) -> F64 { sim.one_of(List.filled(zeros, 0.0) + [tiny, tiny, 0.1, 1.0]) }

test "additions keep the rules, streamed or whole, whatever the numbers" (
  seed: u32,
  numbers: List<u64>,
) {
  for _ in 0..10 {
    recipe = any_communities()
    model = model_of(recipe)
    var rng = random.new(seed), network = model.generate(edit rng)
    var pieces = Pieces.new(model.node_count())
    for edge in network.edges { pieces.add(edge) }

    var source = Repeating { numbers }, same_source = Repeating { numbers }
    drawn = network.edges
    added = model.connecting_edges(pieces, edit source)
    expect_good_additions(recipe, drawn, added)
    network.connect(edit same_source)
    expect network.edges == drawn + added
    expect source.used == added.size and same_source.used == added.size
  }
}
