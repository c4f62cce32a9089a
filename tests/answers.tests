// Compares everything that the package returns, and the numbers that it uses, with the plain
// version in plain.tests.

import planted { Edge, Pieces, Source }
import random
import ./helpers { Counting, Repeating, expect_good_additions }
import ./inputs { any_recipe, mixed_chances, model_of }
import ./plain { Caller, Recipe }

// Where the plain version's additions might join a chance of zero for no reason, it only says how
// many numbers they take.
fn expect_same_additions<S: Source>(recipe: Recipe, edges: [Edge], added: [Edge], edit source: S) {
  expected = plain.connecting_edges(recipe, edges, edit source)
  if plain.has_plain_additions(recipe) {
    expect added == expected
  } else {
    expect_good_additions(recipe, edges, added)
  }
}

fn expect_same_stream<S: Source + Copy>(recipe: Recipe, start: S, period: Int = Int.max_value()) {
  var plain_source = copy start, expected = Caller { period }
  plain.draw(recipe, edit expected, edit plain_source)

  model = model_of(recipe)
  var source = copy start, caller = Caller { period }
  var stream = model.stream(), pieces = Pieces.new(model.node_count())
  while stream.next(edit source) is some(edge) {
    pieces.add(edge)
    caller.receive(edge, edit source)
  }

  expect caller == expected and stream.next(edit source) is none
  expect pieces.count == plain.firsts(model.node_count(), expected.edges).size
  added = model.connecting_edges(pieces, edit source)
  expect_same_additions(recipe, expected.edges, added, edit plain_source)
  expect source.bits() == plain_source.bits()
}

fn expect_same_network<S: Source + Copy>(recipe: Recipe, start: S) {
  var plain_source = copy start, expected = Caller {}
  plain.draw(recipe, edit expected, edit plain_source)

  model = model_of(recipe)
  var source = copy start, network = model.generate(edit source)
  expect network.edges == expected.edges
  expect network.degrees() == plain.degrees(model.node_count(), expected.edges)

  expect network.piece_count() == plain.firsts(model.node_count(), expected.edges).size
  network.connect(edit source)
  drawn = expected.edges
  expect network.edges[..drawn.size] == drawn
  expect_same_additions(recipe, drawn, network.edges[drawn.size..], edit plain_source)
  expect network.degrees() == plain.degrees(model.node_count(), network.edges)
  expect model.labels().map(label => Int(label)) == plain.labels(recipe)
  expect source.bits() == plain_source.bits()
}

test "small networks are the plain ones, from a generator" (seed: u32, period: u8) {
  recipe = any_recipe()
  expect_same_stream(recipe, random.new(seed), Int(period) + 1)
  expect_same_network(recipe, random.new(seed))
}

test "small networks are the plain ones, from any numbers" (numbers: List<u64>, period: u8) {
  recipe = any_recipe()
  expect_same_stream(recipe, Repeating { numbers }, Int(period) + 1)
  expect_same_network(recipe, Repeating { numbers })
}

fn large_recipes() -> List<Recipe> {
  [
    :two_chances(List.filled(4, 10_000), 8e-4, 7e-5),
    :two_chances(List.filled(400, 100), 0.08, 5e-5),
    :two_chances(List.filled_by(20_000, community => community % 5), 0.9, 1e-4),
    :two_chances([1, 30_000, 30_000], 1e-4, 0.0),
    :two_chances(List.filled(300, 30), 1.0, 0.002),
    :two_chances([120_000], 1e-5, 0.0),
    :matrix(List.filled_by(50, community => community * 7 % 60), mixed_chances(50)),
    :hubs(40_000, 5),
    :hubs(100_000, 1),
    :hubs(2500, 60),
    :ring(40_000, 2, 2e-4),
    :ring(50_000, 0, 1e-4),
  ]
}

test "large networks are the plain ones" {
  set_time_limit(120s)
  recipe = large_recipes()[each(0..12)]
  expect_same_stream(recipe, random.new(1))
  expect_same_network(recipe, random.new(2))
}

test "large networks are the plain ones, from a source of the caller's own" {
  set_time_limit(120s)
  recipe = large_recipes()[each(1, 7, 10)]
  expect_same_stream(recipe, Counting { rng: random.new(3) })
  expect_same_network(recipe, Counting { rng: random.new(4) })
}

// Numbers are worked out 4096 at a time, and each newcomer here takes exactly one.
test "the generator is left in the right place when a network ends near the end of a block" {
  newcomers = 13 * 4096 + each(-1, 0, 1)
  expect_same_stream(:hubs(2 + newcomers, 1), random.new(8))
  expect_same_network(:hubs(2 + newcomers, 1), random.new(8))
}

test "a caller can take numbers from the generator between edges" {
  set_time_limit(120s)
  expect_same_stream(large_recipes()[each(1, 6, 7, 9)], random.new(5), period: each(1, 100, 45_001))
}

test "a stream can be copied, and its source swapped for another kind" {
  model = model_of(large_recipes()[each(1, 4, 7, 10)])
  var stream = model.stream(), rng = random.new(6), counting = Counting { rng: random.new(7) }
  var slow = model.stream(), slow_rng = Counting { rng }, slow_counting = copy counting
  for round in 0..3 {
    for _ in 0..9001 { expect stream.next(edit rng) == slow.next(edit slow_rng) }
    var twin = copy stream, twin_rng = copy rng
    for _ in 0..100 { _ = twin.next(edit twin_rng) }
    for _ in 0..=round {
      expect stream.next(edit counting) == slow.next(edit slow_counting)
    }
  }
}
