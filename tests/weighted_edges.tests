// Which edges are drawn, and added, in communities that have weights.

import planted { Edge, Model }
import random
import sim
import ./helpers {
  Counting, Outcome, Repeating, expect_frequencies, expect_good_additions, is_likely, is_simple,
  outcome_of, pairs_of, streamed,
}
import ./inputs { any_weighted_recipe, model_of }
import ./plain { Recipe }

fn edges_of(model: Model, seed: Int) -> List<Edge> {
  var rng = random.new(seed)
  model.generate(edit rng).edges
}

test "a pair inside a community is linked as often as its weights say" {
  scale = each(1.0, 10.0)
  model = planted.communities([3], 0.9375, 0.0).with_weights([scale, scale, 4.0 * scale])
  expect_frequencies(
    3,
    20_000,
    seed => edges_of(model, seed),
    (_, high) => {
      if high == 1 { 0.5 } else { 0.9375 }
    },
  )
}

test "a pair between communities is linked as often as its weights say, with or without a matrix" {
  chances = List.filled_by(3, a => List.filled_by(3, b => if a == b { 0.0 } else { 0.9375 }))
  bare = each(
    planted.communities([2, 0, 2], 0.0, 0.9375),
    planted.communities_by_matrix([2, 0, 2], chances),
  )
  model = bare.with_weights([1.0, 3.0, 5.0, 5.0])
  expect_frequencies(
    4,
    20_000,
    seed => edges_of(model, seed),
    (low, high) => {
      if low / 2 == high / 2 { 0.0 } else if low == 0 { 0.75 } else { 0.984375 }
    },
  )
}

test "with weights, pairs are linked independently" {
  model = planted.communities([2, 2], 0.4, 0.3).with_weights([1.0, 3.0, 3.0, 1.0])
  var rng = random.new(1), seen = [0; 64]
  pairs = [(0, 1), (0, 2), (0, 3), (1, 2), (1, 3), (2, 3)]
  for _ in 0..40_000 {
    linked = pairs_of(streamed(model, edit rng))
    var network = 0
    for at, pair in pairs {
      if linked.has(pair) { network += 1 << at }
    }

    seen[network] += 1
  }

  misses = [
    0.6.pow(0.75),
    0.7.pow(0.75),
    0.7.pow(0.25),
    0.7.pow(2.25),
    0.7.pow(0.75),
    0.6.pow(0.75),
  ]
  for network, count in seen {
    var chance = 1.0
    for at, miss in misses {
      chance *= if (network >> at) % 2 == 1 { 1.0 - miss } else { miss }
    }

    expect is_likely(count, 40_000, chance)
  }
}

test "nodes that are a million times lighter than a hub get their share" {
  // The second side has a hub in the middle of 100,000 light nodes.
  weights = List.filled_by(101_001, node => if node == 51_000 { 1e6 } else { 1.0 })
  model = planted.communities([1000, 100_001], 0.0, 1e-3).with_weights(weights)
  var rng = random.new(1)
  degrees = model.generate(edit rng).degrees()
  chance = plain.weighted_chance(1e-3, 100_001.0 / 1_100_000.0)
  expect degrees[51_000] == 1000
  expect is_likely(degrees[1000..51_000].sum(), 50_000_000, chance)
  expect is_likely(degrees[51_001..].sum(), 50_000_000, chance)
}

test "chances of 0 and 1 are exact, however extreme the weights" (numbers: List<u64>) {
  weights = [1e-300, 1e300, 1e308, 1e308]
  var source = Repeating { numbers }
  var inside = planted.communities([2, 2], 1.0, 0.0).with_weights(weights).generate(edit source)
  var across = planted.communities([2, 2], 0.0, 1.0).with_weights(weights).generate(edit source)
  expect inside.edges.size == 2 and pairs_of(inside.edges) == Set.of([(0, 1), (2, 3)])
  expect across.edges.size == 4
    and pairs_of(across.edges) == Set.of([(0, 2), (0, 3), (1, 2), (1, 3)])
  expect source.used == 0

  inside.connect(edit source)
  across.connect(edit source)
  expect inside.count_of(:added) == 1 and across.count_of(:added) == 0
}

test "any weights and any numbers keep the rules" (numbers: List<u64>) {
  recipe = any_weighted_recipe()
  labels = plain.labels(recipe)
  weights =
    labels.map(_ => sim.one_of([5e-324, 1e-300, 1e-18, 1.0, 1.0, 3.0, 1e300, F64.max_value()]))
  Outcome { drawn, added, .. } =
    outcome_of(model_of(recipe).with_weights(weights), Repeating { numbers })
  expect_good_additions(recipe, drawn, added)
  expect drawn.all(
    edge => edge.kind == if labels[edge.low] == labels[edge.high] { :within } else { :between }
  )

  linked = pairs_of(drawn)
  for high in 0..labels.size {
    for low in 0..high {
      chance = plain.chance_of(recipe, labels[low], labels[high])
      if chance == 0.0 or chance == 1.0 { expect linked.has((low, high)) == (chance == 1.0) }
    }
  }
}

fn expect_plain_edges(recipe: Recipe, weights: [F64], seed: Int) {
  model = model_of(recipe).with_weights(weights)
  var rng = random.new(seed), plain_rng = random.new(seed)
  expect model.generate(edit rng).edges == plain.draw_weighted(recipe, weights, edit plain_rng)
  expect rng.next() == plain_rng.next()
}

test "with weights, the edges are those that a visit to every pair gives" (seed: u32) {
  recipe = any_weighted_recipe()
  spread = sim.one_of([1.001, 10.0, 1e6, 1e12])
  var rng = random.stream(u64(seed), 1)
  expect_plain_edges(recipe, plain.labels(recipe).map(_ => spread.pow(rng.float())), seed)
}

test "a large network with weights has the edges that a visit to every pair gives, streamed or whole" {
  set_time_limit(120s)
  chances: List<List<F64>> = [[0.2, 1e-3, 1.0], [1e-3, 0.1, 0.0], [1.0, 0.0, 1.0]]
  recipe = each(Recipe.two_chances([900, 700], 0.2, 0.01), Recipe.matrix([700, 800, 60], chances))
  var rng = random.new(1)
  weights = planted.power_law_weights(plain.labels(recipe).size, 2.5, 1000.0, edit rng)
  expect_plain_edges(recipe, weights, 2)
  expect outcome_of(model_of(recipe).with_weights(weights), rng).drawn.size > 60_000
}

test "two sides with weights stay two sides" {
  weights = List.filled_by(600, node => F64(1 + node % 10))
  model = planted.communities([300, 300], within: 0.0, between: 0.002).with_weights(weights)
  Outcome { drawn, added, .. } = outcome_of(model, random.new(each(1..=20)))
  expect added.size > 0 and (drawn + added).all(edge => edge.low < 300 <= edge.high)
  expect plain.firsts(600, drawn + added).size == 1
}

test "an edge takes one number, and a node or a community at most one more" {
  var source = Counting { rng: random.new(1) }
  weights = planted.power_law_weights(30_000, 1.5, 1e6, edit source.rng)
  model =
    planted.communities(each([30_000], List.filled(10_000, 3)), 1e-4, 1e-4).with_weights(weights)
  edges = streamed(model, edit source)
  expect is_simple(30_000, edges) and edges.size < source.used <= edges.size + 30_000
}
