// The expected counts of communities that have weights.

import planted { Model }
import random
import sim
import ./inputs { any_weighted_recipe, model_of }
import ./plain

fn is_close(found: F64, expected: F64) -> Bool { found.is_near(expected, 1e-6 * expected) }

fn expect_totals(model: Model, within: F64, between: F64) {
  expect is_close(model.expected_edges_of(:within), within)
  expect is_close(model.expected_edges_of(:between), between)
  expect is_close(model.expected_edges(), within + between)
}

test "one community's count follows its weights" {
  scale = each(1.0, 10.0)
  model = planted.communities([3], 0.9375, 0.0).with_weights([scale, scale, 4.0 * scale])
  expect_totals(model, within: 2.375, between: 0.0)
}

test "the count between two communities follows their weights, from two chances or from a matrix" {
  chances = List.filled_by(3, a => List.filled_by(3, b => if a == b { 0.0 } else { 0.9375 }))
  bare = each(
    planted.communities([2, 0, 2], 0.0, 0.9375),
    planted.communities_by_matrix([2, 0, 2], chances),
  )
  model = bare.with_weights([1.0, 3.0, 5.0, 5.0])
  expect_totals(model, within: 0.0, between: 3.46875)
  for a in 0..3 {
    for b in 0..3 {
      expect is_close(
        model.expected_edges_between(a, b),
        if (a - b).abs() == 2 { 3.46875 } else { 0.0 },
      )
    }
  }
}

test "chances of 0 and 1 have exact counts, however extreme the weights" {
  weights = [1e-300, 1e300, 1e308, 1e308]
  expect planted.communities([2, 2], 1.0, 0.0).with_weights(weights).expected_edges() == 2.0
  expect planted.communities([2, 2], 0.0, 1.0).with_weights(weights).expected_edges() == 4.0
}

test "with weights, each expected count is the sum of its pairs' chances" (seed: u32) {
  recipe = any_weighted_recipe()
  labels = plain.labels(recipe)
  spread = sim.one_of([1.001, 3.0, 100.0, 1e6, 1e40])
  var rng = random.new(seed)
  weights = labels.map(_ => spread.pow(rng.float()))
  scaled = plain.scaled_weights(recipe, weights)

  var sums = [[0.0; 5]; 5], within = 0.0, between = 0.0
  for high in 0..labels.size {
    for low in 0..high {
      (a, b) = (labels[low], labels[high])
      bare_chance = plain.chance_of(recipe, a, b) else panic("it has communities")
      chance = plain.weighted_chance(bare_chance, scaled[low] * scaled[high])
      sums[a][b] += chance
      if a == b { within += chance } else { between += chance }
    }
  }

  model = model_of(recipe).with_weights(weights)
  expect_totals(model, within, between)
  for a in 0..model.community_count() {
    for b in 0..model.community_count() {
      expect is_close(model.expected_edges_between(a, b), sums[min(a, b)][max(a, b)])
    }
  }
}

test "a small count isn't lost beside a large one" {
  // A hub has nearly all of the weight, and far more with itself than with the others.
  hub = planted.communities([3], 0.5, 0.0).with_weights([1e-20, 1.0, 1e-20])
  expect_totals(hub, within: 2.0 * 9e-20 * 2.0.ln(), between: 0.0)

  // The chance between would give far more edges if it also applied inside the large community.
  weights = List.filled_by(100_001, node => F64(1 + 2 * (node % 2)))
  lopsided = planted.communities([100_000, 1], 0.0, 0.75).with_weights(weights)
  expect_totals(lopsided, within: 0.0, between: 50_000.0 * (0.5 + 0.875))
}

test "a dense network's counts don't take a step for each edge" {
  weights = List.filled_by(200_000, node => F64(1 + 2 * (node % 2)))
  model = planted.communities([200_000], 0.9375, 0.0).with_weights(weights)
  alike = 100_000.0 * 99_999.0 / 2.0
  expect_totals(model, within: alike * (0.5 + 511.0 / 512.0) + 1e10 * 0.875, between: 0.0)
}

// Without its weights, this network would be far too large for memory.
test "a hub that makes a dense model sparse is drawn whole" {
  weights = List.filled_by(300_000, node => if node == 7 { 1e15 } else { 1.0 })
  model = planted.communities([300_000], 0.9, 0.0).with_weights(weights)
  var rng = random.new(1)
  edges = model.generate(edit rng).edges
  expect model.expected_edges().is_near(62.0, 1.0) and (edges.size - 62).abs() < 40
  expect edges.all(edge => edge.low == 7 or edge.high == 7)
}
