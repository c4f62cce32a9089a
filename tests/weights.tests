// Giving a model weights, and reading them back.

import planted { Model }
import random

fn scaled(model: Model) -> List<F64> {
  List.filled_by(model.node_count(), node => model.scaled_weight_of(node))
}

fn weighted(sizes: [Int], weights: [F64]) -> Model {
  planted.communities(sizes, 0.5, 0.1).with_weights(weights)
}

test "each community's weights are scaled to average 1" {
  expect scaled(weighted([3], [1.0, 1.0, 4.0])) == [0.5, 0.5, 2.0]
  expect scaled(weighted([3], [10.0, 10.0, 40.0])) == [0.5, 0.5, 2.0]
  expect scaled(weighted([2, 0, 2], [1.0, 3.0, 5.0, 5.0])) == [0.5, 1.5, 1.0, 1.0]
}

test "even the largest and smallest weights are scaled to average 1" {
  expect scaled(weighted([2, 2], [1e-300, 1e300, 1e308, 1e308])) == [0.0, 2.0, 1.0, 1.0]
  expect scaled(weighted([3], [5e-324, 5e-324, 2e-323])) == [0.5, 0.5, 2.0]
}

test "without weights, each scaled weight is 1" {
  model = each(planted.communities([2, 3], 0.5, 0.1), planted.hubs(5, 2), planted.ring(5, 1, 0.1))
  expect scaled(model) == List.filled(5, 1.0)
}

test "new weights replace the old ones, and leave the first model as it was" {
  first = weighted([2, 1], [1.0, 3.0, 9.0])
  expect scaled(first.with_weights([7.0, 1.0, 2.0])) == [1.75, 0.25, 1.0]
  expect scaled(first.with_weights([7.0, 7.0, 2.0])) == [1.0, 1.0, 1.0]
  expect scaled(first) == [0.5, 1.5, 1.0] and first.labels() == [0, 0, 1]
}

test "weights that are equal inside each community change nothing" {
  bare = planted.communities([600, 400], within: 0.01, between: 0.0005)
  var rng = random.new(7), expected = bare.generate(edit rng)
  expected.connect(edit rng)

  uneven = bare.with_weights(List.filled_by(1000, node => F64(node + 1)))
  model = each(bare, uneven).with_weights(List.filled(600, 0.1) + List.filled(400, 7.0))
  var same_rng = random.new(7), network = model.generate(edit same_rng)
  network.connect(edit same_rng)
  expect network.edges == expected.edges and same_rng.next() == rng.next()
  expect model.expected_edges() == bare.expected_edges()
}

test "there has to be one weight for each node" {
  expect weighted([2, 1], [1.0, 1.0]) fails :wrong_weight_count(2, 3)
  expect weighted([2, 1], [1.0, 1.0, 1.0, 1.0]) fails :wrong_weight_count(4, 3)
  expect weighted([0, 0], []).node_count() == 0 and weighted([], []).node_count() == 0
}

test "a weight has to be finite and above zero" {
  number = each(0.0, -0.0, -1.0, F64.infinity(), -F64.infinity(), F64.nan())
  expect weighted([2, 1], [1.0, number, 1.0]) fails :not_a_weight(1, _)
}

test "hubs and rings refuse weights" {
  model = each(planted.hubs(5, 2), planted.ring(5, 1, 0.1))
  expect model.with_weights(List.filled(5, 1.0)) fails :weights_need_communities
}
