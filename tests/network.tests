import planted { Model }
import random
import ./helpers { streamed }
import ./inputs { varied_models }

test "the same numbers give the same network, streamed or whole" (seed: u32) {
  for model in varied_models() {
    var first = random.new(seed), second = random.new(seed)
    edges = model.generate(edit first).edges
    expect edges == streamed(model, edit second)

    // The generator has moved on, so the next network is another one.
    expect edges != model.generate(edit first).edges
  }
}

test "edges are counted by kind" {
  var rng = random.new(1)
  network = planted.communities([3, 4], within: 1.0, between: 1.0).generate(edit rng)
  expect network.count_of(:within) == 9 and network.count_of(:between) == 12
}

test "a degree counts both ends of an edge" {
  var rng = random.new(1)
  network = planted.communities([1, 3], within: 0.0, between: 1.0).generate(edit rng)
  expect network.degrees() == [3, 1, 1, 1]
}

test "degrees are right in a large network, even past 255" {
  var rng = random.new(1)
  network = planted.communities([2, 100_000], within: 0.0, between: 1.0).generate(edit rng)
  expect network.degrees() == List.filled(2, 100_000) + List.filled(100_000, 2)
}

test "a caller can take a network apart into its model and its edges" {
  var rng = random.new(1)
  network = planted.hubs(4, links: 1).generate(edit rng)
  planted.Network { model, edges } = network
  expect model.node_count() == 4 and edges.size == 3
}
