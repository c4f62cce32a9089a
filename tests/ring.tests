import planted { max_nodes }
import random
import ./helpers { Counting, Repeating, expect_frequencies, is_simple, pairs_of, streamed }

type Few = Int where 0 <= it <= 12

fn are_neighbors(node_count: Int, reach: Int, low: Int, high: Int) -> Bool {
  high - low <= reach or low + node_count - high <= reach
}

test "a ring has all of its neighbors, and shortcuts only elsewhere" (numbers: List<u64>) {
  for node_count in 0..10 {
    for reach in 0..7 {
      for chance in [0.0, 0.3, 1.0] { expect_ring(node_count, reach, chance, numbers) }
    }
  }
}

fn expect_ring(node_count: Int, reach: Int, chance: F64, numbers: List<u64>) {
  var source = Repeating { numbers }
  edges = streamed(planted.ring(node_count, reach, chance), edit source)
  expect is_simple(node_count, edges)
  for edge in edges {
    is_near = are_neighbors(node_count, reach, edge.low, edge.high)
    expect edge.kind == if is_near { :neighbor } else { :shortcut }
  }

  pairs = pairs_of(edges)
  for high in 0..node_count {
    for low in 0..high {
      if are_neighbors(node_count, reach, low, high) or chance == 1.0 {
        expect pairs.has((low, high))
      } else if chance == 0.0 {
        expect not pairs.has((low, high))
      }
    }
  }
}

test "a ring's expected counts are sums of its pairs' chances" (node_count: Few, reach: Few) {
  var near = 0.0, far = 0.0
  for high in 0..node_count {
    for low in 0..high {
      if are_neighbors(node_count, reach, low, high) { near += 1.0 } else { far += 0.25 }
    }
  }

  model = planted.ring(node_count, reach, 0.25)
  expect model.expected_edges_of(:neighbor) == near and model.expected_edges_of(:shortcut) == far
  expect model.expected_edges() == near + far and model.expected_edges_between(0, 0) == near + far
  expect model.community_count() == 1 and model.labels() == List.filled(node_count, Size(0))
}

test "each distant pair is as likely to get a shortcut" {
  node_count = each(9, 10)
  model = planted.ring(node_count, reach: 2, shortcut_chance: 0.2)
  var rng = random.new(6)
  expect_frequencies(
    node_count,
    3000,
    _ => streamed(model, edit rng),
    (low, high) => {
      if are_neighbors(node_count, 2, low, high) { 1.0 } else { 0.2 }
    },
  )
}

test "only shortcuts cost random numbers" {
  var source = Counting { rng: random.new(7) }
  network = planted.ring(10_000, reach: 1, shortcut_chance: 1e-5).generate(edit source)
  expect source.used == network.count_of(:shortcut) + 1
}

test "the largest reach gives the complete graph" {
  expect planted.ring(max_nodes, Int.max_value(), 0.5).expected_edges_of(:shortcut) == 0.0
}

test "numbers that make no ring are refused" {
  expect planted.ring(-1, 1, 0.5) fails :negative_count(-1)
  expect planted.ring(5, -2, 0.5) fails :negative_count(-2)
  expect planted.ring(max_nodes + 1, 1, 0.5) fails :too_many_nodes
  expect planted.ring(5, 1, each(-0.5, 2.0, F64.nan())) fails :not_a_chance(_)
}
