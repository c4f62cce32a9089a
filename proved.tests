// These calls try the rules in proved.stet on real draws, in case a claim says less than it should.

import random
import sim
import ./tests/helpers { Repeating, pairs_of }
import ./tests/inputs { any_chance }

test "the claims about drawn edges hold for small networks" (numbers: List<u64>, way: Way) {
  var source = Repeating { numbers }
  sizes = List.filled_by(2, _ => Sim.below(4))
  expect two_chances(sizes, any_chance(least: 0.3), any_chance(least: 0.3), way, edit source).size
    <= 15

  between = any_chance(least: 0.3)
  chances: List<List<F64>> = [[any_chance(least: 0.3), between], [between, any_chance(least: 0.3)]]
  expect matrix(sizes, chances, way, edit source).size <= 15
  weights = List.filled_by(sizes.sum(), _ => sim.one_of([1e-300, 1.0, 3.0, 1e300]))
  expect two_chances_with_weights(
    sizes,
    any_chance(least: 0.3),
    between,
    weights,
    way,
    edit source,
  ).size <= 15
  expect matrix_with_weights(sizes, chances, weights, way, edit source).size <= 15
  expect ring(Sim.below(7), Sim.below(4), any_chance(least: 0.3), way, edit source).size <= 15
  expect hubs(6, 1 + Sim.below(5), way, edit source).size <= 15
}

// Returns a network that's drawn in bulk, and one that's streamed in runs, some of them taken back.
fn large_draws(model: Model) -> List<List<Edge>> {
  var rng = random.new(1)
  expect model.expected_edges() > 50_000.0
  [draw(model, :whole, edit rng), draw(model, :interrupted(4500), edit rng)]
}

test "chances of 0 and 1 are exact in runs and in bulk" {
  chances: List<List<F64>> = [[1.0, 0.0, 0.3], [0.0, 0.4, 1.0], [0.3, 1.0, 0.0]]
  for edges in large_draws(planted.communities_by_matrix([160, 160, 160], chances)) {
    expect pairs_of(edges).size == edges.size
    var counts = [[0; 3]; 3]
    for edge in edges {
      (a, b) = (edge.low / 160, edge.high / 160)
      expect edge.kind == if a == b { :within } else { :between }
      counts[a][b] += 1
    }

    expect (counts[0][0], counts[1][2], counts[0][1], counts[2][2]) == (12_720, 25_600, 0, 0)
  }
}

test "a ring has all of its neighbors in runs and in bulk" {
  for edges in large_draws(planted.ring(2000, reach: 15, shortcut_chance: 0.015)) {
    expect pairs_of(edges).size == edges.size and edges.all(edge => edge.high < 2000)
    expect edges.count(edge => edge.kind == :neighbor) == 2000 * 15
    for edge in edges {
      expect edge.kind == if 15 < edge.high - edge.low < 1985 { :shortcut } else { :neighbor }
    }
  }
}

test "each newcomer makes all its links in runs and in bulk" {
  (node_count, links) = each((20_000, 3), (600, 100))
  for edges in large_draws(planted.hubs(node_count, links)) {
    expect pairs_of(edges).size == edges.size
    var made = List.filled(node_count, 0)
    for edge in edges {
      expect edge.kind == if edge.high <= links { :founding } else { :attached }
      made[edge.high] += 1
    }

    expect made == List.filled_by(node_count, node => min(node, links))
  }
}
