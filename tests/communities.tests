import planted { max_nodes }
import random
import ./helpers {
  Counting, Repeating, expect_frequencies, is_likely, is_simple, pairs_of, streamed,
}
import ./inputs { symmetric }

type Few = Int where 0 <= it <= 5
type Sizes = List<Few> where it.size <= 5

table Odds | chance: F64 {
  zero     | 0.0
  small    | 0.1
  even     | 0.5
  one      | 1.0
}

fn plain_labels(sizes: [Int]) -> List<Int> {
  var labels = List<Int>()
  for community, size in sizes { labels.grow_by(size, community) }
  labels
}

// Looks at every pair of nodes, and expects what the spec promises whatever the random numbers.
fn expect_rules_hold(sizes: [Int], edges: [planted.Edge], chance_of: fn(Int, Int) -> F64) {
  labels = plain_labels(sizes)
  expect is_simple(labels.size, edges)
  expect edges.all(edge => (edge.kind == :within) == (labels[edge.low] == labels[edge.high]))

  pairs = pairs_of(edges)
  for high in 0..labels.size {
    for low in 0..high {
      chance = chance_of(labels[low], labels[high])
      if chance == 0.0 { expect not pairs.has((low, high)) }
      if chance == 1.0 { expect pairs.has((low, high)) }
    }
  }
}

test "two chances keep the rules" (few: Sizes, within: Odds, between: Odds, numbers: List<u64>) {
  sizes = few.map(size => Int(size))
  var source = Repeating { numbers }
  edges = streamed(planted.communities(sizes, within.chance, between.chance), edit source)
  expect_rules_hold(sizes, edges, (a, b) => if a == b { within.chance } else { between.chance })
}

test "a matrix keeps the rules" (few: Sizes, odds: [[Odds; 5]; 5], numbers: List<u64>) {
  sizes = few.map(size => Int(size))
  chances = symmetric(sizes.size, (a, b) => odds[a][b].chance)
  var source = Repeating { numbers }
  edges = streamed(planted.communities_by_matrix(sizes, chances), edit source)
  expect_rules_hold(sizes, edges, (a, b) => chances[a][b])
}

fn expect_community_chances(model: planted.Model, sizes: [Int], chance_of: fn(Int, Int) -> F64) {
  labels = plain_labels(sizes)
  var rng = random.new(3)
  expect_frequencies(
    labels.size,
    4000,
    _ => streamed(model, edit rng),
    (low, high) => { chance_of(labels[low], labels[high]) },
  )
}

test "each pair is linked as often as its two chances say" {
  model = planted.communities([4, 0, 3, 2], within: 0.6, between: 0.15)
  expect_community_chances(model, [4, 0, 3, 2], (a, b) => if a == b { 0.6 } else { 0.15 })
}

test "each pair is linked as often as its matrix says" {
  chances: List<List<F64>> = [[0.7, 0.05, 0.4], [0.05, 0.2, 0.9], [0.4, 0.9, 0.55]]
  model = planted.communities_by_matrix([4, 3, 2], chances)
  expect_community_chances(model, [4, 3, 2], (a, b) => chances[a][b])
}

test "labels follow the sizes, even with empty communities" (few: Sizes) {
  sizes = few.map(size => Int(size))
  model = planted.communities(sizes, 0.5, 0.5)
  expect model.labels().map(label => Int(label)) == plain_labels(sizes)
  expect model.community_count() == sizes.size and model.node_count() == sizes.sum()
}

// Adds up the chance of each pair, one at a time.
fn expect_counts(model: planted.Model, sizes: [Int], chance_of: fn(Int, Int) -> F64) {
  labels = plain_labels(sizes)
  var sums = [[0.0; 5]; 5], within = 0.0, between = 0.0
  for high in 0..labels.size {
    for low in 0..high {
      (a, b) = (labels[low], labels[high])
      sums[a][b] += chance_of(a, b)
      if a == b { within += chance_of(a, b) } else { between += chance_of(a, b) }
    }
  }

  expect model.expected_edges_of(:within).is_near(within, 1e-9)
  expect model.expected_edges_of(:between).is_near(between, 1e-9)
  expect model.expected_edges().is_near(within + between, 1e-9)
  for a in 0..sizes.size {
    for b in 0..sizes.size {
      expect model.expected_edges_between(a, b).is_near(sums[min(a, b)][max(a, b)], 1e-9)
    }
  }
}

test "expected counts are sums of two chances" (few: Sizes, within: Odds, between: Odds) {
  sizes = few.map(size => Int(size))
  model = planted.communities(sizes, within.chance, between.chance)
  expect_counts(model, sizes, (a, b) => if a == b { within.chance } else { between.chance })
}

test "expected counts are sums of a matrix's chances" (few: Sizes, odds: [[Odds; 5]; 5]) {
  sizes = few.map(size => Int(size))
  chances = symmetric(sizes.size, (a, b) => odds[a][b].chance)
  expect_counts(planted.communities_by_matrix(sizes, chances), sizes, (a, b) => chances[a][b])
}

test "the largest network costs only its edges" {
  model = planted.communities([1 << 30, (1 << 30) - 1], within: 1e-15, between: 1e-16)
  var source = Counting { rng: random.new(4) }
  edges = streamed(model, edit source)
  expect model.node_count() == max_nodes and is_simple(max_nodes, edges)
  expect is_likely(edges.count(edge => edge.kind == :between), (1 << 60) - (1 << 30), 1e-16)
  expect source.used == edges.size + 3
  expect model.community_of((1 << 30) - 1) == 0 and model.community_of(1 << 30) == 1
  expect model.expected_edges().is_near(1268.2136, 0.001)
}

test "many communities don't cost a number for each two of them" {
  var source = Counting { rng: random.new(5) }
  edges = streamed(planted.communities(List.filled(20_000, 3), 0.1, 1e-6), edit source)
  expect source.used <= edges.size + 2 * 20_000
}

test "sizes that make no network are refused" {
  expect planted.communities([3, -1], 0.5, 0.5) fails :negative_count(-1)
  expect planted.communities([1, each(max_nodes, Int.max_value())], 0.5, 0.5) fails :too_many_nodes
}

test "a number that isn't a chance is refused" {
  number = each(-0.1, 1.1, F64.nan(), F64.infinity())
  expect planted.communities([2], number, 0.5) fails :not_a_chance(_)
  expect planted.communities([2], 0.5, number) fails :not_a_chance(_)
  expect planted.communities_by_matrix([2], [[number]]) fails :not_a_chance(_)
}

test "a matrix has to be square and symmetric" {
  expect planted.communities_by_matrix([2, 2], [[0.5, 0.5]]) fails :wrong_matrix_size
  expect planted.communities_by_matrix([2, 2], [[0.5, 0.5], [0.5]]) fails :wrong_matrix_size
  expect planted.communities_by_matrix([2, 2], [[0.5, 0.1], [0.2, 0.5]]) fails :not_symmetric(0, 1)
}
