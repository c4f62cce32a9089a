import planted { max_nodes }
import random
import ./helpers { Repeating, is_likely, is_simple, streamed }

type Links = Int where 1 <= it <= 8
type Newcomers = Int where 0 <= it <= 20

test "each node makes all its links" (links: Links, newcomers: Newcomers, numbers: List<u64>) {
  node_count = links + 1 + newcomers
  model = planted.hubs(node_count, links)
  var source = Repeating { numbers }
  edges = streamed(model, edit source)
  expect is_simple(node_count, edges)
  for node in 0..node_count {
    expect edges.count(edge => edge.high == node) == min(node, links)
  }

  expect edges.all(edge => edge.kind == if edge.high <= links { :founding } else { :attached })
  expect source.used == newcomers * links

  expect model.expected_edges() == F64(edges.size)
  expect model.community_count() == 1 and model.expected_edges_between(0, 0) == F64(edges.size)
  for kind in planted.Kind.all {
    expect model.expected_edges_of(kind) == F64(edges.count(edge => edge.kind == kind))
  }
}

test "a source that's stuck on one number still gives a whole network" {
  var source = Repeating { numbers: [each(0, 1 << 63, u64.max_value())] }
  edges = streamed(planted.hubs(100, links: 40), edit source)
  expect edges.size == 820 + 59 * 40 and is_simple(100, edges)
}

// Works out the chance of these edges, in this order, from the degrees alone.
fn plain_chance(node_count: Int, links: Int, edges: [planted.Edge]) -> F64 {
  var chance = 1.0
  for node in links + 1..node_count {
    earlier = edges.filter(edge => edge.high < node)
    var total = 2 * earlier.size
    for pick in edges.filter(edge => edge.high == node) {
      degree = earlier.count(edge => edge.low == pick.low or edge.high == pick.low)
      chance *= F64(degree) / F64(total)
      total -= degree
    }
  }

  chance
}

test "each small network is as likely as picking by degree makes it" {
  (node_count, links, outcomes) = each((5, 1, 2 * 3 * 4), (5, 2, 6 * 12))
  model = planted.hubs(node_count, links)
  var rng = random.new(8), seen = Map<List<planted.Edge>, Int>()
  for _ in 0..30_000 { seen.increment(streamed(model, edit rng)) }
  expect seen.size == outcomes
  for edges, count in seen {
    expect is_likely(count, 30_000, plain_chance(node_count, links, edges))
  }
}

test "degrees follow the model's known power law" {
  var rng = random.new(9)
  degrees = planted.hubs(20_000, links: 3).generate(edit rng).degrees()

  // In a large network, the share of nodes with at least k edges is m(m + 1) / (k(k + 1)).
  for least in [3, 4, 10, 40] {
    share = 12.0 / F64(least * (least + 1))
    expect is_likely(degrees.count(degree => degree >= least), 20_000, share)
  }
}

test "the largest network starts to stream at once" {
  model = planted.hubs(max_nodes, links: max_nodes - 1)
  var rng = random.new(1), stream = model.stream()
  expect stream.next(edit rng) == planted.Edge { low: 0, high: 1, kind: :founding }
  expect model.expected_edges() == F64(2_305_843_005_992_468_481)
}

test "numbers that can't grow a network are refused" {
  links = each(-1, 0, 5, Int.max_value())
  expect planted.hubs(5, links) fails :links_out_of_range(_)
  expect planted.hubs(-5, 1) fails :negative_count(-5)
  expect planted.hubs(max_nodes + 1, 1) fails :too_many_nodes
}
