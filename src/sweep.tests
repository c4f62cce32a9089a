import random
import ./edge { max_nodes }
import ../tests/helpers { Counting, Repeating, is_likely }

fn swept<S: Source>(node_count: Int, chance: Chance, edit source: S) -> List<Edge> {
  var sweep = Sweep(:among(Span { start: 0, end: node_count }), chance, :within)
  var edges = List<Edge>()
  while sweep.next(edit source) is some(edge) { edges.push(edge) }
  expect sweep.next(edit source) is none
  edges
}

test "chances of 0 and 1 are exact, and use no random numbers" {
  var source = Repeating { numbers: [] }
  expect swept(max_nodes, each(0.0, -0.0), edit source).is_empty()
  expect swept(10, 1.0, edit source).size == 45
  expect source.used == 0
}

test "the most extreme numbers and chances give all the edges or none" {
  var lowest = Repeating { numbers: [0] }, highest = Repeating { numbers: [u64.max_value()] }
  expect swept(10, 0.5, edit lowest).is_empty()
  expect swept(10, 0.5, edit highest).size == 45
  expect swept(max_nodes, F64.from_bits(1), edit highest).is_empty()
}

test "the largest chance below 1 misses only on the lowest fraction, which equals what it lacks" {
  var lowest = Repeating { numbers: [0] }, next_lowest = Repeating { numbers: [1 << 12] }
  expect swept(10, 1.0.nextafter(0.0), edit lowest).size == 22
  expect swept(10, 1.0.nextafter(0.0), edit next_lowest).size == 45
}

test "each graph on three nodes is as likely as if a coin were tossed for each pair" {
  chance = each(0.1, 0.5, 0.8)
  var rng = random.new(1), seen = Map<List<Edge>, Int>()
  for _ in 0..20_000 { seen.increment(swept(3, chance, edit rng)) }
  expect seen.size == 8
  for edges, count in seen {
    expect is_likely(count, 20_000, chance.powi(edges.size) * (1.0 - chance).powi(3 - edges.size))
  }
}

test "a sweep of the largest network takes one number for each edge, and one to end" {
  var source = Counting { rng: random.new(2) }
  edges = swept(max_nodes, 1e-15, edit source)
  expect is_likely(edges.size, 2_305_843_005_992_468_481, 1e-15)
  expect source.used == edges.size + 1
}
