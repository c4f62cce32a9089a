// Streams and connects a large network of each kind, checks its counts, and prints the time taken.
// It then draws each whole, and compares the two, since only a built program uses threads.
// An argument sets the number of nodes.

import planted { Edge, Model, Pieces, Source }
import random
import ./checks { Wrong, connect_and_check, wanted_node_count }

fn main() {
  nodes = wanted_node_count()

  // Each has about five edges for every node.
  rare = 2.0 / F64(nodes)
  run("ten communities", planted.communities(List.filled(10, nodes / 10), 40.0 * rare, rare))
  run("communities of ten", planted.communities(List.filled(nodes / 10, 10), 0.9, rare))
  run("hubs", planted.hubs(nodes, links: 5))
  run("ring", planted.ring(nodes, reach: 4, shortcut_chance: rare))
  run("matrix", by_matrix(100, nodes, (a, b) => rare * F64((a + b) % 11)))

  // These have no piece that holds nearly every node. In the first two, the flood that looks for
  // node 0's piece starts and has to give up, and in the second it starts again.
  run("ten apart", planted.communities(List.filled(10, nodes / 10), 50.0 * rare, 0.0))
  run("ends linked", by_matrix(10, nodes, (a, b) => {
    if a == b { 50.0 * rare } else if (a - b).abs() == 9 { 10.0 * rare } else { 0.0 }
  }))

  run("node 0 apart", planted.communities([1, nodes / 2, nodes / 2], 10.0 * rare, 0.0))
  run("tens apart", planted.communities(List.filled(nodes / 10, 10), 0.9, 0.0))
  run("few shortcuts", planted.ring(nodes, reach: 0, shortcut_chance: 0.6 * rare))

  // Their additions have to avoid a chance of zero.
  run("two sides", planted.communities([nodes / 2, nodes / 2], 0.0, 5.0 * rare))
  run("chain of sides", by_matrix(100, nodes, (a, b) => {
    if (a - b).abs() == 1 { 100.0 * rare } else { 0.0 }
  }))

  var rng = random.new(2)
  weights = planted.power_law_weights(nodes / 10 * 10, exponent: 2.1, top: 10_000.0, edit rng)
  run(
    "weights",
    planted.communities(List.filled(10, nodes / 10), 40.0 * rare, rare).with_weights(weights),
  )

  keep_apart("two large sides", planted.communities([5 * nodes, 5 * nodes], 0.0, 0.2 * rare))
  keep_apart("many small sides", planted.communities(List.filled(nodes, 10), 0.0, 0.1 * rare))
}

// Connects a network whose communities' own chances are zero, and checks that they stay empty.
fn keep_apart(name: Str, model: Model) {
  var rng = random.new(1), network = model.generate(edit rng)
  taken = connect_and_check(name, edit network, edit rng)
  Console.print("{name}: {network.count_of(:added)} edges added in {taken.ms()} ms")

  labels = model.labels()
  if network.edges.any(edge => labels[edge.low] == labels[edge.high]) {
    fail Wrong { what: "{name}: an edge is inside a community" }
  }
}

fn by_matrix(count: Int, nodes: Int, chance_of: fn(Int, Int) -> F64) -> Model {
  chances = List.filled_by(count, a => List.filled_by(count, b => chance_of(a, b)))
  planted.communities_by_matrix(List.filled(count, nodes / count), chances)
}

// Gives the same numbers as its generator, but hides that it has one, so that nothing is worked out
// ahead or in vectors.
data Hidden { rng: random.Rng }

Hidden is Source {
  fn bits(edit self) -> u64 { @rng.next() }
}

fn run(name: Str, model: Model) {
  start = Clock.monotonic()
  var rng = random.new(1), stream = model.stream(), drawn = 0, last_node = 0
  while stream.next(edit rng) is some(edge) {
    drawn += 1
    last_node = max(last_node, edge.high)
  }

  streamed = Clock.monotonic()
  expected = model.expected_edges()
  if (F64(drawn) - expected).abs() > 5.0 * expected.sqrt() or last_node >= model.node_count() {
    fail Wrong { what: "{name}: {drawn} edges up to node {last_node}, and {expected} expected" }
  }

  rng = random.new(1)
  stream = model.stream()
  var pieces = Pieces.new(model.node_count())
  while stream.next(edit rng) is some(edge) { pieces.add(edge) }
  piece_count = pieces.count
  added = model.connecting_edges(pieces, edit rng)
  for edge in added { pieces.add(edge) }
  if added.size != piece_count - 1 or pieces.count != 1 {
    fail Wrong { what: "{name}: {added.size} edges left {pieces.count} of {piece_count} pieces" }
  }

  connected = Clock.monotonic()
  Console.print("{name}: {drawn} edges in {(streamed - start).ms()} ms")
  Console.print("  with {added.size} more to connect them, {(connected - streamed).ms()} ms")
  compare_whole(name, model, added)
}

fn compare_whole(name: Str, model: Model, added: [Edge]) {
  var rng = random.new(1), network = model.generate(edit rng)
  _ = connect_and_check(name, edit network, edit rng)

  var source = Hidden { rng: random.new(1) }, stream = model.stream(), edges = List<Edge>()
  while stream.next(edit source) is some(edge) { edges.push(edge) }
  edges.extend(added)
  if network.edges != edges {
    fail Wrong { what: "{name}: the whole network isn't the stream's" }
  }

  var degrees = List.filled(model.node_count(), 0)
  for edge in edges {
    degrees[edge.low] += 1
    degrees[edge.high] += 1
  }

  if network.degrees() != degrees { fail Wrong { what: "{name}: the degrees are wrong" } }
  for node, label in model.labels() {
    if label != model.community_of(node) {
      fail Wrong { what: "{name}: node {node}'s label is wrong" }
    }
  }
}
