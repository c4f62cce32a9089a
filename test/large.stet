// Streams and connects a large network of each kind, checks its counts, and prints the time taken.
// It then draws each whole, and compares the two, since only a built program uses threads.
// An argument sets the number of nodes.

import planted { Edge, Model, Pieces }
import random

data Wrong { what: Text }

fn main() {
  nodes = if Env.args().first() is some(argument) {
    argument.to_int() else fail Wrong { what: "the argument has to be a number of nodes" }
  } else {
    1_000_000
  }

  // Each has about five edges for every node.
  rare = 2.0 / F64(nodes)
  run("ten communities", planted.communities(List.filled(10, nodes / 10), 40.0 * rare, rare))
  run("communities of ten", planted.communities(List.filled(nodes / 10, 10), 0.9, rare))
  run("hubs", planted.hubs(nodes, links: 5))
  run("ring", planted.ring(nodes, reach: 4, shortcut_chance: rare))
}

fn run(name: Str, model: Model) {
  start = Clock.monotonic()
  var rng = random.new(1), stream = model.stream(), drawn = 0, last_node = 0
  while stream.next(edit rng) is some(edge) {
    drawn += 1
    last_node = max(last_node, edge.high)
  }

  streamed = Clock.monotonic()
  expected = model.expected_edges()
  if (F64(drawn) - expected).abs() > 5.0 * expected.sqrt() or last_node >= model.node_count() {
    fail Wrong { what: "{name}: {drawn} edges up to node {last_node}, and {expected} expected" }
  }

  rng = random.new(1)
  stream = model.stream()
  var pieces = Pieces.new(model.node_count())
  while stream.next(edit rng) is some(edge) { pieces.add(edge) }
  piece_count = pieces.count
  added = model.connecting_edges(pieces, edit rng)
  for edge in added { pieces.add(edge) }
  if added.size != piece_count - 1 or pieces.count != 1 {
    fail Wrong { what: "{name}: {added.size} edges left {pieces.count} of {piece_count} pieces" }
  }

  connected = Clock.monotonic()
  Console.print("{name}: {drawn} edges in {(streamed - start).ms()} ms")
  Console.print("  with {added.size} more to connect them, {(connected - streamed).ms()} ms")
  compare_whole(name, model, added)
}

fn compare_whole(name: Str, model: Model, added: [Edge]) {
  var rng = random.new(1), network = model.generate(edit rng)
  network.connect(edit rng)

  rng = random.new(1)
  var stream = model.stream(), edges = List<Edge>()
  while stream.next(edit rng) is some(edge) { edges.push(edge) }
  edges.extend(added)
  if network.edges != edges {
    fail Wrong { what: "{name}: the whole network isn't the stream's" }
  }

  var degrees = List.filled(model.node_count(), 0)
  for edge in edges {
    degrees[edge.low] += 1
    degrees[edge.high] += 1
  }

  if network.degrees() != degrees { fail Wrong { what: "{name}: the degrees are wrong" } }
  for node, label in model.labels() {
    if label != model.community_of(node) {
      fail Wrong { what: "{name}: node {node}'s label is wrong" }
    }
  }
}
