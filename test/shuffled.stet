// Shuffles large networks, and checks that only their numbers and order changed. It prints the time
// that each step takes, and fails if a shuffle takes far longer than a few seconds.
// An argument sets the number of nodes.

import planted { Model, Network }
import random
import ./checks { Wrong, connect_and_check, wanted_node_count }

// This leaves room for a slow machine.
const time_limit = 20s

fn main() {
  nodes = wanted_node_count()

  rare = 4.0 / F64(nodes)
  run("ten communities", planted.communities(List.filled(10, nodes / 10), 40.0 * rare, rare))
  run("communities of two", planted.communities(List.filled(nodes / 2, 2), 0.9, 0.1 * rare))
  run("two sides", planted.communities([nodes / 2, nodes / 2], 0.0, rare))
  run("hubs", planted.hubs(nodes, links: 5))
  run("ring", planted.ring(nodes, reach: 1, shortcut_chance: 0.0))
}

fn run(name: Str, model: Model) {
  var rng = random.new(1), network = model.generate(edit rng)
  (degrees, piece_count, checksum) =
    (network.degrees(), network.piece_count(), checksum_of(network))

  start = Clock.monotonic()
  network.shuffle(edit rng)
  taken = Clock.monotonic() - start
  Console.print("{name}: {network.edges.size} edges shuffled in {taken.ms()} ms")
  if taken > time_limit { fail Wrong { what: "{name}: shuffling took {taken}" } }

  if checksum_of(network) != checksum or network.piece_count() != piece_count {
    fail Wrong { what: "{name}: the edges or the pieces have changed" }
  }

  labels = network.labels()
  for node, degree in network.degrees() {
    drawn = network.drawn_number_of(node)
    if degree != degrees[drawn] or labels[node] != model.community_of(drawn) {
      fail Wrong { what: "{name}: node {node}'s degree or label has changed" }
    }
  }

  connecting = connect_and_check(name, edit network, edit rng)
  Console.print("  {piece_count} pieces connected in {connecting.ms()} ms")
}

// Hashes the edges under the numbers that they were drawn with, whatever their order.
fn checksum_of(network: Network) -> u64 {
  var checksum: u64 = 0
  for edge in network.edges {
    (a, b) = (network.drawn_number_of(edge.low), network.drawn_number_of(edge.high))
    var rng = random.stream((min(a, b) << 32) + max(a, b), Int(edge.kind))
    checksum = checksum +% rng.next()
  }

  checksum
}
