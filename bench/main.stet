// Draws five large networks, each once as a stream and once whole. What it finds goes to standard
// output, so that two builds can be compared, and the times go to standard error. An argument sets
// the number of nodes, which is otherwise ten million.

import planted { Edge, Model, Pieces }
import random

data NotANodeCount {}

fn main() {
  nodes = if Env.args().first() is some(argument) {
    argument.to_int() else fail NotANodeCount {}
  } else {
    10_000_000
  }

  // Each has about five edges for every node, and a fifth of the communities' go between them.
  run("large communities", equal_communities(10, nodes / 10))
  run("small communities", equal_communities(nodes / 100, 100))
  run("matrix", uneven_communities(1000, nodes / 1000))
  run("hubs", planted.hubs(nodes, links: 5))
  run("ring", planted.ring(nodes, reach: 4, shortcut_chance: 2.0 / F64(nodes)))
}

fn equal_communities(count: Int, size: Int) -> Model {
  planted.communities(List.filled(count, size), 8.0 / F64(size - 1), 2.0 / F64(size * (count - 1)))
}

// Each chance is from a half to one and a half times what `equal_communities` would give.
fn uneven_communities(count: Int, size: Int) -> Model {
  chances = List.filled_by(count, a => {
    List.filled_by(count, b => {
      usual = if a == b { 8.0 / F64(size - 1) } else { 2.0 / F64(size * (count - 1)) }
      usual * (0.5 + F64((a + b) % 11) / 10.0)
    })
  })

  planted.communities_by_matrix(List.filled(count, size), chances)
}

fn run(name: Str, model: Model) {
  take_streamed(name, model)
  take_whole(name, model)
}

fn take_streamed(name: Str, model: Model) {
  start = Clock.monotonic()
  var rng = random.new(1), stream = model.stream(), pieces = Pieces.new(model.node_count())
  var drawn = 0, checksum: u64 = 0
  while stream.next(edit rng) is some(edge) {
    pieces.add(edge)
    drawn += 1
    checksum = mixed(checksum, edge)
  }

  added = model.connecting_edges(pieces, edit rng)
  for edge in added { checksum = mixed(checksum, edge) }
  Console.print("{name}, streamed: {drawn} edges and {added.size} more, {checksum.hex(16)}")
  Log.line("{name}: stream {(Clock.monotonic() - start).ms()} ms")
}

fn take_whole(name: Str, model: Model) {
  start = Clock.monotonic()
  var rng = random.new(1), network = model.generate(edit rng)
  generated = Clock.monotonic()
  network.connect(edit rng)
  connected = Clock.monotonic()
  labels = model.labels()
  labeled = Clock.monotonic()
  degrees = network.degrees()
  counted = Clock.monotonic()

  var checksum: u64 = 0
  for node, degree in degrees { checksum = (checksum *% 3) +% u64(degree + labels[node]) }
  Console.print("{name}, whole: {network.edges.size} edges, {checksum.hex(16)}")
  Console.print(
    "  {model.expected_edges()} expected, {model.expected_edges_of(:between)} between communities"
  )

  Log.line(
    "  generate {(generated - start).ms()}, connect {(connected - generated).ms()}, labels {(labeled - connected).ms()}, degrees {(counted - labeled).ms()} ms"
  )
}

fn mixed(checksum: u64, edge: Edge) -> u64 {
  (checksum *% 3) +% ((u64(edge.high) << 32) | u64(edge.low))
}
