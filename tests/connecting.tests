import planted { Edge, Model, Pieces }
import random
import ./helpers { Repeating, is_likely, is_simple, pieces_of, streamed }
import ./inputs { small_models }
import ./plain

// Gives each node a color, and repaints one of two pieces whenever an edge joins them.
fn plain_piece_count(node_count: Int, edges: [Edge]) -> Int {
  var colors = List.filled_by(node_count, node => node)
  for edge in edges {
    (from, to) = (colors[edge.low], colors[edge.high])
    colors = colors.map(color => if color == from { to } else { color })
  }

  Set.of(colors).size
}

test "connecting adds one fewer edge than there are pieces" (seed: u32, numbers: List<u64>) {
  var rng = random.new(seed), source = Repeating { numbers }
  for model in small_models() {
    var network = model.generate(edit rng)
    drawn = network.edges
    pieces = plain_piece_count(model.node_count(), drawn)
    expect network.piece_count() == pieces and network.count_of(:added) == 0

    network.connect(edit source)
    expect network.edges[..drawn.size] == drawn
    expect network.edges.size == drawn.size + pieces - 1 and network.count_of(:added) == pieces - 1
    expect plain_piece_count(model.node_count(), network.edges) == 1 and network.piece_count() == 1
    expect is_simple(model.node_count(), network.edges)

    // There's nothing left to add.
    network.connect(edit source)
    expect network.count_of(:added) == pieces - 1
  }
}

test "a streamed network is connected just as a whole one is" (seed: u32) {
  for model in small_models() {
    var rng = random.new(seed), edges = streamed(model, edit rng)
    edges.append(model.connecting_edges(pieces_of(model.node_count(), edges), edit rng))

    rng = random.new(seed)
    var network = model.generate(edit rng)
    network.connect(edit rng)
    expect network.edges == edges
  }
}

type Node = u32 where it < 12

test "pieces are counted for any edges, even repeated ones" (ends: List<(Node, Node)>) {
  var pieces = Pieces.new(12), edges = List<Edge>()
  for (a, b) in ends {
    if a == b { continue }
    edge = Edge { low: min(a, b), high: max(a, b), kind: :within }
    pieces.add(edge)
    edges.push(edge)
    expect pieces.count == plain_piece_count(12, edges)
    expect List.filled_by(12, node => node).filter(node => pieces.is_first(node))
      == plain.firsts(12, edges)
  }
}

test "a network with no nodes has no pieces, and needs no edges" {
  var rng = random.new(1), network = planted.communities([], 0.5, 0.5).generate(edit rng)
  network.connect(edit rng)
  expect network.piece_count() == 0 and network.edges.is_empty()
}

test "additions cross between communities only to reach a community's first node" {
  model = planted.communities([20, 0, 20, 20], within: 0.0, between: 0.0)
  var rng = random.new(2), network = model.generate(edit rng)
  network.connect(edit rng)
  labels = model.labels()
  crossing = network.edges.filter(edge => labels[edge.low] != labels[edge.high])
  expect crossing.map(edge => edge.high) == [20, 40]
}

test "each earlier member of a community is as likely to get an addition" {
  model = planted.communities([2, 5], within: 0.0, between: 0.0)
  var rng = random.new(3), seen = [0; 7]
  for _ in 0..4000 {
    seen[model.connecting_edges(Pieces.new(7), edit rng)[5].low] += 1
  }

  for node in 0..7 {
    expect is_likely(seen[node], 4000, if 2 <= node < 6 { 0.25 } else { 0.0 })
  }
}
