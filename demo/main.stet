// Tries three simple graph algorithms, and scores each against the truth that was planted.

import planted { Network }
import random

fn main() {
  var rng = random.new(2027)
  recover_communities(edit rng)
  find_hubs(edit rng)
  spot_shortcuts(edit rng)
}

// Reveals one label in ten, and lets the other nodes follow their neighbors.
fn recover_communities(edit rng: random.Rng) {
  model = planted.communities([500, 300, 200], within: 0.015, between: 0.001)
  var network = model.generate(edit rng)
  Console.print(
    "Communities: {network.edges.size} edges, {model.expected_edges().round()} expected"
  )

  pieces = network.piece_count()
  network.connect(edit rng)
  Console.print("  {network.count_of(:added)} edges were added to connect {pieces} pieces")

  truth = model.labels()
  neighbors = neighbors_in(network)
  var guesses =
    List.filled_by(truth.size, node => if node % 10 == 0 { some(truth[node]) } else { none })
  for _ in 0..10 {
    guesses = List.filled_by(truth.size, node => {
      if node % 10 == 0 {
        guesses[node]
      } else {
        commonest(neighbors[node].filter_map(other => guesses[other]))
      }
    })
  }

  var right = 0
  for node, guess in guesses {
    if guess == truth[node] { right += 1 }
  }

  Console.print("  label propagation got {right} of {truth.size} labels right")
}

// Guesses that the best-linked nodes are the ones that arrived first.
fn find_hubs(edit rng: random.Rng) {
  network = planted.hubs(1000, links: 3).generate(edit rng)
  degrees = network.degrees()
  ranked = List.filled_by(degrees.size, node => node).sorted_by(node => -degrees[node])
  Console.print(
    "Hubs: {network.edges.size} edges, and node {ranked[0]} has {degrees[ranked[0]]} of them"
  )
  Console.print(
    "  {ranked[..10].count(node => node < 10)} of the 10 best-linked nodes were among the first 10"
  )
}

// Guesses that an edge is a shortcut if its ends have no neighbor in common.
fn spot_shortcuts(edit rng: random.Rng) {
  network = planted.ring(1000, reach: 3, shortcut_chance: 0.001).generate(edit rng)
  neighbors = neighbors_in(network)
  spotted = network.edges.count(edge => {
    edge.kind == :shortcut and not neighbors[edge.low].any(node => neighbors[edge.high].has(node))
  })

  Console.print(
    "Ring: {network.edges.size} edges, of which {network.count_of(:shortcut)} are shortcuts"
  )
  Console.print("  looking for edges in no triangle found {spotted} of those")
}

fn neighbors_in(network: Network) -> List<List<u32>> {
  var neighbors = List.filled(network.model.node_count(), List<u32>())
  for edge in network.edges {
    neighbors[edge.low].push(edge.high)
    neighbors[edge.high].push(edge.low)
  }

  neighbors
}

fn commonest(labels: [Size]) -> Size? {
  labels.max_by(label => labels.count(other => other == label))
}
