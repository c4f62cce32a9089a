// What some seeds give: drawn edges with and without weights, additions and a shuffle. Users rely
// on getting the same networks again, so a failure here means that the code has to change back, and
// not the record.

import planted { Edge, Model }
import random
import ./helpers { Outcome, outcome_of, streamed }
import ./inputs { mixed_chances }

// Each kind is named where it starts, as in "within 0-1 0-2 between 1-3".
fn written(edges: [Edge]) -> Text {
  var words = List<Text>()
  for at, edge in edges {
    if at == 0 or edges[at - 1].kind != edge.kind { words.push(edge.kind.name) }
    words.push("{edge.low}-{edge.high}")
  }

  words.join(" ")
}

fn small(model: Model) -> Text {
  Outcome { drawn, added, .. } = outcome_of(model, random.new(7))
  written(drawn + added)
}

test "small networks have the recorded edges" {
  expect small(planted.communities([4, 0, 5], within: 0.4, between: 0.05))
    == "within 0-1 0-3 0-2 1-3 between 0-4 3-4 within 4-8 5-7 added 4-5 5-6"

  chances: List<List<F64>> = [[0.5, 0.0, 0.2], [0.0, 1.0, 0.1], [0.2, 0.1, 0.0]]
  expect small(planted.communities_by_matrix([4, 2, 3], chances))
    == "within 0-1 2-3 0-3 0-2 1-3 4-5 between 0-6 added 1-7 0-8 4-7"
  expect small(planted.hubs(7, links: 2))
    == "founding 0-1 0-2 1-2 attached 2-3 0-3 2-4 0-4 0-5 2-5 0-6 4-6"
  expect small(planted.ring(8, reach: 1, shortcut_chance: 0.2))
    == "neighbor 0-1 1-2 2-3 3-4 4-5 5-6 6-7 0-7 shortcut 1-3 1-7 0-3 1-4 2-5 3-6"
  expect small(planted.ring(8, reach: 0, shortcut_chance: 0.15))
    == "shortcut 2-3 2-4 4-6 5-7 0-6 1-7 added 0-1"
}

// Returns the number of edges, and a hash of them all and of the generator's next number.
fn large(model: Model) -> (Int, u64) {
  Outcome { drawn, added, next_number } = outcome_of(model, random.new(11))
  edges = drawn + added
  var hash = next_number
  for edge in edges {
    for part in [Int(edge.low), Int(edge.high), Int(edge.kind)] {
      hash = ((hash ^ u64(part)) *% 0x100_0000_01b3).rotate_left(23)
    }
  }

  (edges.size, hash)
}

fn uneven_matrix() -> Model {
  planted.communities_by_matrix(
    List.filled_by(30, community => community * 7 % 80),
    mixed_chances(30),
  )
}

test "networks that are drawn in runs have the recorded edges" {
  expect large(planted.communities([9000, 5000, 7000], within: 8e-4, between: 3e-5))
    == (66593, 7844217116010187421)
  expect large(planted.communities(List.filled(300, 60), within: 0.1, between: 0.0))
    == (53588, 5043843970612499795)
  expect large(uneven_matrix()) == (74141, 15823905542586680413)
  expect large(planted.hubs(15_000, links: 4)) == (59990, 1367414751889772748)
  expect large(planted.hubs(1200, links: 50)) == (58725, 13079195772669602124)
  expect large(planted.ring(15_000, reach: 2, shortcut_chance: 3e-4))
    == (63743, 2350148360032122920)
}

test "additions that avoid a chance of zero are the recorded ones" {
  expect large(planted.communities([3000, 2000, 1], within: 0.0, between: 4e-4))
    == (5000, 4589153739064421304)

  chances: List<List<F64>> = [[1e-3, 0.0, 1e-5], [0.0, 0.0, 0.0], [1e-5, 0.0, 0.0]]
  expect large(planted.communities_by_matrix([2000, 50, 1000], chances))
    == (3361, 1232189577502818775)
}

test "networks with weights have the recorded edges" {
  var rng = random.new(5)
  weights = planted.power_law_weights(21_000, exponent: 2.1, top: 1000.0, edit rng)
  expect small(planted.communities([4, 0, 5], 0.4, 0.1).with_weights(weights[..9]))
    == "within 0-3 1-3 2-3 between 2-4 within 6-7 6-8 7-8 added 4-5 5-6"
  expect large(planted.communities([9000, 5000, 7000], 8e-4, 3e-5).with_weights(weights))
    == (64758, 4593091641502162544)

  matrix = uneven_matrix()
  expect large(matrix.with_weights(weights[..matrix.node_count()])) == (73479, 11673153944291665599)
}

test "a shuffled network has the recorded numbers and edges" {
  var rng = random.new(7)
  var network = planted.communities([4, 0, 5], within: 0.4, between: 0.05).generate(edit rng)
  network.shuffle(edit rng)
  network.connect(edit rng)
  expect List.filled_by(9, node => network.drawn_number_of(node)) == [1, 3, 0, 8, 2, 7, 6, 5, 4]
  expect written(network.edges) == "between 2-8 1-8 within 3-8 2-4 0-1 5-7 0-2 1-2 added 7-8 6-8"
}

test "the largest network has the recorded edges" {
  var rng = random.new(3)
  model = planted.communities([1 << 30, (1 << 30) - 1], within: 2e-18, between: 1e-18)
  expect written(streamed(model, edit rng))
    == "within 570406912-742766336 359951345-1053937665 between 631565056-1658082760 "
      + "within 1410573180-1837827385"
}
