// Gives large models weights, and checks that what's drawn is what was expected. It prints the time
// that each step takes, and fails if a model takes far longer than a few seconds, or if a whole
// network takes far longer than its stream.

import planted { Edge, Model, Network }
import random
import ./checks { Wrong, connect_and_check }

// This leaves room for a slow machine. A step for each pair would take hours.
const time_limit = 60s

fn main() {
  ten = planted.communities(List.filled(10, 100_000), within: 0.00016, between: 0.000004)
  hubs =
    run("a hub in each thousand", ten, million(node => if node % 1000 == 0 { 1000.0 } else { 1.0 }))
  check_counts(hubs.model, within: 5_968_884.0, between: 1_633_722.0)
  degree = hubs.degrees()[0]
  if not (5100 <= degree <= 5900) { fail Wrong { what: "node 0 has {degree} edges" } }

  tens = planted.communities(List.filled(200_000, 10), within: 0.5, between: 0.000001)
  small = run("communities of ten", tens, List.filled_by(2_000_000, node => F64(1 + node % 10)))
  check_counts(small.model, within: 3_854_307.0, between: 1_999_989.0)

  var rng = random.new(8)
  drawn = planted.power_law_weights(1_000_000, exponent: 2.1, top: 10_000.0, edit rng)
  _ = run("a power law", ten, drawn)
  _ = run("rising", ten, drawn.sorted())
  _ = run("falling", ten, drawn.sorted().reversed())
  _ = run("a million times apart", ten, million(_ => 1e6.pow(rng.float())))
  _ = run("as far apart as can be", ten, million(_ => 1e300.pow(2.0 * rng.float() - 1.0)))

  dense = planted.communities([500_000, 500_000], within: 0.5, between: 0.5)
  _ = run("four hubs with most of the weight", dense, million(node => {
    if node % 250_000 == 9 { 1e12 } else { 1.0 + rng.float() }
  }))

  _ = run("communities of two", planted.communities(List.filled(500_000, 2), 0.9, 4e-6), drawn)

  chances = List.filled_by(1000, a => {
    List.filled_by(1000, b => if a == b { 0.005 } else { 1e-6 * F64((a + b) % 11) })
  })

  matrix = run("a matrix", planted.communities_by_matrix(List.filled(1000, 1000), chances), drawn)
  check_each_two(matrix.model)

  large = even_matrix(5000, 200, within: 0.04, between: 2e-6)
  for (exponent, top, edge_count) in [(2.1, 10_000.0, 3_578_866), (1.1, 1e6, 2_356_298)] {
    rng = random.new(7)
    weights = planted.power_law_weights(1_000_000, exponent, top, edit rng)
    found = race("a large matrix, exponent {exponent}", large.with_weights(weights), rng)
    if found != edge_count { fail Wrong { what: "{found} edges should be {edge_count}" } }
  }

  race_every_shape()
}

// However the communities and the weights are laid out, `generate` pays only for drawing.
fn race_every_shape() {
  var rng = random.new(9)
  for spread in [2.0, 1e6, 1e300] {
    weights = million(_ => spread.pow(rng.float()))
    for count in [1, 10, 100, 1000, 10_000, 500_000] {
      (name, size) = ("{count} communities, weights {spread} times apart", 1_000_000 / count)
      even = planted.communities(List.filled(count, size), within: 1e-6, between: 1e-7)
      _ = race(name, even.with_weights(weights), rng)
      if count <= 1000 {
        matrix = even_matrix(count, size, within: 1e-6, between: 1e-7)
        _ = race("a matrix of {name}", matrix.with_weights(weights), rng)
      }
    }
  }
}

fn even_matrix(count: Int, size: Int, within: F64, between: F64) -> Model {
  chances =
    List.filled_by(count, a => List.filled_by(count, b => if a == b { within } else { between }))
  planted.communities_by_matrix(List.filled(count, size), chances)
}

// Checks that a whole network has its stream's edges, and takes at most twice as long as collecting
// them. A busy machine can spoil a try, so there are several. Returns the number of edges.
fn race(name: Str, model: Model, first_rng: random.Rng) -> Size {
  for _ in 0..5 {
    start = Clock.monotonic()
    var rng = copy first_rng, stream = model.stream(), edges = List<Edge>()
    while stream.next(edit rng) is some(edge) { edges.push(edge) }
    middle = Clock.monotonic()
    rng = first_rng
    network = model.generate(edit rng)
    (streamed, whole) = (middle - start, Clock.monotonic() - middle)

    Console.print("{name}: streamed in {streamed.ms()} ms, and whole in {whole.ms()} ms")
    if network.edges != edges { fail Wrong { what: "{name}: the edges aren't the stream's" } }

    // Shorter times than this are mostly noise.
    if whole <= streamed * 2 or whole < 50ms { return edges.size }
  }

  fail Wrong { what: "{name}: a whole network is far slower than a stream" }
}

fn million(weight_of: fn(Int) -> F64) -> List<F64> { List.filled_by(1_000_000, weight_of) }

fn run(name: Str, bare: Model, weights: [F64]) -> Network {
  start = Clock.monotonic()
  model = bare.with_weights(weights)
  weighted = Clock.monotonic()
  expected = model.expected_edges()
  counted = Clock.monotonic()
  var rng = random.new(1), network = model.generate(edit rng)
  drawn = network.edges.size
  generated = Clock.monotonic()
  connecting = connect_and_check(name, edit network, edit rng)

  Console.print("{name}: {drawn} edges, {expected.round()} expected")
  Console.print(
    "  weights {(weighted - start).ms()}, counts {(counted - weighted).ms()}, generate {(generated - counted).ms()}, connect {connecting.ms()} ms"
  )

  if not F64(drawn).is_near(expected, 0.005 * expected) {
    fail Wrong { what: "{name}: the count is off" }
  }

  if generated - start + connecting > time_limit { fail Wrong { what: "{name}: it's too slow" } }
  network
}

fn check_counts(model: Model, within: F64, between: F64) {
  check_close(model.expected_edges_of(:within), within)
  check_close(model.expected_edges_of(:between), between)
}

fn check_each_two(model: Model) {
  start = Clock.monotonic()
  var total = 0.0
  for a in 0..model.community_count() {
    for b in 0..=a { total += model.expected_edges_between(a, b) }
  }

  Console.print("  counts for each two communities {(Clock.monotonic() - start).ms()} ms")
  check_close(total, model.expected_edges())
}

fn check_close(found: F64, right: F64) {
  if not found.is_near(right, 1e-6 * right) { fail Wrong { what: "{found} should be {right}" } }
}
