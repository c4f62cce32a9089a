import planted { Edge, Model, Network, Pieces }
import random
import runtime
import sim
import tasks
import ./helpers { Repeating, expect_good_additions, is_likely, is_simple, pieces_of, streamed }
import ./inputs { any_communities, model_of, small_models }
import ./plain

fn shuffled(model: Model, seed: Int) -> Network {
  var rng = random.new(seed), network = model.generate(edit rng)
  network.shuffle(edit rng)
  network
}

fn drawn_numbers(network: Network) -> List<Int> {
  List.filled_by(network.model.node_count(), node => network.drawn_number_of(node))
}

// Returns the edges in the order that they have now, but under the numbers they were drawn with.
fn in_drawn_numbers(network: Network) -> List<Edge> {
  network.edges.map(edge => {
    (a, b) = (network.drawn_number_of(edge.low), network.drawn_number_of(edge.high))
    Edge { low: u32(min(a, b)), high: u32(max(a, b)), kind: edge.kind }
  })
}

fn in_order(edges: [Edge]) -> List<Edge> { edges.sorted_by(edge => (edge.low, edge.high)) }

// Checks that a network is another that hasn't been shuffled, but for its numbers and its order.
fn expect_same_but_shuffled(network: Network, before: Network) {
  numbers = drawn_numbers(network)
  expect numbers.sorted() == List.filled_by(before.model.node_count(), node => node)
  expect is_simple(numbers.size, network.edges)
  expect in_order(in_drawn_numbers(network)) == in_order(before.edges)

  (labels, degrees) = (before.model.labels(), plain.degrees(numbers.size, before.edges))
  expect network.labels() == numbers.map(number => labels[number])
  expect network.degrees() == numbers.map(number => degrees[number])
  expect network.piece_count() == plain.firsts(numbers.size, before.edges).size
  expect planted.Kind.all.all(kind => network.count_of(kind) == before.count_of(kind))
}

test "shuffling changes only numbers and order" (seed: u32, numbers: List<u64>) {
  var rng = random.new(seed), source = Repeating { numbers }
  for model in small_models() {
    var network = model.generate(edit rng)
    if seed % 2 == 0 { network.connect(edit rng) }
    before = copy network
    network.shuffle(edit source)
    expect_same_but_shuffled(network, before)
    network.shuffle(edit rng)
    expect_same_but_shuffled(network, before)
  }
}

test "a shuffle's numbers and order are the plain version's" (seed: u32) {
  for model in small_models() {
    var rng = random.new(seed), network = model.generate(edit rng), plain_rng = copy rng
    expected = plain.shuffled(model.node_count(), network.edges, edit plain_rng)
    network.shuffle(edit rng)
    expect (drawn_numbers(network), network.edges) == expected and rng.next() == plain_rng.next()
  }
}

test "until a network is shuffled, each node has the number that it was drawn with" {
  var rng = random.new(1)
  network = planted.communities([3, 2], within: 1.0, between: 0.0).generate(edit rng)
  expect drawn_numbers(network) == [0, 1, 2, 3, 4] and network.labels() == [0, 0, 0, 1, 1]
}

test "two cliques stay two cliques when they're shuffled" (numbers: List<u64>) {
  var source = Repeating { numbers }
  var network = planted.communities([3, 2], within: 1.0, between: 0.0).generate(edit source)
  network.shuffle(edit source)
  expect network.edges.size == 4 and network.count_of(:within) == 4 and network.piece_count() == 2

  labels = network.labels()
  expect labels.sorted() == [0, 0, 0, 1, 1]
  expect network.degrees() == labels.map(label => 2 - label)
  expect is_simple(5, network.edges)
  expect network.edges.all(edge => labels[edge.low] == labels[edge.high])
}

test "each numbering of a ring is as likely, and so is each order of its edges" {
  model = planted.ring(4, reach: 1, shortcut_chance: 0.0)
  var numberings = Map<List<Int>, Int>(), orders = Map<List<(u32, u32)>, Int>()
  var both = Map<(List<Int>, List<(u32, u32)>), Int>()
  for seed in 0..24_000 {
    network = shuffled(model, seed)
    order = in_drawn_numbers(network).map(edge => (edge.low, edge.high))
    expect order.sorted() == [(0, 1), (0, 3), (1, 2), (2, 3)]
    numberings.increment(drawn_numbers(network))
    orders.increment(order)
    both.increment((drawn_numbers(network), order))
  }

  expect numberings.size == 24 and numberings.all((_, count) => 850 <= count <= 1150)
  expect orders.size == 24 and orders.all((_, count) => 850 <= count <= 1150)

  // Neither tells anything about the other.
  expect both.size == 576 and both.all((_, count) => is_likely(count, 24_000, 1.0 / 576.0))
}

test "hubs keep their edges and degrees through two shuffles, and a seed repeats them" {
  model = planted.hubs(1000, links: 3)
  var rng = random.new(7), network = model.generate(edit rng)
  before = copy network
  network.shuffle(edit rng)
  expect network.count_of(:founding) == 6 and network.count_of(:attached) == 2988
  expect_same_but_shuffled(network, before)

  again = shuffled(model, 7)
  expect again.edges == network.edges and drawn_numbers(again) == drawn_numbers(network)

  network.shuffle(edit rng)
  expect_same_but_shuffled(network, before)
  expect drawn_numbers(network) != drawn_numbers(again)
}

test "a shuffle's numbering depends on neither the model nor an earlier shuffle" {
  var rng = random.new(1)
  ring = planted.ring(6, reach: 1, shortcut_chance: 0.0).generate(edit rng)
  var network = each(ring, shuffled(planted.hubs(6, links: 2), 1))
  rng = random.new(3)
  network.shuffle(edit rng)
  expect drawn_numbers(network) == [2, 5, 1, 0, 3, 4]
}

test "neither numbers nor order give ten communities away" {
  set_time_limit(120s)
  var model = planted.communities(List.filled(10, 10_000), within: 0.0016, between: 0.00004)
  has_weights = each(false, true)
  if has_weights {
    model = model.with_weights(List.filled_by(100_000, node => F64(1 + node % 7)))
  }

  network = shuffled(model, 1)
  labels = network.labels()

  guessed = List.filled_by(100_000, node => node).count(node => labels[node] == node / 10_000)
  expect 9000 <= guessed <= 11_000
  expect 1600 <= network.edges[..10_000].count(edge => edge.kind == :between) <= 2100
  expect network.edges.all(
    edge => (edge.kind == :within) == (labels[edge.low] == labels[edge.high])
  )
}

test "shuffling leaves a network of no nodes, or of one, as it was" {
  node_count = each(0, 1)
  model = each(planted.communities([0, node_count], 1.0, 1.0), planted.ring(node_count, 1, 1.0))
  network = shuffled(model, 1)
  expect network.edges.is_empty() and network.piece_count() == node_count
  expect drawn_numbers(network) == List.filled(node_count, 0) and network.labels() == model.labels()
  expect network.degrees() == List.filled(node_count, 0)
}

test "shuffling ends on a source that's stuck" {
  var rng = random.new(7), network = planted.hubs(1000, links: 3).generate(edit rng)
  var source = Repeating { numbers: [each(u64(0), u64.max_value())] }
  before = copy network
  network.shuffle(edit source)
  expect_same_but_shuffled(network, before)
  expect source.used == 999 + 2993
}

test "a shuffled network's model is as it was, and draws networks that aren't shuffled" {
  for model in small_models() {
    kept = shuffled(model, 1).model
    var first = random.new(2), second = random.new(2), third = random.new(2)
    network = kept.generate(edit first)
    expect network.edges == model.generate(edit second).edges
    expect network.edges == streamed(kept, edit third)
    expect drawn_numbers(network) == List.filled_by(model.node_count(), node => node)
    expect network.labels() == model.labels()
    expect List.filled_by(model.node_count(), node => kept.community_of(node)) == model.labels()
  }
}

// Asks the network's model for the edges that would connect the network.
fn additions_by_model(network: Network) -> List<Edge> {
  var rng = random.new(1)
  network.model.connecting_edges(pieces_of(network.model.node_count(), network.edges), edit rng)
}

// Returns none if the request panics, which has to say to ask the network.
fn answer_to<T: Copy + Owned>(request: concurrent fn() -> T) -> T? {
  sim.allow_panics(1000)
  tasks.isolated(request) catch _ {
    expect runtime.last_stop() is some(stop) and stop.message.contains("ask the network")
    return none
  }
}

fn two_sides() -> Model { planted.communities([500, 500], within: 0.0, between: 0.001) }

test "the model of two shuffled sides refuses labels and additions, and the network gives them" {
  var rng = random.new(7), network = two_sides().generate(edit rng)
  network.shuffle(edit rng)
  expect answer_to(() => network.model.labels()) is none
  expect answer_to(() => additions_by_model(network)) is none

  network.connect(edit rng)
  labels = network.labels()
  expect network.count_of(:between) == 243 and network.count_of(:added) == 756
  expect network.edges.all(edge => labels[edge.low] != labels[edge.high])
}

test "a shuffled network's model still gives counts and communities, and the first model labels" {
  model = two_sides()
  network = shuffled(model, 7)
  expect model.labels() == List.filled(500, Size(0)) + List.filled(500, Size(1))
  expect network.model.node_count() == 1000 and network.model.expected_edges() == 250.0
  expect drawn_numbers(network).map(number => network.model.community_of(number))
    == network.labels()

  var rng = random.new(7)
  again = network.model.generate(edit rng)
  expect again.model.labels() == model.labels() and additions_by_model(again).size == 756
}

test "a shuffle that moves nothing still has the network's model refuse labels" {
  var source = Repeating { numbers: [u64.max_value()] }
  var network = planted.ring(6, reach: 1, shortcut_chance: 0.0).generate(edit source)
  network.shuffle(edit source)
  expect drawn_numbers(network) == [0, 1, 2, 3, 4, 5]
  expect answer_to(() => network.model.labels()) is none
}

test "giving a shuffled network's model weights returns one that answers in the drawn numbers" {
  network = shuffled(planted.communities([3, 2], within: 1.0, between: 0.0), 1)
  model = network.model.with_weights([1.0, 1.0, 4.0, 1.0, 3.0])
  expect model.labels() == [0, 0, 0, 1, 1] and model.scaled_weight_of(2) == 2.0

  var rng = random.new(1)
  expect model.connecting_edges(Pieces.new(5), edit rng).size == 4
}

type Step = shuffle | connect | draw_again
type Steps = List<Step> where it.size <= 6

test "a network's model refuses labels and additions just while the network is shuffled" (
  seed: u32,
  steps: Steps,
) {
  for model in small_models() + [planted.communities([], 0.5, 0.5)] {
    var rng = random.new(seed), network = model.generate(edit rng), is_shuffled = false
    for step in steps {
      match step {
        :shuffle => network.shuffle(edit rng)
        :connect => network.connect(edit rng)
        :draw_again => network = network.model.generate(edit rng)
      }

      if step != :connect { is_shuffled = step == :shuffle }
      labels = answer_to(() => network.model.labels())
      expect if is_shuffled { labels is none } else { labels == network.labels() }
      expect (answer_to(() => additions_by_model(network)) is none) == is_shuffled
    }
  }
}

test "a ring of shortcuts is connected, whether it's shuffled first or last" {
  model = planted.ring(1000, reach: 0, shortcut_chance: 0.001)
  var rng = random.new(1), network = model.generate(edit rng)
  (drawn_count, pieces) = (network.edges.size, network.piece_count())
  is_shuffled_first = each(true, false)
  if is_shuffled_first { network.shuffle(edit rng) }
  network.connect(edit rng)
  if not is_shuffled_first { network.shuffle(edit rng) }

  expect network.piece_count() == 1 and plain.firsts(1000, network.edges) == [0]
  expect pieces > 1 and network.count_of(:added) == pieces - 1
  expect network.edges.size == drawn_count + pieces - 1 and is_simple(1000, network.edges)

  edges = network.edges
  network.connect(edit rng)
  expect network.edges == edges
}

test "a shuffled network gets the additions that it would have got" (
  seed: u32,
  numbers: List<u64>,
) {
  var rng = random.new(seed)
  for model in small_models() {
    var network = model.generate(edit rng), unshuffled = copy network
    network.shuffle(edit rng)
    before = network.edges

    var source = Repeating { numbers }, same_source = Repeating { numbers }
    network.connect(edit source)
    unshuffled.connect(edit same_source)
    expect network.edges[..before.size] == before
    expect_same_but_shuffled(network, unshuffled)
    expect source.used == same_source.used + max(network.count_of(:added) - 1, 0)
  }
}

test "additions to shuffled communities keep the rules" (seed: u32, numbers: List<u64>) {
  for _ in 0..10 {
    recipe = any_communities()
    var network = shuffled(model_of(recipe), seed), source = Repeating { numbers }
    drawn = in_drawn_numbers(network)
    network.connect(edit source)
    expect_good_additions(recipe, drawn, in_drawn_numbers(network)[drawn.size..])
  }
}

test "the order of a shuffled network's additions gives nothing away" {
  model = planted.ring(4, reach: 0, shortcut_chance: 0.0)
  var orders = Map<List<u32>, Int>()
  for seed in 0..3000 {
    var rng = random.new(seed), network = model.generate(edit rng)
    network.shuffle(edit rng)
    network.connect(edit rng)
    orders.increment(in_drawn_numbers(network).map(edge => edge.high))
  }

  expect orders.size == 6 and orders.all((_, count) => is_likely(count, 3000, 1.0 / 6.0))
}
