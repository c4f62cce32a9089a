// This file is only here for its claims. Each function builds a model and draws from it as a caller
// would, and its claims say what comes out, in terms of the caller's own arguments.

import ./planted { Edge, Model, Network, Pair, Pieces, Source, max_nodes }
import ./src/connecting/ways {
  any_order_keeps_what_was_planted, connect_keeps_what_was_planted, connecting_edges_keep_the_rules,
}
import ./src/connectivity { is_connected, number_of_pieces }
import ./src/edge { degree_in, has_edge, has_no_repeats, without_additions }
import ./src/numbering { numbers_are_no_matter }
import ./src/pieces { firsts_are_right }
import ./src/sameness { reordering_keeps_pieces }

spec fn is_chance(number: F64) -> Bool { 0.0 <= number <= 1.0 }

spec fn are_valid(sizes: [Int]) -> Bool {
  (every size in sizes { size >= 0 }) and sizes.sum() <= max_nodes
}

spec fn is_member(sizes: [Int], community: Int, node: Int) -> Bool {
  0 <= community < sizes.size and sizes[..community].sum() <= node < sizes[..community + 1].sum()
}

spec fn joins(sizes: [Int], a: Int, b: Int, pair: Pair) -> Bool {
  is_member(sizes, a, pair.low) and is_member(sizes, b, pair.high)
}

spec fn is_simple(node_count: Int, edges: [Edge]) -> Bool {
  has_no_repeats(edges) and every edge in edges { edge.low < edge.high < node_count }
}

// Whether the edges from community a to community b are right for this chance.
spec fn respects(sizes: [Int], a: Int, b: Int, chance: F64, edges: [Edge]) -> Bool {
  (every edge in edges {
    if joins(sizes, a, b, edge.pair()) {
      chance != 0.0 and edge.kind == if a == b { :within } else { :between }
    }
  })
    and every pair: Pair {
      if joins(sizes, a, b, pair) and chance == 1.0 { has_edge(edges, pair) }
    }
}

spec fn has_counts(model: Model, node_count: Int, community_count: Int) -> Bool {
  model.node_count() == node_count and model.community_count() == community_count
}

pub fn two_chances_model(sizes: [Int], within: F64, between: F64) -> Model {
  claim if succeeds { has_counts(result, sizes.sum(), sizes.size) }
  claim if succeeds {
    every a in 0..sizes.size {
      every b in 0..sizes.size {
        result.may_link(a, b) == ((if a == b { within } else { between }) != 0.0)
      }
    }
  }

  planted.communities(sizes, within, between)
}

pub fn matrix_model(sizes: [Int], chances: [List<F64>]) -> Model {
  claim if succeeds { has_counts(result, sizes.sum(), sizes.size) }
  claim if succeeds {
    is_valid_matrix(sizes.size, chances) and every a in 0..sizes.size {
      every b in 0..sizes.size { result.may_link(a, b) == (chances[a][b] != 0.0) }
    }
  }

  planted.communities_by_matrix(sizes, chances)
}

pub fn hubs_model(node_count: Int, links: Int) -> Model {
  claim if succeeds { has_counts(result, node_count, 1) }

  planted.hubs(node_count, links)
}

pub fn ring_model(node_count: Int, reach: Int, chance: F64) -> Model {
  claim if succeeds { has_counts(result, node_count, 1) }

  planted.ring(node_count, reach, chance)
}

pub fn labels(sizes: [Int], within: F64, between: F64) -> List<Size> {
  claim if succeeds {
    result.size == sizes.sum() and every node, label in result { is_member(sizes, label, node) }
  }

  planted.communities(sizes, within, between).labels()
}

pub fn matrix_labels(sizes: [Int], chances: [List<F64>]) -> List<Size> {
  claim if succeeds {
    result.size == sizes.sum() and every node, label in result { is_member(sizes, label, node) }
  }

  planted.communities_by_matrix(sizes, chances).labels()
}

// The labels are what the other claims mean by a node's community, whatever the model.
pub fn any_labels(model: Model) -> List<Size> {
  claim result.size == model.node_count()
  claim every node, label in result { label == model.community_of(node) < model.community_count() }

  model.labels()
}

// An interrupted stream's caller takes a number for itself after every so many edges.
pub type Way = whole | streamed | interrupted(Period)
pub type Period = Int where it >= 1

fn draw<S: Source>(model: Model, way: Way, edit source: S) -> List<Edge> {
  claim model.can_give(result)

  if way is :whole { return model.generate(edit source).edges }
  var stream = model.stream(), edges = List<Edge>()
  while stream.next(edit source) is some(edge) {
    invariant identical(stream.model(), model.unshuffled()) and edges == stream.given()

    edges.push(edge)
    if way is :interrupted(period) and edges.size % period == 0 { _ = source.bits() }
  }

  edges
}

pub fn two_chances<S: Source>(
  sizes: [Int],
  within: F64,
  between: F64,
  way: Way,
  edit source: S,
) -> List<Edge> {
  claim succeeds == (are_valid(sizes) and is_chance(within) and is_chance(between))
  claim if succeeds { is_simple(sizes.sum(), result) }
  claim if succeeds {
    every a in 0..sizes.size {
      every b in 0..sizes.size {
        respects(sizes, a, b, if a == b { within } else { between }, result)
      }
    }
  }

  draw(planted.communities(sizes, within, between), way, edit source)
}

spec fn is_valid_matrix(size: Int, chances: [List<F64>]) -> Bool {
  chances.size == size and (every row in chances { row.size == size }) and every a in 0..size {
    every b in 0..size { is_chance(chances[a][b]) and chances[a][b] == chances[b][a] }
  }
}

pub fn matrix<S: Source>(
  sizes: [Int],
  chances: [List<F64>],
  way: Way,
  edit source: S,
) -> List<Edge> {
  claim succeeds == (are_valid(sizes) and is_valid_matrix(sizes.size, chances))
  claim if succeeds { is_simple(sizes.sum(), result) }
  claim if succeeds {
    every a in 0..sizes.size {
      every b in 0..sizes.size { respects(sizes, a, b, chances[a][b], result) }
    }
  }

  model = planted.communities_by_matrix(sizes, chances)
  prove every community in 0..sizes.size {
    every node in 0..model.node_count() {
      if is_member(sizes, community, node) { model.community_of(node) == community }
    }
  }

  draw(model, way, edit source)
}

spec fn are_weights_for(sizes: [Int], weights: [F64]) -> Bool {
  weights.size == sizes.sum() and every weight in weights { weight.is_finite() and weight > 0.0 }
}

pub fn two_chances_with_weights<S: Source>(
  sizes: [Int],
  within: F64,
  between: F64,
  weights: [F64],
  way: Way,
  edit source: S,
) -> List<Edge> {
  claim succeeds
    == (are_valid(sizes)
      and is_chance(within)
      and is_chance(between)
      and are_weights_for(sizes, weights))
  claim if succeeds { is_simple(sizes.sum(), result) }
  claim if succeeds {
    every a in 0..sizes.size {
      every b in 0..sizes.size {
        respects(sizes, a, b, if a == b { within } else { between }, result)
      }
    }
  }

  draw_with_weights(planted.communities(sizes, within, between), weights, way, edit source)
}

pub fn matrix_with_weights<S: Source>(
  sizes: [Int],
  chances: [List<F64>],
  weights: [F64],
  way: Way,
  edit source: S,
) -> List<Edge> {
  claim succeeds
    == (are_valid(sizes)
      and is_valid_matrix(sizes.size, chances)
      and are_weights_for(sizes, weights))
  claim if succeeds { is_simple(sizes.sum(), result) }
  claim if succeeds {
    every a in 0..sizes.size {
      every b in 0..sizes.size { respects(sizes, a, b, chances[a][b], result) }
    }
  }

  model = planted.communities_by_matrix(sizes, chances)
  prove every community in 0..sizes.size {
    every node in 0..model.node_count() {
      if is_member(sizes, community, node) { model.community_of(node) == community }
    }
  }

  draw_with_weights(model, weights, way, edit source)
}

// What's drawn with weights keeps every rule of the model that they were given to.
fn draw_with_weights<S: Source>(
  model: Model,
  weights: [F64],
  way: Way,
  edit source: S,
) -> List<Edge> {
  claim succeeds == model.accepts(weights)
  claim if succeeds { model.can_give(result) }

  draw(model.with_weights(weights), way, edit source)
}

// Connecting goes by `may_link`, so it pays no heed to weights.
pub fn weighted_model(model: Model, weights: [F64]) -> Model {
  claim if succeeds {
    has_counts(result, model.node_count(), model.community_count())
  }

  claim if succeeds {
    every node in 0..model.node_count() { result.community_of(node) == model.community_of(node) }
  }

  claim if succeeds {
    every a in 0..model.community_count() {
      every b in 0..model.community_count() { result.may_link(a, b) == model.may_link(a, b) }
    }
  }

  model.with_weights(weights)
}

spec fn are_even(model: Model, weights: [F64]) -> Bool {
  weights.size == model.node_count() and every u in 0..weights.size {
    every v in 0..weights.size {
      if model.community_of(u) == model.community_of(v) { weights[u] == weights[v] }
    }
  }
}

// Returns a model without weights, the same with `last`, and the same with `first` and then `last`.
pub fn even_weights(
  sizes: [Int],
  within: F64,
  between: F64,
  first: [F64],
  last: [F64],
) -> (Model, Model, Model) {
  claim if succeeds and are_even(result.0, last) {
    identical(result.0, result.1) and identical(result.0, result.2)
  }

  model = planted.communities(sizes, within, between)
  (model, model.with_weights(last), model.with_weights(first).with_weights(last))
}

pub fn even_weights_by_matrix(
  sizes: [Int],
  chances: [List<F64>],
  first: [F64],
  last: [F64],
) -> (Model, Model, Model) {
  claim if succeeds and are_even(result.0, last) {
    identical(result.0, result.1) and identical(result.0, result.2)
  }

  model = planted.communities_by_matrix(sizes, chances)
  (model, model.with_weights(last), model.with_weights(first).with_weights(last))
}

pub fn hubs_with_weights(node_count: Int, links: Int, weights: [F64]) -> Model {
  claim fails

  planted.hubs(node_count, links).with_weights(weights)
}

pub fn ring_with_weights(node_count: Int, reach: Int, chance: F64, weights: [F64]) -> Model {
  claim fails

  planted.ring(node_count, reach, chance).with_weights(weights)
}

pub fn power_law<S: Source>(count: Int, exponent: F64, top: F64, edit source: S) -> List<F64> {
  claim succeeds
    == (0 <= count <= max_nodes
      and exponent.is_finite()
      and exponent > 1.0
      and top.is_finite()
      and top >= 1.0)
  claim if succeeds { result.size == count }

  planted.power_law_weights(count, exponent, top, edit source)
}

spec fn steps_apart(node_count: Int, pair: Pair) -> Int {
  min(pair.high - pair.low, pair.low + node_count - pair.high)
}

pub fn ring<S: Source>(
  node_count: Int,
  reach: Int,
  chance: F64,
  way: Way,
  edit source: S,
) -> List<Edge> {
  claim succeeds == (0 <= node_count <= max_nodes and reach >= 0 and is_chance(chance))
  claim if succeeds { is_simple(node_count, result) }
  claim if succeeds {
    every edge in result {
      if steps_apart(node_count, edge.pair()) <= reach {
        edge.kind == :neighbor
      } else {
        edge.kind == :shortcut and chance != 0.0
      }
    }
  }

  claim if succeeds {
    every pair: Pair {
      if pair.high < node_count and (steps_apart(node_count, pair) <= reach or chance == 1.0) {
        has_edge(result, pair)
      }
    }
  }

  draw(planted.ring(node_count, reach, chance), way, edit source)
}

pub fn hubs<S: Source>(node_count: Int, links: Int, way: Way, edit source: S) -> List<Edge> {
  claim succeeds == (1 <= links < node_count <= max_nodes)
  claim if succeeds { is_simple(node_count, result) }
  claim if succeeds {
    every edge in result {
      edge.kind == if edge.high <= links { :founding } else { :attached }
    }
  }

  claim if succeeds {
    every pair: Pair {
      if pair.high <= links { has_edge(result, pair) }
    }
  }

  claim if succeeds {
    every node in links + 1..node_count { result.count(edge => edge.high == node) == links }
  }

  draw(planted.hubs(node_count, links), way, edit source)
}

// Returns the number of pieces that a network was drawn in, and its edges once it's connected.
pub fn connect_whole<S: Source>(model: Model, edit source: S) -> (Size, List<Edge>) {
  spec drawn = without_additions(result.1)
  claim is_connected(model.node_count(), result.1) and is_simple(model.node_count(), result.1)
  claim model.can_give(drawn) and result.0 == number_of_pieces(model.node_count(), drawn)
  claim result.1.size == drawn.size + max(result.0 - 1, 0)
  claim drawn.size <= result.1.size and model.keeps_what_was_planted(drawn, result.1[drawn.size..])

  var network = model.generate(edit source)
  spec before = network.edges
  piece_count = network.piece_count()
  network.connect(edit source)
  prove without_additions(network.edges[before.size..]).is_empty()
  proof connect_keeps_what_was_planted(model.shape, before, network.edges[before.size..])
  (piece_count, network.edges)
}

// Connects the edges that a stream gave, whatever they are.
pub fn connect_streamed<S: Source>(model: Model, drawn: [Edge], edit source: S) -> List<Edge> {
  proved require drawn.all(edge => edge.high < model.node_count())
  claim is_connected(model.node_count(), drawn + result)
  claim result.size == max(number_of_pieces(model.node_count(), drawn) - 1, 0)
  claim every edge in result { edge.kind == :added }
  claim if has_no_repeats(drawn) { is_simple(model.node_count(), drawn + result) }
  claim model.keeps_what_was_planted(drawn, result)

  tracked = pieces_of(model.node_count(), drawn)
  added = model.connecting_edges(tracked, edit source)
  proof firsts_are_right(tracked, drawn)
  proof connecting_edges_keep_the_rules(model.shape, tracked, drawn, added)
  added
}

fn pieces_of(node_count: planted.NodeCount, edges: [Edge]) -> Pieces {
  require edges.all(edge => edge.high < node_count)
  claim result.node_count() == node_count and result.describes(edges)

  var tracked = Pieces.new(node_count)
  for edge in edges { tracked.add(edge) }
  tracked
}

// The network's edges, with each end put back into the number that it was drawn with.
spec fn put_back(network: Network) -> [Edge] {
  network.edges.map(edge => {
    if edge.high >= network.model.node_count() { return edge }
    (a, b) = (network.drawn_number_of(edge.low), network.drawn_number_of(edge.high))
    if a == b {
      edge
    } else {
      Edge { low: u32(min(a, b)), high: u32(max(a, b)), kind: edge.kind }
    }
  })
}

proof fn put_back_is_in_drawn_numbers(network: Network) {
  claim put_back(network) == network.model.in_drawn_numbers(network.edges)
}

// The model may be a shuffled network's.
pub fn not_shuffled<S: Source>(model: Model, edit source: S) -> Network {
  claim every node in 0..result.model.node_count() { result.drawn_number_of(node) == node }

  var network = model.generate(edit source)
  if source.bits() % 2 == 0 { network.connect(edit source) }
  network
}

// The network may have been shuffled or connected already.
pub fn shuffle<S: Source>(network: Network, edit source: S) -> Network {
  spec size = network.model.node_count()
  claim has_counts(result.model, size, network.model.community_count())
  claim every node in 0..size {
    result.model.community_of(node) == network.model.community_of(node)
  }

  // No two nodes lead back to the same one, so none is lost.
  claim every node in 0..size {
    result.drawn_number_of(node) < size and every other in 0..node {
      result.drawn_number_of(other) != result.drawn_number_of(node)
    }
  }

  claim is_simple(size, result.edges) and is_permutation(put_back(result), put_back(network))
  claim number_of_pieces(size, result.edges) == number_of_pieces(size, network.edges)
  claim every now in 0..size {
    every was in 0..size {
      if result.drawn_number_of(now) == network.drawn_number_of(was) {
        degree_in(result.edges, now) == degree_in(network.edges, was)
      }
    }
  }

  var shuffled = copy network
  shuffled.shuffle(edit source)
  proof put_back_is_in_drawn_numbers(network)
  proof numbers_are_no_matter(network.model.numbering, network.model.shape, network.edges)
  proof numbers_are_no_matter(shuffled.model.numbering, shuffled.model.shape, shuffled.edges)
  proof reordering_keeps_pieces(size, put_back(shuffled), put_back(network))
  shuffled
}

// Returns a network that's been shuffled, and the same once it's connected.
pub fn connect_shuffled<S: Source>(model: Model, edit source: S) -> (Network, Network) {
  spec drawn = put_back(result.0)
  claim drawn.is_prefix_of(put_back(result.1))
  claim model.keeps_what_was_planted(drawn, put_back(result.1)[drawn.size..])

  var network = model.generate(edit source)
  spec first = network.edges
  network.shuffle(edit source)
  before = copy network
  network.connect(edit source)
  proof put_back_is_in_drawn_numbers(before)
  proof put_back_is_in_drawn_numbers(network)
  proof numbers_are_no_matter(before.model.numbering, before.model.shape, before.edges)
  spec back = put_back(before)
  spec added = network.model.in_drawn_numbers(network.edges[back.size..])
  prove put_back(network) == back + added
  proof permutation_has_same_items(back, first)
  proof any_order_keeps_what_was_planted(network.model.shape, back, added)
  (before, network)
}

// Whether each drawn edge of communities has the kind that its ends' labels give it, and a chance
// above zero.
spec fn fit(labels: [Size], network: Network) -> Bool {
  labels.size == network.model.node_count() and every edge in network.edges {
    if edge.kind == :within or edge.kind == :between {
      (edge.kind == :within) == (labels[edge.low] == labels[edge.high])
        and network.model.may_link(labels[edge.low], labels[edge.high])
    }
  }
}

proof fn drawn_communities_fit(labels: [Size], network: Network) {
  require labels.size == network.model.node_count()
  require every node, label in labels {
    label == network.model.community_of(network.drawn_number_of(node))
  }

  claim fit(labels, network)
}

// Labels fit the network's edges, whether it's shuffled or not, and whichever is asked for them.
pub fn labels_of(network: Network, asks_model: Bool) -> List<Size> {
  claim fit(result, network)
  claim every node, label in result {
    label == network.model.community_of(network.drawn_number_of(node))
  }

  given = if asks_model { network.model.labels() } else { network.labels() }
  proof drawn_communities_fit(given, network)
  given
}

// So do the additions that a network's model gives for that network's edges.
pub fn connect_by_model<S: Source>(network: Network, edit source: S) -> List<Edge> {
  claim network.model.keeps_what_was_planted(
    put_back(network),
    network.model.in_drawn_numbers(result),
  )

  added = connect_streamed(network.model, network.edges, edit source)
  prove put_back(network) == network.edges and network.model.in_drawn_numbers(added) == added
  added
}
