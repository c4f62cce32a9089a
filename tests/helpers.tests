// What the tests of several modules share.

import planted { Edge, Model, Pieces, Source }
import random
import ./plain { Recipe }

// Supplies the given numbers over and over, however far from random they are. With none, it
// supplies zeros.
pub data Repeating { numbers: List<u64>, used: Size = 0 }

pub Repeating is Source {
  fn bits(edit self) -> u64 {
    @used += 1
    if @numbers.is_empty() { 0 } else { @numbers[(@used - 1) % @numbers.size] }
  }
}

// Supplies random numbers, and counts them.
pub data Counting { rng: random.Rng, used: Size = 0 }

pub Counting is Source {
  fn bits(edit self) -> u64 {
    @used += 1
    @rng.next()
  }
}

// Whether a count of successes is within five standard deviations of what's expected. For a chance
// of 0 or 1, it has to be exact.
pub fn is_likely(successes: Int, trials: Int, chance: F64) -> Bool {
  mean = F64(trials) * chance
  (F64(successes) - mean).abs() <= 5.0 * (mean * (1.0 - chance)).sqrt()
}

pub fn streamed<S: Source>(model: Model, edit source: S) -> List<Edge> {
  var stream = model.stream(), edges = List<Edge>()
  while stream.next(edit source) is some(edge) { edges.push(edge) }
  expect stream.next(edit source) is none
  edges
}

pub fn pieces_of(node_count: Int, edges: [Edge]) -> Pieces {
  var pieces = Pieces.new(node_count)
  for edge in edges { pieces.add(edge) }
  pieces
}

// A connected network's edges, and the number that its source has next.
pub data Outcome { drawn: List<Edge>, added: List<Edge>, next_number: u64 }

// Draws and connects a whole network, and checks that a stream gives the same one.
pub fn outcome_of<S: Source + Copy>(model: Model, start: S) -> Outcome {
  var source = copy start, network = model.generate(edit source), same_source = copy start
  drawn = streamed(model, edit same_source)
  expect network.edges == drawn

  network.connect(edit source)
  added = model.connecting_edges(pieces_of(model.node_count(), drawn), edit same_source)
  next_number = source.bits()
  expect network.edges == drawn + added and next_number == same_source.bits()
  expect network.piece_count() <= 1
  expect network.degrees() == plain.degrees(model.node_count(), network.edges)
  Outcome { drawn, added, next_number }
}

pub fn pairs_of(edges: [Edge]) -> Set<(Int, Int)> {
  Set.of(edges.map(edge => (Int(edge.low), Int(edge.high))))
}

// Whether each edge joins two different nodes of the network, and no two join the same ones.
pub fn is_simple(node_count: Int, edges: [Edge]) -> Bool {
  edges.all(edge => edge.low < edge.high < node_count) and pairs_of(edges).size == edges.size
}

// Draws a network for each trial from 1 on, and checks that each pair is linked about as often as
// its chance says.
pub fn expect_frequencies(
  node_count: Int,
  trials: Int,
  draw: fn(Int) -> List<Edge>,
  chance_of: fn(Int, Int) -> F64,
) {
  var seen = Map<(Int, Int), Int>()
  for trial in 1..=trials {
    for pair in pairs_of(draw(trial)) { seen.increment(pair) }
  }

  expect seen.all((pair, _) => pair.1 < node_count)
  for high in 0..node_count {
    for low in 0..high {
      expect is_likely(seen.get((low, high)) else 0, trials, chance_of(low, high))
    }
  }
}

// Returns `bits`, and numbers at all distances on both sides of the next one whose gap is shorter.
pub fn near_a_change_of_gap(bits: u64, chance: F64) -> List<u64> {
  var low = bits, high = u64.max_value()
  while high - low > 1 {
    middle = low + (high - low) / 2
    if plain.gap(middle, chance) == plain.gap(bits, chance) { low = middle } else { high = middle }
  }

  var numbers: List<u64> = [bits, low, high]
  for shift in 12..48 {
    numbers.extend([low -% (u64(1) << shift), high +% (u64(1) << shift)])
  }

  numbers
}

// Checks the rules for connecting a network of communities that has these edges.
pub fn expect_good_additions(recipe: Recipe, edges: [Edge], added: [Edge]) {
  labels = plain.labels(recipe)
  expect added.size == max(plain.firsts(labels.size, edges).size - 1, 0)
  expect plain.firsts(labels.size, edges + added).size <= 1
  expect added.all(edge => edge.kind == :added) and is_simple(labels.size, edges + added)

  ends = added.map(edge => (labels[edge.low], labels[edge.high]))
  expect ends.count(((a, b)) => plain.chance_of(recipe, a, b) == 0.0)
    == plain.fewest_zero_pairs(recipe, edges)

  sharp = Set.of(labels.filter(label => plain.chance_of(recipe, label, label) != 0.0))
  expect ends.count(((a, b)) => a != b and sharp.has(a) and sharp.has(b)) < max(sharp.size, 1)
}
