import random
import sim
import ./edge { max_nodes, pack, unpack }
import ./forecast { halvings_error }
import ./pairs { Grid }
import ./source { fraction }
import ../tests/helpers { Counting, Repeating, is_likely, near_a_change_of_gap }

fn swept<S: Source>(node_count: Int, chance: Chance, edit source: S) -> List<Edge> {
  var sweep = Sweep(:among(Span { start: 0, end: node_count }), chance, :within)
  var edges = List<Edge>()
  while sweep.next(edit source) is some(edge) { edges.push(edge) }
  expect sweep.next(edit source) is none
  edges
}

test "chances of 0 and 1 are exact, and use no random numbers" {
  var source = Repeating { numbers: [] }
  expect swept(max_nodes, each(0.0, -0.0), edit source).is_empty()
  expect swept(10, 1.0, edit source).size == 45
  expect source.used == 0
}

test "the most extreme numbers and chances give all the edges or none" {
  var lowest = Repeating { numbers: [0] }, highest = Repeating { numbers: [u64.max_value()] }
  expect swept(10, 0.5, edit lowest).is_empty()
  expect swept(10, 0.5, edit highest).size == 45
  expect swept(max_nodes, F64.from_bits(1), edit highest).is_empty()
}

test "the largest chance below 1 misses only on the lowest fraction, which equals what it lacks" {
  var lowest = Repeating { numbers: [0] }, next_lowest = Repeating { numbers: [1 << 12] }
  expect swept(10, 1.0.nextafter(0.0), edit lowest).size == 22
  expect swept(10, 1.0.nextafter(0.0), edit next_lowest).size == 45
}

test "each graph on three nodes is as likely as if a coin were tossed for each pair" {
  chance = each(0.1, 0.5, 0.8)
  var rng = random.new(1), seen = Map<List<Edge>, Int>()
  for _ in 0..20_000 { seen.increment(swept(3, chance, edit rng)) }
  expect seen.size == 8
  for edges, count in seen {
    expect is_likely(count, 20_000, chance.powi(edges.size) * (1.0 - chance).powi(3 - edges.size))
  }
}

test "a sweep of the largest network takes one number for each edge, and one to end" {
  var source = Counting { rng: random.new(2) }
  edges = swept(max_nodes, 1e-15, edit source)
  expect is_likely(edges.size, 2_305_843_005_992_468_481, 1e-15)
  expect source.used == edges.size + 1
}

fn any_pairs() -> Pairs {
  start = sim.one_of([0, 7, 1 << 29])
  middle = start + sim.one_of([1, 2, 49, 100, 1 + Sim.below(1 << 29)])
  end = sim.one_of([middle + 1, middle + 1 + Sim.below(1000), max_nodes])
  if Sim.below(2) == 0 { return :among(Span { start, end }) }
  :across(Grid { lows: Span { start, end: middle }, highs: Span { start: middle, end } })
}

// Gives the sweep's first pair an edge, so that a run can follow it.
fn begun(take sweep: Sweep) -> Sweep {
  var highest = Repeating { numbers: [u64.max_value()] }
  _ = sweep.next(edit highest)
  sweep
}

// The halvings are as far off as a forecast's can be, and the gaps are as close to changing.
test "a run has the edges that next gives, and can be taken back" (seed: u32, is_close: Bool) {
  var rng = random.new(seed)
  chance = sim.one_of([1.0, 0.999, 0.5, 0.08, 1e-4, 2e-7, 2e-8, 1e-12])
  pairs = any_pairs()
  from = sim.one_of([0, rng.below(pairs.size()), max(pairs.size() - rng.below(1000), 0)])
  start = begun(Sweep.part(pairs, from, pairs.size(), chance, :within))

  var numbers = List.filled_by(43, _ => rng.next())
  if is_close {
    numbers[rng.below(20)] = sim.one_of(near_a_change_of_gap(rng.next(), chance))
  }

  error = sim.one_of([-1.0, 1.0]) * (halvings_error - 1e-11)
  halvings = numbers.map(bits => error - fraction(bits).log2())

  var fast = copy start, slow = copy start, ends = List.filled(43, u64(0))
  var source = Repeating { numbers }
  run = fast.run(halvings, edit ends)
  for pair in ends[..run.size] { expect slow.next(edit source) == unpack(pair, run.kind) }
  expect fast.at == slow.at and source.used == if run.is_certain { 0 } else { run.size }

  if not run.is_certain {
    first = pairs.at(min(from, pairs.size() - 1))
    if run.size > 0 { fast.take_back(run.size, pack(first.low, first.high)) }
    expect fast.at == start.at
  }
}

test "a run goes on for as long as it has numbers" {
  var sweep = begun(Sweep(:among(Span { start: 0, end: 1000 }), 0.01, :within))
  var ends = List.filled(64, u64(0))
  expect sweep.run(List.filled(64, 1.5), edit ends) == Run { size: 64 }
}

test "a run that lands anywhere but forward is dropped" {
  start = begun(Sweep(:among(Span { start: 0, end: 1000 }), 0.01, :within))
  var sweep = copy start, ends = List.filled(64, u64(0)), halvings = List.filled(64, 1.5)
  halvings[each(0, 7, 8, 63)] = each(-0.007, -1.5, F64.nan())
  expect sweep.run(halvings, edit ends).size == 0 and sweep.at == start.at
}

test "a run in a narrow table stops before its rows overflow a float" {
  grid = Grid { lows: Span { start: 0, end: 1 }, highs: Span { start: 1, end: max_nodes } }
  var fast = begun(Sweep(:across(grid), 1e-5, :between)), slow = copy fast
  var source = Repeating { numbers: [1 << 62] }, ends = List.filled(64, u64(0))
  expect fast.run(List.filled(64, 2.0), edit ends).size == 7
  for pair in ends[..7] { expect slow.next(edit source) == unpack(pair, :between) }
}

// A slip in the floats would only drop runs, and so make sweeps slow.
test "no run is dropped, wherever it is in a table" (seed: u32) {
  var rng = random.new(seed), ends = List.filled(64, u64(0))
  pairs = any_pairs()
  from = rng.below(pairs.size())
  var sweep = begun(Sweep.part(pairs, from, pairs.size(), 0.5, :within))

  // Each jump is three pairs long, and a sweep has no run for its last few pairs.
  left = pairs.size() - from - 1
  expect sweep.run(List.filled(64, 2.5), edit ends).size
    == if left < 6 { 0 } else { min(left / 3, 64) }
}
