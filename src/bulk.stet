// Draws the rest of a large network from a generator, on several cores. One works out runs of
// edges, and another adds them to the list, which takes about as long.

import parallel
import random { Rng }
import ./edge { Edge, Kind, pack, unpack }
import ./forecast { Forecast }
import ./lanes { block_size }
import ./source { Source }
import ./walk { Walk, walk_keeps_its_rules }

// With fewer edges than this, threads don't pay.
pub const least_bulk_edges = 50_000.0

// The list has room for this many standard deviations more edges than are expected, so that it all
// but never has to grow. The count's standard deviation is at most the square root of its mean.
const spare_deviations = 8.0

// Draws all of the walk's edges, or returns none if the source isn't a `random.Rng`.
pub fn draw_in_bulk<S: Source>(take walk: Walk, expected: F64, edit source: S) -> List<Edge>? {
  proved require walk.drawn().is_empty()
  claim if result is some(edges) { (old walk).shape().can_give(edges) }

  rng = try source.copy_of_generator_()
  var edges = List<Edge>()
  edges.reserve_exact((expected + spare_deviations * expected.sqrt()).to_int() else 0)
  source.replace_generator_(draw_rest(edit walk, rng, edit edges))
  proof walk_keeps_its_rules(walk)
  edges
}

// Returns the generator as the last edge leaves it.
fn draw_rest(edit walk: Walk, rng: Rng, edit edges: List<Edge>) -> Rng {
  proved require edges == walk.drawn()
  claim identical(walk.shape(), (old walk).shape()) and walk.is_over() and edges == walk.drawn()

  var feed = Feed(rng, walk.needs_halvings())
  var full = Batch.new(), spare = Batch.new()
  loop {
    invariant identical(walk.shape(), (old walk).shape()) and edges + full.edges == walk.drawn()

    (_, has_more) =
      parallel.both_complete(() => full.add_to(edit edges), () => spare.fill(edit walk, edit feed))

    if not has_more { return feed.generator() }
    swap(edit full, edit spare)
  }
}

// Gives a generator's numbers from a forecast of them.
type Feed { forecast: Box<Forecast>, with_halvings: Bool, at: Size, start: Rng, after: Rng }
  where at <= block_size

fn Feed.new(rng: Rng, with_halvings: Bool) -> Feed {
  var feed = Feed { forecast: Box.of(Forecast.new()), with_halvings, at: 0, start: rng, after: rng }
  feed.refill()
  feed
}

fn Feed.refill(edit self) {
  (@start, @at) = (@after, 0)
  @after = @forecast.fill(@start, @with_halvings)
}

Feed is Source {
  fn bits(edit self) -> u64 {
    if @at == block_size { @refill() }
    @at += 1
    @forecast.numbers[@at - 1]
  }
}

// Returns a generator that has given just the numbers that the feed has.
fn Feed.generator(self) -> Rng {
  var rng = @start
  for _ in 0..@at { _ = rng.next() }
  rng
}

const batch_size = 32 * block_size

// `ends` has the stretches' edges, one stretch after another.
type Batch {
  ends: List<u64>,
  stretches: List<Stretch> = [],
  edges: ProofOnly<List<Edge>> = proof_only([]),
} where ends.size == batch_size
  claim holds(@ends, @stretches, @edges)

// The edges up to `end` that aren't in an earlier stretch have this kind.
data Stretch { end: Size, kind: Kind }

fn Batch.new() -> Batch { Batch { ends: List.filled(batch_size, u64(0)) } }

// Returns whether there were any edges left.
fn Batch.fill(edit self, edit walk: Walk, edit feed: Feed) -> Bool {
  claim identical(walk.shape(), (old walk).shape()) and walk.drawn() == (old walk).drawn() + @edges
  claim result or (walk.is_over() and @edges.is_empty())

  @stretches.clear()
  @edges = proof_only([])
  var size: Size = 0
  while size + 1 + block_size <= batch_size {
    invariant @edges.size == size and holds(@ends, @stretches, @edges)

    edge = walk.next(edit feed) else break
    @ends[size] = pack(edge.low, edge.high)
    size += 1
    @edges = proof_only(@edges + [edge])
    @stretches.push(Stretch { end: size, kind: edge.kind })
    prove holds(@ends, @stretches, @edges)

    spec before = walk.drawn()
    numbers = feed.forecast.numbers[feed.at..]
    halvings = feed.forecast.halvings[feed.at..]
    run = walk.run(numbers, halvings, edit @ends[size..size + block_size])
    if not run.is_certain { feed.at += run.size }
    if run.size > 0 {
      size += run.size
      @edges = proof_only(@edges + walk.drawn()[before.size..])
      @stretches.push(Stretch { end: size, kind: run.kind })
    }
  }

  size > 0
}

fn Batch.add_to(self, edit edges: List<Edge>) {
  claim edges == old edges + @edges

  var at: Size = 0
  for number, stretch in @stretches {
    invariant at == start_of(@stretches, number) and edges == old edges + @edges[..at]

    for i, ends in @ends[at..stretch.end] {
      invariant edges == old edges + @edges[..at + i]

      edges.push(unpack(ends, stretch.kind))
    }

    at = stretch.end
  }
}

spec fn start_of(stretches: [Stretch], number: Int) -> Int {
  require 0 <= number <= stretches.size

  if number == 0 { 0 } else { stretches[number - 1].end }
}

// Whether the words and the stretches spell out these edges.
spec fn holds(ends: [u64], stretches: [Stretch], edges: [Edge]) -> Bool {
  edges.size == start_of(stretches, stretches.size)
    and edges.size <= ends.size
    and (every i, edge in edges { edge.is_packed_in(ends[i]) })
    and every number, stretch in stretches {
      start_of(stretches, number) <= stretch.end <= edges.size
        and every i in start_of(stretches, number)..stretch.end { edges[i].kind == stretch.kind }
    }
}
