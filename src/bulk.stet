// Draws the rest of a large network from a generator, on several cores. One works out runs of
// edges, and another adds them to the list, which takes about as long.

import random { Rng }
import ./edge { Edge, Run, pack, unpack }
import ./forecast { Forecast }
import ./lanes { block_size }
import ./source { Source }
import ./walk { Walk }

// With fewer edges than this, threads don't pay.
pub const least_bulk_edges = 50_000.0

// Draws all of the walk's edges, or returns none if the source isn't a `random.Rng`.
pub fn draw_in_bulk<S: Source>(take walk: Walk, expected: F64, edit source: S) -> List<Edge>? {
  rng = try source.copy_of_generator_()
  var edges = List<Edge>()
  edges.reserve_exact((expected + 8.0 * expected.sqrt()).to_int() else 0)
  source.replace_generator_(draw_rest(edit walk, rng, edit edges))
  edges
}

// Returns the generator as the last edge leaves it.
fn draw_rest(edit walk: Walk, rng: Rng, edit edges: List<Edge>) -> Rng {
  var feed = Feed(rng, walk.needs_halvings())
  var batches = List.filled(8, Batch { ends: List.filled(8 * block_size, u64(0)), runs: [] })
  _ = batches.pipeline(
    Int.max_value(),
    (_, edit batch) => batch.fill(edit walk, edit feed),
    (_, edit batch) => batch.add_to(edit edges),
  )

  feed.generator()
}

// Gives a generator's numbers from a forecast of them.
type Feed { forecast: Box<Forecast>, with_halvings: Bool, at: Size, start: Rng, after: Rng }

fn Feed.new(rng: Rng, with_halvings: Bool) -> Feed {
  var feed = Feed { forecast: Box.of(Forecast.new()), with_halvings, at: 0, start: rng, after: rng }
  feed.refill()
  feed
}

fn Feed.refill(edit self) {
  (@start, @at) = (@after, 0)
  @after = @forecast.fill(@start, @with_halvings)
}

Feed is Source {
  fn bits(edit self) -> u64 {
    if @at == block_size { @refill() }
    @at += 1
    @forecast.numbers[@at - 1]
  }
}

// Returns a generator that has given just the numbers that the feed has.
fn Feed.generator(self) -> Rng {
  var rng = @start
  for _ in 0..@at { _ = rng.next() }
  rng
}

// `ends` has the runs' edges, one run after another.
data Batch { ends: List<u64>, runs: List<Run> }

// Returns whether there were any edges left.
fn Batch.fill(edit self, edit walk: Walk, edit feed: Feed) -> Bool {
  @runs.clear()
  var size: Size = 0
  while size + 1 + block_size <= @ends.size and walk.next(edit feed) is some(edge) {
    @ends[size] = pack(edge.low, edge.high)
    size += 1
    numbers = feed.forecast.numbers[feed.at..]
    halvings = feed.forecast.halvings[feed.at..]
    run = walk.run(numbers, halvings, edit @ends[size..size + block_size])
    size += run.size
    if not run.is_certain { feed.at += run.size }
    if run.size == 0 or run.kind == edge.kind {
      @runs.push(Run { size: 1 + run.size, kind: edge.kind })
    } else {
      @runs.extend([Run { size: 1, kind: edge.kind }, run])
    }
  }

  size > 0
}

fn Batch.add_to(self, edit edges: List<Edge>) {
  var at: Size = 0
  for run in @runs {
    for ends in @ends[at..at + run.size] { edges.push(unpack(ends, run.kind)) }
    at += run.size
  }
}
