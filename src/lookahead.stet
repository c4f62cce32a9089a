// Gives a walk's edges one at a time, but works them out in runs.
//
// Between two edges, a caller may take numbers from the source, or swap it for another. So an edge
// that was worked out ahead is only given if its number is the one that the source has next. If it
// isn't, the rest of the run is taken back.

import random { Rng }
import ./edge { Edge, Kind, pack, unpack }
import ./forecast { Forecast }
import ./lanes { block_size }
import ./source { Source, generator_of, next_number_of, peek }
import ./walk { Walk }

type Position = Int where 0 <= it <= block_size
type EndsPosition = Int where 0 <= it <= 2 * block_size

// Looking ahead costs as much as some hundreds of edges do without it. So this many are drawn
// singly at the start, in case the network is small, and again after each wrong forecast.
const patience = 4096

// So many empty runs in a row, as tiny communities give, also start a wait.
const most_empty_runs = 32

pub type Lookahead {
  pub readonly walk: Walk,
  block: Box<Block>? = none,
  wait: Size = patience,
  empty_runs: Size where it < most_empty_runs = 0,

  // The source's next number should be the forecast's at `at`. The edges for the numbers from
  // there up to `drawn_end` are ready, each one place further on in `ends`. So `ends[at]` is the
  // last edge that was given.
  at: Position = block_size,
  drawn_end: Position = 0,

  // The edges in `ends` after `certain_at`, as far as `certain_end`, are ready and use no numbers.
  certain_at: EndsPosition = 0,
  certain_end: EndsPosition = 0,
  kind: Kind = :within,
  pub readonly given: ProofOnly<List<Edge>> = proof_only([]),
}
  // The walk has drawn the edges that were given, and then those that are ready.
  claim @certain_at <= @certain_end and (@at >= @drawn_end or @certain_at == @certain_end)
  claim @given.is_prefix_of(@walk.drawn()) and @walk.drawn().size == @given.size + @ready()
  claim if @ready() > 0 {
    @given.size > 0 and @block is some(block) and every i in @given.size - 1..@walk.drawn().size {
      @walk.drawn()[i].is_packed_in(block.ends[@last_given_at() + 1 + i - @given.size])
        and (i < @given.size or @walk.drawn()[i].kind == @kind)
    }
  }
  claim @at >= @drawn_end or @ready() <= @walk.undoable()

// `ends` has room for a long run of certain edges, wherever it starts.
data Block { forecast: Forecast, ends: [u64; 2 * block_size + 1] }

pub fn Lookahead.new(take walk: Walk) -> Lookahead {
  proved require walk.drawn().is_empty()
  claim identical(result.walk, old walk) and result.given.is_empty()

  Lookahead { walk }
}

pub inline fn Lookahead.next<S: Source>(edit self, edit source: S) -> Edge? {
  claim identical(@walk.shape(), (old @walk).shape())
  claim if result is some(edge) {
    @given == old @given + [edge] and not (old self).is_over()
  } else {
    @given == old @given and @is_over()
  }

  if @block is some(block) {
    if @at < @drawn_end and peek(source) == block.forecast.numbers[@at] {
      _ = source.bits()
      @at += 1
      edge = unpack(block.ends[@at], @kind)
      @given = proof_only(@given + [edge])
      return edge
    }

    if @certain_at < @certain_end {
      @certain_at += 1
      edge = unpack(block.ends[@certain_at], @kind)
      @given = proof_only(@given + [edge])
      return edge
    }
  }

  @next_without_run(edit source)
}

// Draws one edge by itself, and then works out the run that follows it.
fn Lookahead.next_without_run<S: Source>(edit self, edit source: S) -> Edge? {
  proved require @certain_at == @certain_end
  claim identical(@walk.shape(), (old @walk).shape())
  claim if result is some(edge) {
    @given == old @given + [edge] and not (old self).is_over()
  } else {
    @given == old @given and @is_over()
  }

  if @block is some(block) and @at < block_size {
    if @at < @drawn_end { @walk.take_back(@drawn_end - @at, block.ends[@at]) }
    if @at < @drawn_end or peek(source) != block.forecast.numbers[@at] {
      (@at, @wait) = (block_size, patience)
    }
  }

  @drawn_end = 0
  edge = try @walk.next(edit source)
  @given = proof_only(@given + [edge])
  if @wait > 0 { @wait -= 1 } else { @start_run(edge, generator_of(source)) }
  edge
}

fn Lookahead.start_run(edit self, last: Edge, generator: Rng?) {
  proved require @certain_at == @certain_end and @drawn_end == 0 and @given.last() == last
  claim identical(@walk.shape(), (old @walk).shape()) and @given == old @given

  if @block is none {
    @block = Box.of(Block { forecast: Forecast.new(), ends: [0; 2 * block_size + 1] })
  }

  edit block = @block else panic("it was just made")
  if generator is some(rng) {
    // The last edge may have used any count of numbers.
    if block.forecast.numbers[@at..].find(next_number_of(rng)) is some(used) {
      @at += used
    } else {
      _ = block.forecast.fill(rng, @walk.needs_halvings())
      @at = 0
    }
  }

  numbers = block.forecast.numbers[@at..]
  block.ends[@at] = pack(last.low, last.high)
  edit ends = block.ends[@at + 1..@at + 1 + block_size]
  run = @walk.run(numbers, block.forecast.halvings[@at..], edit ends)
  @kind = run.kind
  if run.is_certain {
    (@certain_at, @certain_end) = (@at, @at + run.size)
  } else {
    @drawn_end = @at + run.size
  }

  if run.size > 0 {
    @empty_runs = 0
  } else if @empty_runs + 1 < most_empty_runs {
    @empty_runs += 1
  } else {
    (@at, @wait, @empty_runs) = (block_size, patience, 0)
  }
}

// How many edges have been worked out, but not given.
spec fn Lookahead.ready(self) -> Int { max(@drawn_end - @at, 0) + @certain_end - @certain_at }

spec fn Lookahead.last_given_at(self) -> Int {
  if @at < @drawn_end { @at } else { @certain_at }
}

pub spec fn Lookahead.is_over(self) -> Bool { @walk.is_over() and @ready() == 0 }
