// Links each of a run of pairs with the same chance, without visiting the pairs that it leaves out.
// The number of absent edges before the next one has a geometric distribution, so one random number
// decides the whole jump (Batagelj and Brandes, "Efficient generation of large random networks").
//
// With weights a and b, a pair is left out as often as a * b plain pairs in a row would be. So it
// takes up that much of a jump, and one number still decides the whole jump.

import ./edge { Chance, Edge, Kind, Pair, Run, edge_in, has_edge, has_no_repeats }
import ./gaps { Gaps }
import ./jumps { jump_along, most_per_halving }
import ./pairs { Pairs, Span, numbers_are_in_range, numbers_differ }
import ./ruler { Ruler }
import ./source { Source }

// It covers the pairs that are numbered from start up to end. Those from at on are still to be
// decided.
pub type Sweep {
  pub readonly pairs: Pairs,
  pub readonly start: Int,
  at: Int,
  pub readonly end: Int,
  pub readonly chance: Chance,
  gaps: Gaps,
  pub readonly kind: Kind,
  pub readonly drawn: ProofOnly<List<Edge>> = proof_only([]),
} where 0 <= start <= at <= end <= pairs.size()
  claim every edge in @drawn {
    @covers(edge.pair()) and @number_of(edge) < @at and edge.kind == @kind and @chance != 0.0
  }
  claim every j in 0..@drawn.size {
    every i in 0..j { @number_of(@drawn[i]) < @number_of(@drawn[j]) }
  }
  // A pair that's certain is never jumped over.
  claim if @chance == 1.0 {
    @drawn.size == @at - @start and every i, edge in @drawn { @number_of(edge) == @start + i }
  }
  claim @at == @start or @at == @end or @drawn.size > 0

// Sweeps all of the pairs.
pub fn Sweep.new(pairs: Pairs, chance: Chance, kind: Kind) -> Sweep {
  claim result.chance == chance and result.kind == kind and result.drawn.is_empty()
  claim result.pairs == pairs and result.end == pairs.size()
  claim every pair: Pair { result.covers(pair) == pairs.has(pair) }

  // No pair's number falls outside the sweep.
  proof numbers_are_in_range(pairs)
  Sweep.part(pairs, 0, pairs.size(), chance, kind)
}

// Sweeps the pairs that are numbered from start up to end.
pub fn Sweep.part(pairs: Pairs, start: Int, end: Int, chance: Chance, kind: Kind) -> Sweep {
  require 0 <= start <= end <= pairs.size()

  Sweep { pairs, start, at: start, end, chance, gaps: Gaps(chance), kind }
}

pub fn Sweep.empty() -> Sweep { Sweep(:among(Span { start: 0, end: 0 }), 0.0, :within) }

// Returns the next edge, or none if there are no more.
pub fn Sweep.next<S: Source>(edit self, edit source: S) -> Edge? {
  claim @is_same_sweep_as(old self)
  claim if result is some(edge) {
    @drawn == old @drawn + [edge] and not (old self).is_over()
  } else {
    @drawn == old @drawn and @is_over()
  }

  if @draw_gap(edit source) is some(gap) { return @link_after(gap) }
  @at = @end
  none
}

// Like `next`, but for nodes that have the ruler's weights. It takes a number and not a source,
// since an importer's release can't prove these guards again in a generic function.
pub fn Sweep.next_by_weight(edit self, ruler: Ruler, bits: u64) -> Edge? {
  proved require @can_use(ruler) and not @is_over()
  claim @is_same_sweep_as(old self)
  claim if result is some(edge) {
    @drawn == old @drawn + [edge] and not (old self).is_over()
  } else {
    @drawn == old @drawn and @is_over()
  }

  :across(grid) = @pairs else panic("`can_use` says that it's a grid")
  if ruler.pairs_within(grid, @at, @gaps.unrounded(bits)) is some(gap) { return @link_after(gap) }
  @at = @end
  none
}

// Leaves out this many pairs, and links the next.
inline fn Sweep.link_after(edit self, gap: Int) -> Edge {
  proved require 0 <= gap < @end - @at and @chance != 0.0 and (@chance != 1.0 or gap == 0)

  pair = @pairs.at(@at + gap)
  @at += gap + 1
  edge = Edge { low: pair.low, high: pair.high, kind: @kind }
  @drawn = proof_only(@drawn + [edge])
  edge
}

// Returns how many pairs to leave out before the next edge, or none to leave out all the rest.
// Chances of 0 and 1 are decided without arithmetic, so that no rounding can affect them.
fn Sweep.draw_gap<S: Source>(self, edit source: S) -> Int? {
  claim if result is some(gap) { 0 <= gap < @end - @at }

  if @at == @end or @chance == 0.0 { return none }
  if @chance == 1.0 { return 0 }
  gap = @gaps.of(source.bits())
  if gap < @end - @at { gap } else { none }
}

pub fn Sweep.is_over(self) -> Bool { @at == @end }

// Draws the edges that `next` would, for as long as that's quick, and stores their ends.
pub fn Sweep.run(edit self, halvings: [F64], edit ends: [u64]) -> Run {
  require halvings.size <= ends.size
  claim @is_same_sweep_as(old self) and result.extends(old @drawn, @drawn, ends)
  claim result.is_certain or result.size == 0 or (@chance != 1.0 and result.size <= halvings.size)
  claim result.size == 0 or result.size < @drawn.size
  claim if (old self).is_over() { @is_over() and result.size == 0 }

  // A run goes on from an earlier edge, and `next` is quicker for just a few.
  if @at == @start or @at == @end or F64(@end - @at) * @chance < 3.0 { return Run {} }
  if @chance == 1.0 {
    size = min(@end - @at, ends.size)
    @pairs.list_from(@at, edit ends[..size])
    @pass(ends[..size], @at + size)
    return Run { size, kind: @kind, is_certain: true }
  }

  if @chance == 0.0 or halvings.size < 8 or @gaps.per_halving > most_per_halving { return Run {} }
  (size, at) = jump_along(@pairs, @at, @end, @gaps.per_halving, halvings, edit ends)
  @pass(ends[..size], at)
  Run { size, kind: @kind }
}

// Moves on to the pair numbered `at`, having drawn these edges.
inline fn Sweep.pass(edit self, ends: [u64], at: Int) {
  proved require @start < @at <= at <= @end and @at < @end and @chance != 0.0
  proved require @pairs.rise(ends, @at, at)
  proved require if @chance == 1.0 {
    at == @at + ends.size and every i in 0..ends.size { @pairs.number_in(ends[i]) == @at + i }
  }

  claim @is_same_sweep_as(old self)
  claim Run { size: ends.size, kind: @kind }.extends(old @drawn, @drawn, ends)

  spec added = ends.map(word => edge_in(word, @kind))
  prove every i, edge in added {
    @pairs.has(edge.pair())
      and @number_of(edge) == @pairs.number_in(ends[i])
      and edge.is_packed_in(ends[i])
  }

  (@at, @drawn) = (at, proof_only(@drawn + added))
}

// Undoes the last few edges. `last_kept` has the ends of the one before them.
pub fn Sweep.take_back(edit self, count: Size, last_kept: u64) {
  proved require count < @drawn.size and @drawn[@drawn.size - count - 1].is_packed_in(last_kept)
  claim @is_same_sweep_as(old self) and @drawn == (old @drawn)[..old @drawn.size - count]

  @at = @pairs.find(last_kept) + 1
  @drawn = proof_only(@drawn[..@drawn.size - count])
}

// Whether this sweeps a whole grid of the ruler's nodes, with a chance that weights can change.
pub spec fn Sweep.can_use(self, ruler: Ruler) -> Bool {
  0.0 < @chance < 1.0
    and @end == @pairs.size()
    and @pairs is :across(grid)
    and grid.highs.end <= ruler.node_count()
}

pub spec fn Sweep.number_of(self, edge: Edge) -> Int { @pairs.index_of(edge.pair()) }

pub proof fn sweep_keeps_its_rules(sweep: Sweep) {
  claim has_no_repeats(sweep.drawn)
  claim if sweep.is_over() and sweep.chance == 1.0 and sweep.start == 0 {
    sweep.drawn.size == sweep.end and sweep.pairs.start_with(sweep.drawn)
  }

  claim if sweep.is_over() and sweep.chance == 1.0 {
    every pair: Pair {
      if sweep.covers(pair) { has_edge(sweep.drawn, pair) }
    }
  }

  prove every pair: Pair {
    if sweep.is_over() and sweep.chance == 1.0 and sweep.covers(pair) {
      has_edge(sweep.drawn, pair)
    }
  } by {
    numbers_differ(sweep.pairs, pair, sweep.drawn[sweep.pairs.index_of(pair) - sweep.start].pair())
  }
}

// Whether this pair is one of the sweep's, decided or not.
pub spec fn Sweep.covers(self, pair: Pair) -> Bool {
  @pairs.has(pair) and @start <= @pairs.index_of(pair) < @end
}

// Whether the two differ only in how far they've got.
pub spec fn Sweep.is_same_sweep_as(self, other: Sweep) -> Bool {
  @pairs == other.pairs
    and @start == other.start
    and @end == other.end
    and identical(@chance, other.chance)
    and @kind == other.kind
}
