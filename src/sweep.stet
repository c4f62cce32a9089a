// Links each of a run of pairs with the same chance, without visiting the pairs that it leaves out.
// The number of absent edges before the next one has a geometric distribution, so one random number
// decides the whole jump (Batagelj and Brandes, "Efficient generation of large random networks").

import ./edge { Edge, Kind, Pair, Run }
import ./gaps { Gaps }
import ./jumps { jump_along, most_per_halving }
import ./pairs { Pairs, Span, numbers_are_in_range }
import ./source { Source }

pub type Chance = F64 where 0.0 <= it <= 1.0

// It covers the pairs that are numbered from start up to end. Those from at on are still to be
// decided.
pub type Sweep {
  pairs: Pairs,
  start: Int,
  at: Int,
  end: Int,
  pub readonly chance: Chance,
  gaps: Gaps,
  pub readonly kind: Kind,
} where 0 <= start <= at <= end <= pairs.size()

// Sweeps all of the pairs.
pub fn Sweep.new(pairs: Pairs, chance: Chance, kind: Kind) -> Sweep {
  claim result.chance == chance and result.kind == kind
  claim every pair: Pair {
    result.is_pending(pair) == pairs.has(pair) and result.covers(pair) == pairs.has(pair)
  }

  // No pair's number falls outside the sweep.
  proof numbers_are_in_range(pairs)
  Sweep.part(pairs, 0, pairs.size(), chance, kind)
}

// Sweeps the pairs that are numbered from start up to end.
pub fn Sweep.part(pairs: Pairs, start: Int, end: Int, chance: Chance, kind: Kind) -> Sweep {
  require 0 <= start <= end <= pairs.size()

  Sweep { pairs, start, at: start, end, chance, gaps: Gaps(chance), kind }
}

pub fn Sweep.empty() -> Sweep { Sweep(:among(Span { start: 0, end: 0 }), 0.0, :within) }

// Returns the next edge, or none if there are no more.
pub fn Sweep.next<S: Source>(edit self, edit source: S) -> Edge? {
  claim @is_same_sweep_as(old self)

  // An edge settles a pair that was pending, and no pair is ever pending again.
  claim if result is some(edge) {
    (old self).is_pending(edge.pair())
      and not @is_pending(edge.pair())
      and edge.kind == @kind
      and @chance != 0.0
  }

  claim every pair: Pair {
    if @is_pending(pair) { (old self).is_pending(pair) and result is not none }
  }

  // A pair that's certain is never jumped over.
  claim every pair: Pair {
    if (old self).is_pending(pair) and @chance == 1.0 {
      @is_pending(pair) or (result is some(edge) and edge.pair() == pair)
    }
  }

  gap = @draw_gap(edit source) else {
    @at = @end
    return none
  }

  pair = @pairs.at(@at + gap)
  @at += gap + 1
  Edge { low: pair.low, high: pair.high, kind: @kind }
}

// Returns how many pairs to leave out before the next edge, or none to leave out all the rest.
// Chances of 0 and 1 are decided without arithmetic, so that no rounding can affect them.
fn Sweep.draw_gap<S: Source>(self, edit source: S) -> Int? {
  claim if result is some(gap) { 0 <= gap < @end - @at }

  if @at == @end or @chance == 0.0 { return none }
  if @chance == 1.0 { return 0 }
  gap = @gaps.of(source.bits())
  if gap < @end - @at { gap } else { none }
}

pub fn Sweep.is_over(self) -> Bool { @at == @end }

// Draws the edges that `next` would, for as long as that's quick, and stores their ends.
pub fn Sweep.run(edit self, halvings: [F64], edit ends: [u64]) -> Run {
  require halvings.size <= ends.size
  claim @is_same_sweep_as(old self)

  // A run goes on from an earlier edge, and `next` is quicker for just a few.
  if @at == @start or F64(@end - @at) * @chance < 3.0 { return Run {} }
  if @chance == 1.0 {
    size = min(@end - @at, ends.size)
    @pairs.list_from(@at, edit ends[..size])
    @at += size
    return Run { size, kind: @kind, is_certain: true }
  }

  if halvings.size < 8 or @gaps.per_halving > most_per_halving { return Run {} }
  (size, at) = jump_along(@pairs, @at, @end, @gaps.per_halving, halvings, edit ends)
  @at = at
  Run { size, kind: @kind }
}

// Undoes the last edges of a run, which were drawn with these numbers.
pub fn Sweep.take_back(edit self, numbers: [u64]) {
  claim @is_same_sweep_as(old self)

  for bits in numbers { @at -= @gaps.of(bits) + 1 }
}

// Whether this pair is still to be decided.
pub spec fn Sweep.is_pending(self, pair: Pair) -> Bool {
  @pairs.has(pair) and @at <= @pairs.index_of(pair) < @end
}

// Whether this pair is one of the sweep's, decided or not.
pub spec fn Sweep.covers(self, pair: Pair) -> Bool {
  @pairs.has(pair) and @start <= @pairs.index_of(pair) < @end
}

// Whether the two differ only in how far they've got.
pub spec fn Sweep.is_same_sweep_as(self, other: Sweep) -> Bool {
  @pairs == other.pairs
    and @start == other.start
    and @end == other.end
    and identical(@chance, other.chance)
    and @kind == other.kind
}
