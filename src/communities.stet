// Communities with link chances between them, also known as the stochastic block model.

import ./edge { Edge, NodeCount }
import ./pairs { Grid, Pairs, Span }
import ./problem { Problem, checked_chance, checked_node_count }
import ./source { Source }
import ./sweep { Chance, Sweep }

// Community c has the nodes from bounds[c] up to bounds[c + 1].
pub type Communities { bounds: List<NodeCount>, chances: Chances } where bounds.size >= 1

type Chances = uniform(Uniform) | matrix(List<List<Chance>>)
data Uniform { within: Chance, between: Chance }

pub fn Communities.uniform(sizes: [Int], within: F64, between: F64) -> Communities fails Problem {
  chances = Uniform { within: checked_chance(within), between: checked_chance(between) }
  Communities { bounds: bounds_of(sizes), chances: :uniform(chances) }
}

pub fn Communities.by_matrix(sizes: [Int], chances: [List<F64>]) -> Communities fails Problem {
  if chances.size != sizes.size or chances.any(row => row.size != sizes.size) {
    fail :wrong_matrix_size
  }

  matrix = chances.map(row => row.map(number => checked_chance(number)))
  for a in 0..matrix.size {
    for b in 0..a {
      if matrix[a][b] != matrix[b][a] { fail :not_symmetric(b, a) }
    }
  }

  Communities { bounds: bounds_of(sizes), chances: :matrix(matrix) }
}

fn bounds_of(sizes: [Int]) -> List<NodeCount> fails Problem {
  var bounds: List<NodeCount> = [0], total: NodeCount = 0
  for size in sizes {
    total = checked_node_count(total + checked_node_count(size))
    bounds.push(total)
  }

  bounds
}

pub fn Communities.count(self) -> Size { @bounds.size - 1 }

pub fn Communities.node_count(self) -> NodeCount { @bounds[@count()] }

pub fn Communities.members(self, community: Size) -> Span {
  require community < @count()

  Span { start: @bounds[community], end: @bounds[community + 1] }
}

pub fn Communities.community_of(self, node: Int) -> Size {
  require 0 <= node < @node_count()

  @bounds[1..].partition_point(end => end <= node)
}

fn Communities.chance(self, a: Size, b: Size) -> Chance {
  require a < @count(), b < @count()

  match @chances {
    :uniform(uniform) => if a == b { uniform.within } else { uniform.between }
    :matrix(matrix) => matrix[a][b]
  }
}

// The expected number of edges with one end in a and the other in b, which may be the same.
pub fn Communities.expected_edges(self, a: Size, b: Size) -> F64 {
  require a < @count(), b < @count()

  pairs = if a == b {
    Pairs.among(@members(a))
  } else {
    Pairs.across(Grid { lows: @members(min(a, b)), highs: @members(max(a, b)) })
  }

  F64(pairs.size()) * @chance(a, b)
}

pub fn Communities.expected_within(self) -> F64 {
  var total = 0.0
  for community in 0..@count() { total += @expected_edges(community, community) }
  total
}

pub fn Communities.expected_between(self) -> F64 {
  var total = 0.0
  for community in 0..@count() {
    members = @members(community)
    if @chances is :uniform(uniform) {
      total += F64(members.start * members.size()) * uniform.between
    } else {
      for earlier in 0..community { total += @expected_edges(earlier, community) }
    }
  }

  total
}

// Takes each community in turn, and sweeps its pairs with each earlier community and then its own
// pairs. The sweep that follows the current one is of `community` with `partner`.
pub type Walk {
  model: Communities,
  sweep: Sweep = Sweep.empty(),
  community: Size = 0,
  partner: Size = 0,
} where partner <= community <= model.count()

pub fn Communities.walk(self) -> Walk { Walk { model: self } }

pub fn Walk.next<S: Source>(edit self, edit source: S) -> Edge? {
  loop {
    if @sweep.next(edit source) is some(edge) { return edge }
    if @community == @model.count() { return none }
    @start_next_sweep()
  }
}

fn Walk.start_next_sweep(edit self) {
  require @community < @model.count()

  members = @model.members(@community)
  chance = @model.chance(@partner, @community)
  if @partner == @community {
    @sweep = Sweep(:among(members), chance, :within)
    (@community, @partner) = (@community + 1, 0)
  } else {
    // If all the earlier communities have the same chance, one sweep covers them. Otherwise a
    // million small communities would need half a trillion sweeps.
    partners_end = if @model.chances is :uniform(_) { @community } else { @partner + 1 }
    partners = Span { start: @model.bounds[@partner], end: @model.bounds[partners_end] }
    @sweep = Sweep(:across(Grid { lows: partners, highs: members }), chance, :between)
    @partner = partners_end
  }
}
