// Communities with link chances between them, also known as the stochastic block model. This is
// only the model: community_walk.stet draws its edges, and community_counts.stet says how many to
// expect.

import parallel
import ./bounds { bounds_of, is_rising }
import ./edge { Chance, Edge, Kind, NodeCount, Pair }
import ./pairs { Span }
import ./problem { Problem, checked_chance }
import ./weights { Weights }

// Community c has the nodes from bounds[c] up to bounds[c + 1].
pub type Communities {
  pub readonly bounds: List<NodeCount>,
  chances: Chances,

  // Each stream and each network has a copy of the model, and they all share these.
  pub readonly weights: Frozen<Weights>? = none,
} where bounds.size >= 1
  claim if @weights is some(weights) { weights.fit(@bounds) }
  claim @bounds[0] == 0 and is_rising(@bounds)
  claim if @chances is :matrix(matrix) {
    matrix.size == @bounds.size - 1 and every row in matrix { row.size == matrix.size }
  }
  claim if @chances is :matrix(matrix) {
    every a in 0..matrix.size {
      every b in 0..a { matrix[a][b] == matrix[b][a] }
    }
  }

type Chances = uniform(Uniform) | matrix(List<List<Chance>>)
data Uniform { within: Chance, between: Chance }

pub fn Communities.uniform(sizes: [Int], within: F64, between: F64) -> Communities fails Problem {
  chances = Uniform { within: checked_chance(within), between: checked_chance(between) }
  Communities { bounds: bounds_of(sizes), chances: :uniform(chances) }
}

pub fn Communities.by_matrix(sizes: [Int], chances: [List<F64>]) -> Communities fails Problem {
  claim if succeeds {
    result.count() == sizes.size and every at, bound in result.bounds { bound == sizes[..at].sum() }
  }

  claim if succeeds {
    chances.size == sizes.size and every row in chances { row.size == sizes.size }
  }

  claim if succeeds {
    every a in 0..sizes.size {
      every b in 0..sizes.size {
        result.chance(a, b) == chances[a][b] and result.chance(b, a) == chances[a][b]
      }
    }
  }

  if chances.size != sizes.size or chances.any(row => row.size != sizes.size) {
    fail :wrong_matrix_size
  }

  matrix = chances.map(row => row.map(number => checked_chance(number)))
  for a in 0..matrix.size {
    invariant every i in 0..a {
      every j in 0..i { matrix[i][j] == matrix[j][i] }
    }

    for b in 0..a {
      if matrix[a][b] != matrix[b][a] { fail :not_symmetric(b, a) }
    }
  }

  Communities { bounds: bounds_of(sizes), chances: :matrix(matrix) }
}

pub fn Communities.with_weights(self, given: [F64]) -> Communities fails Problem {
  weights = Weights.of(@bounds, given)
  Communities { bounds: @bounds, chances: @chances, weights }
}

pub fn Communities.count(self) -> Size { @bounds.size - 1 }

pub fn Communities.node_count(self) -> NodeCount { @bounds[@count()] }

pub fn Communities.members(self, community: Size) -> Span {
  require community < @count()

  Span { start: @bounds[community], end: @bounds[community + 1] }
}

pub fn Communities.community_of(self, node: Int) -> Size {
  require 0 <= node < @node_count()
  claim result < @count() and @bounds[result] <= node < @bounds[result + 1]

  @bounds[1..].partition_point(end => end <= node)
}

pub fn Communities.labels(self) -> List<Size> {
  // Threads don't pay for a small network.
  if @node_count() < 10_000 {
    return List.filled_by(@node_count(), node => @community_of(node))
  }

  var labels = List.filled(@node_count(), Size(0))
  bounds = @bounds.map(bound => Int(bound))
  parallel.parts(edit labels, bounds, (community, edit members) => members.fill(community))
  labels
}

pub fn Communities.scaled_weight_of(self, node: Int) -> F64 {
  require 0 <= node < @node_count()

  if @weights is some(weights) { weights.scaled[node] } else { 1.0 }
}

pub fn Communities.chance(self, a: Size, b: Size) -> Chance {
  require a < @count(), b < @count()

  match @chances {
    :uniform(uniform) => if a == b { uniform.within } else { uniform.between }
    :matrix(matrix) => matrix[a][b]
  }
}

// Returns the chance between every two communities, unless a matrix gives each two their own.
pub fn Communities.chance_between_all(self) -> Chance? {
  if @chances is :uniform(uniform) { uniform.between } else { none }
}

// Returns the weights if they change this chance. They make no difference to one of 0 or 1.
pub fn Communities.weights_for(self, chance: Chance) -> read Weights? {
  if @weights is some(weights) and 0.0 < chance < 1.0 { weights } else { none }
}

pub fn Communities.has_matrix(self) -> Bool { @chances is :matrix(_) }

pub fn Communities.may_link(self, a: Size, b: Size) -> Bool {
  require a < @count(), b < @count()

  @chance(a, b) != 0.0
}

pub fn Communities.has_chance_of_zero(self) -> Bool {
  claim result != every a in 0..@count() {
    every b in 0..@count() { @may_link(a, b) }
  }

  match @chances {
    :uniform(_) => (@count() > 0 and not @may_link(0, 0)) or (@count() > 1 and not @may_link(1, 0))
    :matrix(matrix) => matrix.any(row => row.any(chance => chance == 0.0))
  }
}

// Whether any chance between two different communities is above zero.
pub fn Communities.has_chance_between(self) -> Bool {
  claim result != every a in 0..@count() {
    every b in 0..@count() { a == b or not @may_link(a, b) }
  }

  if @chances is :uniform(_) { return @count() > 1 and @may_link(1, 0) }
  for a in 0..@count() {
    for b in 0..a {
      if @may_link(a, b) { return true }
    }
  }

  false
}

pub spec fn Communities.chance_of(self, pair: Pair) -> F64 {
  require pair.high < @node_count()

  @chance(@community_of(pair.low), @community_of(pair.high))
}

pub spec fn Communities.kind_of(self, pair: Pair) -> Kind {
  require pair.high < @node_count()

  if @community_of(pair.low) == @community_of(pair.high) { :within } else { :between }
}

// Whether the chance for these two nodes' communities is above zero.
pub spec fn Communities.can_link(self, a: Int, b: Int) -> Bool {
  0 <= a < @node_count()
    and 0 <= b < @node_count()
    and @may_link(@community_of(a), @community_of(b))
}

pub spec fn Communities.is_inside(self, edge: Edge) -> Bool {
  edge.high < @node_count() and @community_of(edge.low) == @community_of(edge.high)
}

pub proof fn links_go_both_ways(model: Communities) {
  claim every a in 0..model.count() {
    every b in 0..model.count() { model.may_link(a, b) == model.may_link(b, a) }
  }
}

pub spec fn Communities.allows(self, edge: Edge) -> Bool {
  edge.high < @node_count()
    and @chance_of(edge.pair()) != 0.0
    and edge.kind == @kind_of(edge.pair())
}

pub spec fn Communities.must_link(self, pair: Pair) -> Bool {
  pair.high < @node_count() and @chance_of(pair) == 1.0
}
