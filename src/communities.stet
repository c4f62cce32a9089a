// Communities with link chances between them, also known as the stochastic block model.

import parallel
import ./edge { Edge, Kind, NodeCount, Pair, Run, has_edge, has_no_repeats, max_nodes }
import ./pairs { Grid, Pairs, Span }
import ./problem { Problem, checked_chance, checked_node_count }
import ./profile { rate_of, sum_between }
import ./ruler { Ruler }
import ./source { Source }
import ./sweep { Chance, Sweep, sweep_keeps_its_rules }
import ./weights { Weights }

// Community c has the nodes from bounds[c] up to bounds[c + 1].
pub type Communities {
  bounds: List<NodeCount>,
  chances: Chances,

  // Each stream and each network has a copy of the model, and they all share these.
  weights: Frozen<Weights>? = none,
} where bounds.size >= 1
  claim if @weights is some(weights) { weights.fit(@bounds) }
  claim @bounds[0] == 0 and is_rising(@bounds)
  claim if @chances is :matrix(matrix) {
    matrix.size == @bounds.size - 1 and every row in matrix { row.size == matrix.size }
  }
  claim if @chances is :matrix(matrix) {
    every a in 0..matrix.size {
      every b in 0..a { matrix[a][b] == matrix[b][a] }
    }
  }

type Chances = uniform(Uniform) | matrix(List<List<Chance>>)
data Uniform { within: Chance, between: Chance }

pub fn Communities.uniform(sizes: [Int], within: F64, between: F64) -> Communities fails Problem {
  chances = Uniform { within: checked_chance(within), between: checked_chance(between) }
  Communities { bounds: bounds_of(sizes), chances: :uniform(chances) }
}

pub fn Communities.by_matrix(sizes: [Int], chances: [List<F64>]) -> Communities fails Problem {
  claim if succeeds {
    result.count() == sizes.size and every at, bound in result.bounds { bound == sizes[..at].sum() }
  }

  claim if succeeds {
    chances.size == sizes.size and every row in chances { row.size == sizes.size }
  }

  claim if succeeds {
    every a in 0..sizes.size {
      every b in 0..sizes.size {
        result.chance(a, b) == chances[a][b] and result.chance(b, a) == chances[a][b]
      }
    }
  }

  if chances.size != sizes.size or chances.any(row => row.size != sizes.size) {
    fail :wrong_matrix_size
  }

  matrix = chances.map(row => row.map(number => checked_chance(number)))
  for a in 0..matrix.size {
    invariant every i in 0..a {
      every j in 0..i { matrix[i][j] == matrix[j][i] }
    }

    for b in 0..a {
      if matrix[a][b] != matrix[b][a] { fail :not_symmetric(b, a) }
    }
  }

  Communities { bounds: bounds_of(sizes), chances: :matrix(matrix) }
}

fn bounds_of(sizes: [Int]) -> List<NodeCount> fails Problem {
  claim if succeeds {
    result.size == sizes.size + 1
      and is_rising(result)
      and every at, bound in result { bound == sizes[..at].sum() }
  }

  var bounds: List<NodeCount> = [0], total: NodeCount = 0
  for done, size in sizes {
    invariant bounds.size == done + 1 and bounds[done] == total and is_rising(bounds)

    total = checked_node_count(total + checked_node_count(size))
    bounds.push(total)
  }

  bounds
}

pub fn Communities.with_weights(self, given: [F64]) -> Communities fails Problem {
  weights = Weights.of(@bounds, given)
  Communities { bounds: @bounds, chances: @chances, weights }
}

pub fn Communities.count(self) -> Size { @bounds.size - 1 }

pub fn Communities.node_count(self) -> NodeCount { @bounds[@count()] }

pub fn Communities.members(self, community: Size) -> Span {
  require community < @count()

  Span { start: @bounds[community], end: @bounds[community + 1] }
}

pub fn Communities.community_of(self, node: Int) -> Size {
  require 0 <= node < @node_count()
  claim result < @count() and @bounds[result] <= node < @bounds[result + 1]

  @bounds[1..].partition_point(end => end <= node)
}

pub fn Communities.labels(self) -> List<Size> {
  // Threads don't pay for a small network.
  if @node_count() < 10_000 {
    return List.filled_by(@node_count(), node => @community_of(node))
  }

  var labels = List.filled(@node_count(), Size(0))
  bounds = @bounds.map(bound => Int(bound))
  parallel.parts(edit labels, bounds, (community, edit members) => members.fill(community))
  labels
}

pub fn Communities.scaled_weight_of(self, node: Int) -> F64 {
  require 0 <= node < @node_count()

  if @weights is some(weights) { weights.scaled[node] } else { 1.0 }
}

fn Communities.chance(self, a: Size, b: Size) -> Chance {
  require a < @count(), b < @count()

  match @chances {
    :uniform(uniform) => if a == b { uniform.within } else { uniform.between }
    :matrix(matrix) => matrix[a][b]
  }
}

// Weights make no difference to a chance of 0 or 1.
fn heeds_weights(chance: Chance) -> Bool { 0.0 < chance < 1.0 }

fn Communities.ruler_for(self, chance: Chance) -> read Ruler? {
  if @weights is some(weights) and heeds_weights(chance) { weights.ruler } else { none }
}

pub fn Communities.has_matrix(self) -> Bool { @chances is :matrix(_) }

pub fn Communities.may_link(self, a: Size, b: Size) -> Bool {
  require a < @count(), b < @count()

  @chance(a, b) != 0.0
}

pub fn Communities.has_chance_of_zero(self) -> Bool {
  claim result != every a in 0..@count() {
    every b in 0..@count() { @may_link(a, b) }
  }

  match @chances {
    :uniform(_) => (@count() > 0 and not @may_link(0, 0)) or (@count() > 1 and not @may_link(1, 0))
    :matrix(matrix) => matrix.any(row => row.any(chance => chance == 0.0))
  }
}

// Whether any chance between two different communities is above zero.
pub fn Communities.has_chance_between(self) -> Bool {
  claim result != every a in 0..@count() {
    every b in 0..@count() { a == b or not @may_link(a, b) }
  }

  if @chances is :uniform(_) { return @count() > 1 and @may_link(1, 0) }
  for a in 0..@count() {
    for b in 0..a {
      if @may_link(a, b) { return true }
    }
  }

  false
}

// The expected number of edges with one end in a and the other in b, which may be the same.
pub fn Communities.expected_edges(self, a: Size, b: Size) -> F64 {
  require a < @count(), b < @count()

  chance = @chance(a, b)
  if @weights is some(weights) and heeds_weights(chance) {
    if a == b { return weights.profiles[a].sum_among(rate_of(chance)) }
    return weights.profiles[min(a, b)].sum_across(weights.profiles[max(a, b)], rate_of(chance))
  }

  pairs = if a == b {
    Pairs.among(@members(a))
  } else {
    Pairs.across(Grid { lows: @members(min(a, b)), highs: @members(max(a, b)) })
  }

  F64(pairs.size()) * chance
}

pub fn Communities.expected_within(self) -> F64 {
  var total = 0.0
  for community in 0..@count() { total += @expected_edges(community, community) }
  total
}

pub fn Communities.expected_between(self) -> F64 {
  if @weights is some(weights)
      and @chances is :uniform(uniform)
      and heeds_weights(uniform.between) {
    return sum_between(weights.profiles, rate_of(uniform.between))
  }

  var total = 0.0
  for community in 0..@count() {
    members = @members(community)
    if @chances is :uniform(uniform) {
      total += F64(members.start * members.size()) * uniform.between
    } else {
      for earlier in 0..community { total += @expected_edges(earlier, community) }
    }
  }

  total
}

// With weights, the expected counts may visit each point of each profile once for every community.
// That's quick if it comes to no more than a step for each node.
pub fn Communities.is_quick_to_count(self) -> Bool {
  some(weights) = @weights else return true
  points = weights.profiles.sum(profile => F64(profile.point_count()))
  points * F64(@count()) <= F64(@node_count())
}

// Takes each community in turn, and sweeps its pairs with each earlier community and then its own
// pairs. The sweep that follows the current one is of `community` with `partner`.
pub type Walk {
  pub readonly model: Communities,
  sweep: Sweep = Sweep.empty(),
  community: Size = 0,
  partner: Size = 0,

  // With weights, a community's own pairs are swept in rows, one for each node's pairs with the
  // earlier members. This many rows have been started.
  rows: NodeCount = 0,

  // The edges of the earlier sweeps.
  earlier: ProofOnly<List<Edge>> = proof_only([]),
} where partner <= community <= model.count()
  claim every pair: Pair {
    if @sweep.covers(pair) {
      pair.high < @model.node_count()
        and not @is_in_later_sweep(pair)
        and @sweep.chance == @model.chance_of(pair)
        and @sweep.kind == @model.kind_of(pair)
    }
  }
  claim if @model.ruler_for(@sweep.chance) is some(ruler) { @sweep.can_use(ruler) }
  claim @rows == 0
    or (@partner == @community < @model.count()
      and @rows <= @model.members(@community).size()
      and @model.ruler_for(@model.chance(@community, @community)) is not none)
  claim has_no_repeats(@earlier)
  claim every edge in @earlier { @model.allows(edge) and not @is_ahead(edge.pair()) }
  claim every pair: Pair {
    if @model.must_link(pair) { @is_ahead(pair) or has_edge(@earlier, pair) }
  }

pub fn Communities.walk(self) -> Walk {
  claim identical(result.model, self) and result.drawn().is_empty()

  Walk { model: self }
}

pub fn Walk.next<S: Source>(edit self, edit source: S) -> Edge? {
  claim identical(@model, old @model)
  claim if result is some(edge) {
    @drawn() == (old self).drawn() + [edge] and not (old self).is_over()
  } else {
    @drawn() == (old self).drawn() and @is_over()
  }

  loop {
    invariant @drawn() == (old self).drawn() and (@is_over() or not (old self).is_over())
    decreases (@model.count() - @community, @community - @partner, max_nodes - @rows)

    next = if @model.ruler_for(@sweep.chance) is some(ruler) and not @sweep.is_over() {
      @sweep.next_by_weight(ruler, source.bits())
    } else {
      @sweep.next(edit source)
    }

    if next is some(edge) { return edge }
    if @community == @model.count() { return none }
    @start_next_sweep()
  }
}

pub fn Walk.run(edit self, halvings: [F64], edit ends: [u64]) -> Run {
  require halvings.size <= ends.size
  claim identical(@model, old @model) and result.extends((old self).drawn(), @drawn(), ends)
  claim result.is_certain or (result.size <= halvings.size and result.size <= @undoable())

  if @model.ruler_for(@sweep.chance) is not none { return Run {} }
  @sweep.run(halvings, edit ends)
}

pub fn Walk.take_back(edit self, count: Size, last_kept: u64) {
  proved require 0 < count <= @undoable()
    and @drawn()[@drawn().size - count - 1].is_packed_in(last_kept)
  claim identical(@model, old @model)
    and @drawn() == (old self).drawn()[..(old self).drawn().size - count]

  @sweep.take_back(count, last_kept)
}

fn Walk.start_next_sweep(edit self) {
  require @community < @model.count()
  proved require @sweep.is_over()
  claim identical(@model, old @model) and @drawn() == (old self).drawn()
  claim (@community, @partner, @rows) > (old @community, old @partner, old @rows)

  proof sweep_keeps_its_rules(@sweep)
  @earlier = proof_only(@earlier + @sweep.drawn)
  members = @model.members(@community)
  chance = @model.chance(@partner, @community)
  if @partner < @community {
    // If all the earlier communities have the same chance, one sweep covers them. Otherwise a
    // million small communities would need half a trillion sweeps.
    partners_end = if @model.chances is :uniform(_) { @community } else { @partner + 1 }
    partners = Span { start: @model.bounds[@partner], end: @model.bounds[partners_end] }
    @sweep = Sweep(:across(Grid { lows: partners, highs: members }), chance, :between)
    @partner = partners_end
  } else if @model.ruler_for(chance) is none {
    @sweep = Sweep(:among(members), chance, :within)
    (@community, @partner) = (@community + 1, 0)
  } else if @rows < members.size() {
    node = members.start + @rows
    lows = Span { start: members.start, end: node }
    @sweep =
      Sweep(:across(Grid { lows, highs: Span { start: node, end: node + 1 } }), chance, :within)
    @rows += 1
  } else {
    @sweep = Sweep.empty()
    (@community, @partner, @rows) = (@community + 1, 0, 0)
  }
}

pub spec fn is_rising(bounds: [NodeCount]) -> Bool {
  every j in 0..bounds.size {
    every i in 0..j { bounds[i] <= bounds[j] }
  }
}

spec fn Communities.chance_of(self, pair: Pair) -> F64 {
  require pair.high < @node_count()

  @chance(@community_of(pair.low), @community_of(pair.high))
}

spec fn Communities.kind_of(self, pair: Pair) -> Kind {
  require pair.high < @node_count()

  if @community_of(pair.low) == @community_of(pair.high) { :within } else { :between }
}

// Whether the chance for these two nodes' communities is above zero.
pub spec fn Communities.can_link(self, a: Int, b: Int) -> Bool {
  0 <= a < @node_count()
    and 0 <= b < @node_count()
    and @may_link(@community_of(a), @community_of(b))
}

pub spec fn Communities.is_inside(self, edge: Edge) -> Bool {
  edge.high < @node_count() and @community_of(edge.low) == @community_of(edge.high)
}

pub proof fn links_go_both_ways(model: Communities) {
  claim every a in 0..model.count() {
    every b in 0..model.count() { model.may_link(a, b) == model.may_link(b, a) }
  }
}

pub spec fn Communities.allows(self, edge: Edge) -> Bool {
  edge.high < @node_count()
    and @chance_of(edge.pair()) != 0.0
    and edge.kind == @kind_of(edge.pair())
}

pub spec fn Communities.must_link(self, pair: Pair) -> Bool {
  pair.high < @node_count() and @chance_of(pair) == 1.0
}

spec fn Walk.is_in_later_sweep(self, pair: Pair) -> Bool {
  @community < @model.count()
    and @model.bounds[@community] + @rows <= pair.high < @model.node_count()
    and (pair.high >= @model.bounds[@community + 1] or pair.low >= @model.bounds[@partner])
}

// Whether this pair is in the current sweep or a later one.
spec fn Walk.is_ahead(self, pair: Pair) -> Bool { @sweep.covers(pair) or @is_in_later_sweep(pair) }

pub spec fn Walk.drawn(self) -> [Edge] { @earlier + @sweep.drawn }

pub spec fn Walk.is_over(self) -> Bool { @community == @model.count() and @sweep.is_over() }

pub spec fn Walk.undoable(self) -> Int { max(@sweep.drawn.size - 1, 0) }

pub proof fn walk_keeps_its_rules(walk: Walk) {
  claim has_no_repeats(walk.drawn()) and every edge in walk.drawn() { walk.model.allows(edge) }
  claim every pair: Pair {
    if walk.is_over() and walk.model.must_link(pair) { has_edge(walk.drawn(), pair) }
  }

  sweep_keeps_its_rules(walk.sweep)
}
