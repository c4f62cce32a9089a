// Draws the edges of communities, as one sweep after another.

import ./communities { Communities }
import ./edge { Chance, Edge, NodeCount, Pair, Run, has_edge, has_no_repeats, max_nodes }
import ./pairs { Grid, Span }
import ./source { Source }
import ./sweep { Sweep, sweep_keeps_its_rules }

// Takes each community in turn, and sweeps its pairs with each earlier community and then its own
// pairs. The sweep that follows the current one is of `community` with `partner`.
pub type Walk {
  pub readonly model: Communities,
  sweep: Sweep = Sweep.empty(),
  community: Size = 0,
  partner: Size = 0,

  // With weights, a community's own pairs are swept in rows, one for each node's pairs with the
  // earlier members. This many rows have been started.
  rows: NodeCount = 0,

  // The edges of the earlier sweeps.
  earlier: ProofOnly<List<Edge>> = proof_only([]),
} where partner <= community <= model.count()
  claim every pair: Pair {
    if @sweep.covers(pair) {
      pair.high < @model.node_count()
        and not @is_in_later_sweep(pair)
        and @sweep.chance == @model.chance_of(pair)
        and @sweep.kind == @model.kind_of(pair)
    }
  }
  claim if @model.weights_for(@sweep.chance) is some(weights) { @sweep.can_use(weights.ruler) }
  claim @rows == 0
    or (@partner == @community < @model.count()
      and @rows < @model.members(@community).size()
      and has_weighted_rows(@model, @community))
  claim has_no_repeats(@earlier)
  claim every edge in @earlier { @model.allows(edge) and not @is_ahead(edge.pair()) }
  claim every pair: Pair {
    if @model.must_link(pair) { @is_ahead(pair) or has_edge(@earlier, pair) }
  }

pub fn Walk.new(model: Communities) -> Walk {
  claim identical(result.model, model) and result.drawn().is_empty()

  Walk { model }
}

pub fn Walk.next<S: Source>(edit self, edit source: S) -> Edge? {
  claim identical(@model, old @model)
  claim if result is some(edge) {
    @drawn() == (old self).drawn() + [edge] and not (old self).is_over()
  } else {
    @drawn() == (old self).drawn() and @is_over()
  }

  loop {
    invariant @drawn() == (old self).drawn() and (@is_over() or not (old self).is_over())
    decreases (@model.count() - @community, @community - @partner, max_nodes - @rows)

    next = if @model.weights_for(@sweep.chance) is some(weights) and not @sweep.is_over() {
      @sweep.next_by_weight(weights.ruler, source.bits())
    } else {
      @sweep.next(edit source)
    }

    if next is some(edge) { return edge }
    if @community == @model.count() { return none }
    @start_next_sweep()
  }
}

pub fn Walk.run(edit self, halvings: [F64], edit ends: [u64]) -> Run {
  require halvings.size <= ends.size
  claim identical(@model, old @model) and result.extends((old self).drawn(), @drawn(), ends)
  claim result.is_certain or (result.size <= halvings.size and result.size <= @undoable())

  // With weights, each edge takes a search, so none is drawn in a run.
  if @model.weights_for(@sweep.chance) is not none { return Run {} }
  @sweep.run(halvings, edit ends)
}

pub fn Walk.take_back(edit self, count: Size, last_kept: u64) {
  proved require 0 < count <= @undoable()
    and @drawn()[@drawn().size - count - 1].is_packed_in(last_kept)
  claim identical(@model, old @model)
    and @drawn() == (old self).drawn()[..(old self).drawn().size - count]

  @sweep.take_back(count, last_kept)
}

fn Walk.start_next_sweep(edit self) {
  require @community < @model.count()
  proved require @sweep.is_over()
  claim identical(@model, old @model) and @drawn() == (old self).drawn()
  claim (@community, @partner, @rows) > (old @community, old @partner, old @rows)

  proof sweep_keeps_its_rules(@sweep)
  @earlier = proof_only(@earlier + @sweep.drawn)
  members = @model.members(@community)
  chance = @model.chance(@partner, @community)
  if @partner < @community {
    // If all the earlier communities have the same chance, one sweep covers them. Otherwise a
    // million small communities would need half a trillion sweeps.
    partners_end = if @model.has_matrix() { @partner + 1 } else { @community }
    partners = Span { start: @model.bounds[@partner], end: @model.bounds[partners_end] }
    @sweep = Sweep(:across(Grid { lows: partners, highs: members }), chance, :between)
    @partner = partners_end
  } else if has_weighted_rows(@model, @community) {
    @sweep = weighted_row(members, @rows, chance)
    @rows += 1
    if @rows >= members.size() { (@community, @partner, @rows) = (@community + 1, 0, 0) }
  } else {
    @sweep = Sweep(:among(members), chance, :within)
    (@community, @partner) = (@community + 1, 0)
  }
}

// Whether weights make the community's own pairs go in rows, since a ruler can only measure a grid.
fn has_weighted_rows(model: Communities, community: Size) -> Bool {
  require community < model.count()

  model.weights_for(model.chance(community, community)) is not none
}

// Sweeps one member's pairs with the earlier members. Even an empty community has a row 0.
inline fn weighted_row(members: Span, row: NodeCount, chance: Chance) -> Sweep {
  proved require row == 0 or row < members.size()

  if row == 0 { return Sweep.empty() }
  node = members.start + row
  lows = Span { start: members.start, end: node }
  Sweep(:across(Grid { lows, highs: Span { start: node, end: node + 1 } }), chance, :within)
}

spec fn Walk.is_in_later_sweep(self, pair: Pair) -> Bool {
  @community < @model.count()
    and @model.bounds[@community] + @rows <= pair.high < @model.node_count()
    and (pair.high >= @model.bounds[@community + 1] or pair.low >= @model.bounds[@partner])
}

// Whether this pair is in the current sweep or a later one.
spec fn Walk.is_ahead(self, pair: Pair) -> Bool { @sweep.covers(pair) or @is_in_later_sweep(pair) }

pub spec fn Walk.drawn(self) -> [Edge] { @earlier + @sweep.drawn }

pub spec fn Walk.is_over(self) -> Bool { @community == @model.count() and @sweep.is_over() }

pub spec fn Walk.undoable(self) -> Int { max(@sweep.drawn.size - 1, 0) }

pub proof fn walk_keeps_its_rules(walk: Walk) {
  claim has_no_repeats(walk.drawn()) and every edge in walk.drawn() { walk.model.allows(edge) }
  claim every pair: Pair {
    if walk.is_over() and walk.model.must_link(pair) { has_edge(walk.drawn(), pair) }
  }

  sweep_keeps_its_rules(walk.sweep)
}
