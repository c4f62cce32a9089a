// A ring of neighborhoods with random shortcuts, after Newman and Watts. The shortcuts come on top
// of the ring, so that no neighborhood loses an edge.

import ./edge { Chance, Edge, NodeCount, Pair, Run, degree_in, has_edge, has_no_repeats }
import ./pairs { Pairs, Span, nearest_come_first, numbers_are_in_range, rows_give_two_edges }
import ./problem { Problem, checked_chance, checked_node_count }
import ./source { Source }
import ./sweep { Sweep, sweep_keeps_its_rules }

pub type Ring { pub readonly node_count: NodeCount, reach: NodeCount, shortcut_chance: Chance }

pub fn Ring.new(node_count: Int, reach: Int, shortcut_chance: F64) -> Ring fails Problem {
  size = checked_node_count(node_count)
  if reach < 0 { fail :negative_count(reach) }

  // Reaching further than all the way around finds nobody new.
  Ring {
    node_count: size,
    reach: min(reach, size),
    shortcut_chance: checked_chance(shortcut_chance),
  }
}

fn Ring.pairs(self) -> Pairs { :among(Span { start: 0, end: @node_count }) }

// The nearest pairs have the lowest numbers, so this is also where the shortcuts' numbers begin.
pub fn Ring.neighbor_count(self) -> Int {
  claim result >= 0

  min(@reach * @node_count, @pairs().size())
}

pub fn Ring.neighbors_of_each(self) -> NodeCount { min(2 * @reach, max(@node_count - 1, 0)) }

pub fn Ring.expected_shortcuts(self) -> F64 {
  F64(@pairs().size() - @neighbor_count()) * @shortcut_chance
}

pub type Walk { pub readonly model: Ring, neighbors: Sweep, shortcuts: Sweep }
  claim @neighbors.kind == :neighbor and @neighbors.chance == 1.0
  claim @shortcuts.kind == :shortcut and @shortcuts.chance == @model.shortcut_chance
  claim every pair: Pair {
    @neighbors.covers(pair) == (pair.high < @model.node_count and @model.is_near(pair))
  }
  claim every pair: Pair {
    @shortcuts.covers(pair) == (pair.high < @model.node_count and not @model.is_near(pair))
  }
  claim @neighbors.pairs == @model.pairs()
    and @neighbors.start == 0
    and @neighbors.end == @model.neighbor_count()
  claim @neighbors.is_over() or @shortcuts.drawn.is_empty()

pub fn Ring.walk(self) -> Walk {
  claim identical(result.model, self) and result.drawn().is_empty()

  pairs = @pairs()

  // Every pair is in one of the two sweeps,
  proof numbers_are_in_range(pairs)

  // and the first has just those that are within reach.
  proof nearest_come_first(Span { start: 0, end: @node_count }, @reach)
  Walk {
    model: self,
    neighbors: Sweep.part(pairs, 0, @neighbor_count(), 1.0, :neighbor),
    shortcuts: Sweep.part(pairs, @neighbor_count(), pairs.size(), @shortcut_chance, :shortcut),
  }
}

pub fn Walk.next<S: Source>(edit self, edit source: S) -> Edge? {
  claim identical(@model, old @model)
  claim if result is some(edge) {
    @drawn() == (old self).drawn() + [edge] and not (old self).is_over()
  } else {
    @drawn() == (old self).drawn() and @is_over()
  }

  @neighbors.next(edit source) else @shortcuts.next(edit source)
}

pub fn Walk.run(edit self, halvings: [F64], edit ends: [u64]) -> Run {
  require halvings.size <= ends.size
  claim identical(@model, old @model) and result.extends((old self).drawn(), @drawn(), ends)
  claim result.is_certain or (result.size <= halvings.size and result.size <= @undoable())

  if @neighbors.is_over() {
    @shortcuts.run(halvings, edit ends)
  } else {
    @neighbors.run(halvings, edit ends)
  }
}

pub fn Walk.take_back(edit self, count: Size, last_kept: u64) {
  proved require 0 < count <= @undoable()
    and @drawn()[@drawn().size - count - 1].is_packed_in(last_kept)
  claim identical(@model, old @model)
    and @drawn() == (old self).drawn()[..(old self).drawn().size - count]

  @shortcuts.take_back(count, last_kept)
}

pub spec fn Ring.is_near(self, pair: Pair) -> Bool {
  pair.high - pair.low <= @reach or pair.low + @node_count - pair.high <= @reach
}

pub spec fn Ring.allows(self, edge: Edge) -> Bool {
  edge.high < @node_count
    and if @is_near(edge.pair()) {
      edge.kind == :neighbor
    } else {
      edge.kind == :shortcut and @shortcut_chance != 0.0
    }
}

pub spec fn Ring.must_link(self, pair: Pair) -> Bool {
  pair.high < @node_count and (@is_near(pair) or @shortcut_chance == 1.0)
}

// Whether the edges start with those between neighbors, and each node has the same number of those.
pub spec fn Ring.has_neighbors_first(self, edges: [Edge]) -> Bool {
  @neighbor_count() <= edges.size and every node in 0..@node_count {
    degree_in(edges[..@neighbor_count()], node) == @neighbors_of_each()
  }
}

pub spec fn Walk.drawn(self) -> [Edge] { @neighbors.drawn + @shortcuts.drawn }

pub spec fn Walk.is_over(self) -> Bool { @neighbors.is_over() and @shortcuts.is_over() }

pub spec fn Walk.undoable(self) -> Int { max(@shortcuts.drawn.size - 1, 0) }

pub proof fn walk_keeps_its_rules(walk: Walk) {
  claim has_no_repeats(walk.drawn()) and every edge in walk.drawn() { walk.model.allows(edge) }
  claim every pair: Pair {
    if walk.is_over() and walk.model.must_link(pair) { has_edge(walk.drawn(), pair) }
  }

  claim if walk.is_over() { walk.model.has_neighbors_first(walk.drawn()) }

  sweep_keeps_its_rules(walk.neighbors)
  sweep_keeps_its_rules(walk.shortcuts)
  if walk.is_over() {
    prove every node in 0..walk.model.node_count {
      degree_in(walk.neighbors.drawn, node) == walk.model.neighbors_of_each()
    } by {
      neighbors_are_even(walk.model, walk.neighbors.drawn, node)
    }
  }
}

proof fn neighbors_are_even(model: Ring, edges: [Edge], node: Int) {
  require 0 <= node < model.node_count,
    edges.size == model.neighbor_count(),
    model.pairs().start_with(edges)
  claim degree_in(edges, node) == model.neighbors_of_each()

  size = model.node_count
  if 2 * model.reach < size {
    rows_give_two_edges(size, edges, model.reach, 0, node)
  } else if size % 2 == 1 {
    rows_give_two_edges(size, edges, size / 2, 0, node)
  } else {
    // The last row is of opposite nodes, and is half as long.
    rows_give_two_edges(size, edges, size / 2 - 1, size / 2, node)
  }
}
