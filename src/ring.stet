// A ring of neighborhoods with random shortcuts, after Newman and Watts. The shortcuts come on top
// of the ring, so that no neighborhood loses an edge.

import ./edge { Edge, NodeCount }
import ./pairs { Pairs, Span }
import ./problem { Problem, checked_chance, checked_node_count }
import ./source { Source }
import ./sweep { Chance, Sweep }

pub type Ring { pub readonly node_count: NodeCount, reach: NodeCount, shortcut_chance: Chance }

pub fn Ring.new(node_count: Int, reach: Int, shortcut_chance: F64) -> Ring fails Problem {
  size = checked_node_count(node_count)
  if reach < 0 { fail :negative_count(reach) }

  // Reaching further than all the way around finds nobody new.
  Ring {
    node_count: size,
    reach: min(reach, size),
    shortcut_chance: checked_chance(shortcut_chance),
  }
}

fn Ring.pairs(self) -> Pairs { :among(Span { start: 0, end: @node_count }) }

// The nearest pairs have the lowest numbers, so this is also where the shortcuts' numbers begin.
pub fn Ring.neighbor_count(self) -> Int { min(@reach * @node_count, @pairs().size()) }

pub fn Ring.expected_shortcuts(self) -> F64 {
  F64(@pairs().size() - @neighbor_count()) * @shortcut_chance
}

pub type Walk { neighbors: Sweep, shortcuts: Sweep }

pub fn Ring.walk(self) -> Walk {
  pairs = @pairs()
  Walk {
    neighbors: Sweep.part(pairs, 0, @neighbor_count(), 1.0, :neighbor),
    shortcuts: Sweep.part(pairs, @neighbor_count(), pairs.size(), @shortcut_chance, :shortcut),
  }
}

pub fn Walk.next<S: Source>(edit self, edit source: S) -> Edge? {
  @neighbors.next(edit source) else @shortcuts.next(edit source)
}
