// Numbers the pairs of nodes in a part of a network, so that any of them can be found in one step.

import ./edge { NodeCount }

// The nodes from start up to, but not including, end.
pub data Span { start: NodeCount, end: NodeCount } where start <= end

pub fn Span.size(self) -> NodeCount { @end - @start }

// Pairs each of some nodes with each of some later ones.
pub data Grid { lows: Span, highs: Span } where lows.end <= highs.start

// `among` has every pair of a span's nodes. They're numbered as if the nodes stood in a circle:
// first the pairs that are one step apart, then those that are two steps apart, and so on. That
// takes no square root to undo, and puts a ring's neighbors before all of its other pairs.
pub type Pairs = across(Grid) | among(Span)

pub fn Pairs.size(self) -> Int {
  match self {
    :across(grid) => grid.lows.size() * grid.highs.size()
    :among(span) => span.size() * (span.size() - 1) / 2
  }
}

// Returns the pair that has this number, with its smaller node first.
pub fn Pairs.at(self, index: Int) -> (u32, u32) {
  require 0 <= index < @size()

  match self {
    :across(grid) => grid.at(index)
    :among(span) => around(span, index)
  }
}

fn Grid.at(self, index: Int) -> (u32, u32) {
  width = @lows.size()
  (u32(@lows.start + index % width), u32(@highs.start + index / width))
}

fn around(circle: Span, index: Int) -> (u32, u32) {
  size = circle.size()
  from = circle.start + index % size
  to = from + index / size + 1
  if to < circle.end { (u32(from), u32(to)) } else { (u32(to - size), u32(from)) }
}
