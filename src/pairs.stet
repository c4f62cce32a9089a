// Numbers the pairs of nodes in a part of a network, so that any of them can be found in one step.

import ./edge { NodeCount, Pair, pack }

// The nodes from start up to, but not including, end.
pub data Span { start: NodeCount, end: NodeCount } where start <= end

pub fn Span.size(self) -> NodeCount { @end - @start }

// Pairs each of some nodes with each of some later ones.
pub data Grid { lows: Span, highs: Span } where lows.end <= highs.start

// `among` has every pair of a span's nodes. They're numbered as if the nodes stood in a circle:
// first the pairs that are one step apart, then those that are two steps apart, and so on. That
// takes no square root to undo, and puts a ring's neighbors before all of its other pairs.
pub type Pairs = across(Grid) | among(Span)

pub fn Pairs.size(self) -> Int {
  claim result >= 0

  match self {
    :across(grid) => grid.lows.size() * grid.highs.size()
    :among(span) => span.size() * (span.size() - 1) / 2
  }
}

// Returns the pair that has this number.
pub fn Pairs.at(self, index: Int) -> Pair {
  require 0 <= index < @size()
  claim @has(result) and @index_of(result) == index
  claim every pair: Pair {
    if @has(pair) and @index_of(pair) == index { pair == result }
  } by {
    // No other pair shares the result's number.
    numbers_differ(self, pair, result)
  }

  match self {
    :across(grid) => grid.at(index)
    :among(span) => around(span, index)
  }
}

fn Grid.at(self, index: Int) -> Pair {
  proved require 0 <= index < @lows.size() * @highs.size()

  width = @lows.size()
  Pair { low: u32(@lows.start + index % width), high: u32(@highs.start + index / width) }
}

fn around(circle: Span, index: Int) -> Pair {
  proved require 0 <= index < circle.size() * (circle.size() - 1) / 2

  size = circle.size()
  from = circle.start + index % size
  to = from + index / size + 1
  if to < circle.end {
    Pair { low: u32(from), high: u32(to) }
  } else {
    Pair { low: u32(to - size), high: u32(from) }
  }
}

// Describes either shape as a table, for code that finds many pairs at once. A cell has the nodes
// `first + column` and `second + row + slant * column`, less `width` if that reaches `wrap`.
pub data Layout { width: NodeCount, first: NodeCount, second: Size, slant: u8, wrap: NodeCount }

pub fn Pairs.layout(self) -> Layout {
  match self {
    :across(Grid { lows, highs }) => Layout {
      width: lows.size(),
      first: lows.start,
      second: highs.start,
      slant: 0,
      wrap: highs.end,
    }
    :among(span) => Layout {
      width: span.size(),
      first: span.start,
      second: span.start + 1,
      slant: 1,
      wrap: span.end,
    }
  }
}

// Fills `ends` with the pairs from the one numbered `start` on.
pub simd fn Pairs.list_from(self, start: Int, edit ends: [u64]) {
  require 0 <= start <= @size() - ends.size

  layout = @layout()
  var done: Size = 0
  while done < ends.size {
    // Each pair is the same step from the last, up to the end of a row or of the circle.
    (row, column) = ((start + done) / layout.width, (start + done) % layout.width)
    before_wrap = if layout.slant == 1 { layout.wrap - (layout.second + row + column) } else { 0 }
    length =
      min(if before_wrap > 0 { before_wrap } else { layout.width - column }, ends.size - done)
    pair = @at(start + done)
    var next = pack(pair.low, pair.high)
    step = pack(1, layout.slant)
    for edit slot in ends[done..done + length] {
      slot = next
      next = next +% step
    }

    done += length
  }
}

pub spec fn Span.has(self, node: Int) -> Bool { @start <= node < @end }

pub spec fn Pairs.has(self, pair: Pair) -> Bool {
  match self {
    :across(grid) => grid.lows.has(pair.low) and grid.highs.has(pair.high)
    :among(span) => span.has(pair.low) and span.has(pair.high)
  }
}

// Both shapes are numbered like the cells of a table, a row at a time.
pub spec fn Pairs.index_of(self, pair: Pair) -> Int {
  (row, column) = @cell_of(pair)
  row * @width() + column
}

spec fn Pairs.width(self) -> Int {
  match self {
    :across(grid) => grid.lows.size()
    :among(span) => span.size()
  }
}

spec fn Pairs.cell_of(self, pair: Pair) -> (Int, Int) {
  match self {
    :across(grid) => (pair.high - grid.highs.start, pair.low - grid.lows.start)
    :among(span) => {
      steps = Int(pair.high) - pair.low
      if 2 * steps <= span.size() {
        (steps - 1, pair.low - span.start)
      } else {
        (span.size() - steps - 1, pair.high - span.start)
      }
    }
  }
}

proof fn numbers_differ(pairs: Pairs, a: Pair, b: Pair) {
  require pairs.has(a), pairs.has(b), pairs.index_of(a) == pairs.index_of(b)
  claim a == b

  (row, column) = pairs.cell_of(a)
  (other_row, other_column) = pairs.cell_of(b)

  // A column is less than a whole row, so equal numbers have to be in the same row.
  prove 0 <= column < pairs.width() and 0 <= other_column < pairs.width() and row == other_row
}

pub proof fn numbers_are_in_range(pairs: Pairs) {
  claim every pair: Pair {
    if pairs.has(pair) { 0 <= pairs.index_of(pair) < pairs.size() }
  }
}

pub proof fn nearest_come_first(circle: Span, reach: Int) {
  claim every pair: Pair {
    if Pairs.among(circle).has(pair) {
      (Pairs.among(circle).index_of(pair) < reach * circle.size())
        == (pair.high - pair.low <= reach or pair.low + circle.size() - pair.high <= reach)
    }
  }
}
