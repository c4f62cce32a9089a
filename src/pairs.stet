// Numbers the pairs of nodes in a part of a network, so that any of them can be found in one step.

import ./edge { Edge, NodeCount, Pair, degree_in, high_end, is_packed_pair, low_end, pack, pair_in }

// The nodes from start up to, but not including, end.
pub data Span { start: NodeCount, end: NodeCount } where start <= end

pub fn Span.size(self) -> NodeCount { @end - @start }

// Pairs each of some nodes with each of some later ones.
pub data Grid { lows: Span, highs: Span } where lows.end <= highs.start

// `among` has every pair of a span's nodes. They're numbered as if the nodes stood in a circle:
// first the pairs that are one step apart, then those that are two steps apart, and so on. That
// takes no square root to undo, and puts a ring's neighbors before all of its other pairs.
pub type Pairs = across(Grid) | among(Span)

pub fn Pairs.size(self) -> Int {
  claim result >= 0

  match self {
    :across(grid) => grid.lows.size() * grid.highs.size()
    :among(span) => span.size() * (span.size() - 1) / 2
  }
}

// Returns the pair that has this number.
pub fn Pairs.at(self, index: Int) -> Pair {
  require 0 <= index < @size()
  claim @has(result) and @index_of(result) == index
  claim every pair: Pair {
    if @has(pair) and @index_of(pair) == index { pair == result }
  } by {
    // No other pair shares the result's number.
    numbers_differ(self, pair, result)
  }

  match self {
    :across(grid) => grid.at(index)
    :among(span) => around(span, index)
  }
}

// Returns the number of the pair that has these ends.
pub fn Pairs.find(self, ends: u64) -> Int {
  proved require is_packed_pair(ends) and @has(pair_in(ends))
  claim result == @index_of(pair_in(ends))

  (low, high) = (Int(low_end(ends)), Int(high_end(ends)))
  match self {
    :across(grid) => (high - grid.highs.start) * grid.lows.size() + (low - grid.lows.start)
    :among(span) => if 2 * (high - low) <= span.size() {
      (high - low - 1) * span.size() + (low - span.start)
    } else {
      (span.size() - (high - low) - 1) * span.size() + (high - span.start)
    }
  }
}

fn Grid.at(self, index: Int) -> Pair {
  proved require 0 <= index < @lows.size() * @highs.size()

  width = @lows.size()
  Pair { low: u32(@lows.start + index % width), high: u32(@highs.start + index / width) }
}

fn around(circle: Span, index: Int) -> Pair {
  proved require 0 <= index < circle.size() * (circle.size() - 1) / 2

  size = circle.size()
  from = circle.start + index % size
  to = from + index / size + 1
  if to < circle.end {
    Pair { low: u32(from), high: u32(to) }
  } else {
    Pair { low: u32(to - size), high: u32(from) }
  }
}

// Describes either shape as a table, for code that finds many pairs at once. A cell has the nodes
// `first + column` and `second + row + slant * column`, less `width` if that reaches `wrap`.
pub data Layout { width: NodeCount, first: NodeCount, second: Size, slant: u8, wrap: NodeCount }

pub fn Pairs.layout(self) -> Layout {
  match self {
    :across(Grid { lows, highs }) => Layout {
      width: lows.size(),
      first: lows.start,
      second: highs.start,
      slant: 0,
      wrap: highs.end,
    }
    :among(span) => Layout {
      width: span.size(),
      first: span.start,
      second: span.start + 1,
      slant: 1,
      wrap: span.end,
    }
  }
}

// A cell has its row in the high half of a word and its column in the low, so that cells compare as
// their numbers do.
pub inline fn Layout.cell_at(self, number: Int) -> u64 {
  require @width >= 1, number >= 0
  proved require number < @width << 32
  claim low_end(result) < @width and @number_of(result) == number

  pack(u32(number % @width), u32(number / @width))
}

pub inline fn Layout.number_of(self, cell: u64) -> Int {
  Int(high_end(cell)) * @width + low_end(cell)
}

// Returns the ends of the cell's pair. For a word that isn't a cell, they mean nothing.
pub inline fn Layout.ends_in(self, cell: u64) -> u64 {
  spec a = @first + low_end(cell)
  spec b = @second + high_end(cell) + if @slant == 1 { low_end(cell) } else { 0 }
  claim if @slant <= 1 and a < 1 << 32 and b < 1 << 32 and (b < @wrap or b >= @width) {
    result == if b < @wrap { a + (b << 32) } else { b - @width + (a << 32) }
  }

  rise = (cell <<% 32) & (0 -% u64(@slant))
  prove if @slant <= 1 {
    rise == if @slant == 1 { Int(low_end(cell)) << 32 } else { 0 }
  }

  prove cell == low_end(cell) + (Int(high_end(cell)) << 32)
  ends = cell +% pack(u32(@first), u32.wrap(@second)) +% rise
  prove if @slant <= 1 and a < 1 << 32 and b < 1 << 32 { ends == a + (b << 32) }
  prove ends.rotate_left(32) == high_end(ends) + (Int(low_end(ends)) << 32)
  if ends >= pack(0, u32(@wrap)) { ends.rotate_left(32) -% u64(@width) } else { ends }
}

// Fills `ends` with the pairs from the one numbered `start` on.
pub simd fn Pairs.list_from(self, start: Int, edit ends: [u64]) {
  require 0 <= start <= @size() - ends.size
  claim every i in 0..ends.size { @number_in(ends[i]) == start + i }

  layout = @layout()
  var done: Size = 0
  while done < ends.size {
    // Each pair is the same step from the last, up to the end of a row or of the circle.
    (row, column) = ((start + done) / layout.width, (start + done) % layout.width)
    before_wrap = if layout.slant == 1 { layout.wrap - (layout.second + row + column) } else { 0 }
    length =
      min(if before_wrap > 0 { before_wrap } else { layout.width - column }, ends.size - done)
    pair = @at(start + done)
    var next = pack(pair.low, pair.high)
    step = pack(1, layout.slant)
    for i, edit slot in ends[done..done + length] {
      invariant every j in 0..done + i { @number_in(ends[j]) == start + j }

      proof row_goes_in_steps(self, pair, row, column, i, next)
      slot = next
      next = next +% step
    }

    done += length
  }
}

pub spec fn Span.has(self, node: Int) -> Bool { @start <= node < @end }

pub spec fn Pairs.has(self, pair: Pair) -> Bool {
  match self {
    :across(grid) => grid.lows.has(pair.low) and grid.highs.has(pair.high)
    :among(span) => span.has(pair.low) and span.has(pair.high)
  }
}

// Both shapes are numbered like the cells of a table, a row at a time.
pub spec fn Pairs.index_of(self, pair: Pair) -> Int {
  (row, column) = @cell_of(pair)
  row * @width() + column
}

// The number of the pair that's packed in a word, or -1 if it isn't one of these.
pub spec fn Pairs.number_in(self, ends: u64) -> Int {
  opaque
  if is_packed_pair(ends) and @has(pair_in(ends)) { @index_of(pair_in(ends)) } else { -1 }
}

// Whether these words have pairs whose numbers rise, and are from `start` up to `end`.
pub spec fn Pairs.rise(self, ends: [u64], start: Int, end: Int) -> Bool {
  (every i in 0..ends.size { start <= @number_in(ends[i]) < end }) and every j in 0..ends.size {
    every i in 0..j { @number_in(ends[i]) < @number_in(ends[j]) }
  }
}

// Whether these edges have the first few pairs, in order.
pub spec fn Pairs.start_with(self, edges: [Edge]) -> Bool {
  every i, edge in edges { @has(edge.pair()) and @index_of(edge.pair()) == i }
}

spec fn Pairs.width(self) -> Int {
  match self {
    :across(grid) => grid.lows.size()
    :among(span) => span.size()
  }
}

spec fn Pairs.cell_of(self, pair: Pair) -> (Int, Int) {
  match self {
    :across(grid) => (pair.high - grid.highs.start, pair.low - grid.lows.start)
    :among(span) => {
      steps = Int(pair.high) - pair.low
      if 2 * steps <= span.size() {
        (steps - 1, pair.low - span.start)
      } else {
        (span.size() - steps - 1, pair.high - span.start)
      }
    }
  }
}

pub proof fn numbers_differ(pairs: Pairs, a: Pair, b: Pair) {
  require pairs.has(a), pairs.has(b), pairs.index_of(a) == pairs.index_of(b)
  claim a == b

  (row, column) = pairs.cell_of(a)
  (other_row, other_column) = pairs.cell_of(b)

  // A column is less than a whole row, so equal numbers have to be in the same row.
  prove 0 <= column < pairs.width() and 0 <= other_column < pairs.width() and row == other_row
}

pub proof fn numbers_are_in_range(pairs: Pairs) {
  claim every pair: Pair {
    if pairs.has(pair) { 0 <= pairs.index_of(pair) < pairs.size() }
  } by {
    if pairs.has(pair) { number_is_in_range(pairs, pair) }
  }
}

proof fn number_is_in_range(pairs: Pairs, pair: Pair) {
  require pairs.has(pair)
  claim 0 <= pairs.index_of(pair) < pairs.size()

  (row, column) = pairs.cell_of(pair)
  match pairs {
    :across(grid) => {
      // The pair's row ends no later than the table does.
      prove (row + 1) * grid.lows.size() <= grid.highs.size() * grid.lows.size()
    }
    :among(span) => {
      size = span.size()

      // If the circle has opposite nodes, the last row is half as long as the others.
      prove 2 * (row + 1) < size or (2 * (row + 1) == size and column <= row)

      // Either way, the rows before the pair's and its own part of a row fit in the table.
      prove 2 * (row * size + column + 1) <= size * (size - 1)
    }
  }
}

pub proof fn nearest_come_first(circle: Span, reach: Int) {
  claim every pair: Pair {
    if Pairs.among(circle).has(pair) {
      (Pairs.among(circle).index_of(pair) < reach * circle.size())
        == (pair.high - pair.low <= reach or pair.low + circle.size() - pair.high <= reach)
    }
  }
}

pub proof fn cell_has_its_pair(pairs: Pairs, cell: u64) {
  spec layout = pairs.layout()

  require low_end(cell) < layout.width, layout.number_of(cell) < pairs.size()

  claim pairs.number_in(layout.ends_in(cell)) == layout.number_of(cell)

  (row, column) = (Int(high_end(cell)), Int(low_end(cell)))
  (a, b) = (layout.first + column, layout.second + row + layout.slant * column)
  ends = layout.ends_in(cell)
  match pairs {
    :across(grid) => { prove row < grid.highs.size() }
    :among(span) => {
      prove 2 * (row + 1) < span.size() or (2 * (row + 1) == span.size() and column <= row)
    }
  }

  prove (low_end(ends), high_end(ends))
    == if b < layout.wrap { (a, b) } else { (b - layout.width, a) }
}

proof fn row_goes_in_steps(pairs: Pairs, pair: Pair, row: Int, column: Int, steps: Int, ends: u64) {
  spec layout = pairs.layout()
  spec before_wrap = layout.wrap - (layout.second + row + column)

  require pairs.has(pair), 0 <= column < layout.width, steps >= 0, column + steps < layout.width
  require pairs.index_of(pair) == row * layout.width + column
  require row * layout.width + column + steps < pairs.size()
  require layout.slant == 0 or before_wrap <= 0 or steps < before_wrap
  require ends == pack(pair.low, pair.high) + steps * pack(1, layout.slant)

  claim pairs.number_in(ends) == row * layout.width + column + steps
  claim ends < 1 << 63

  prove pairs.cell_of(pair) == (row, column)
}

// Each whole row of a circle's pairs gives every node one edge forward and one back.
pub proof fn rows_give_two_edges(size: NodeCount, edges: [Edge], row: Int, column: Int, node: Int) {
  spec pairs = Pairs.among(Span { start: 0, end: size })
  spec behind = if node > row { node - row - 1 } else { node - row - 1 + size }

  require 0 <= node < size, 0 <= row < size, 0 <= column <= size
  require edges.size == row * size + column, pairs.start_with(edges)

  claim degree_in(edges, node) == 2 * row + Int(node < column) + Int(behind < column)

  decreases (row, column)

  if column > 0 {
    rows_give_two_edges(size, edges[..edges.size - 1], row, column - 1, node)
    last = edges[edges.size - 1].pair()
    prove pairs.cell_of(last) == (row, column - 1)
  } else if row > 0 {
    rows_give_two_edges(size, edges, row - 1, size, node)
  }
}
