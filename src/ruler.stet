// Lays the nodes end to end along a line, each as long as its weight, and finds the node that's a
// given distance along.
//
// Positions are whole numbers of a tiny unit. As floats, they'd get coarser along the line, and
// light nodes late in a large network would lose their share.

import ./edge { NodeCount, max_nodes }
import ./pairs { Grid, Span }

// A weight of 1 is 2^62 units long.
const unit_bits = 62
const units_in_one = F64(1 << unit_bits)

// No node is longer than this, so no sum overflows.
const longest = i128(max_nodes + 2) << unit_bits

// Node v runs from marks[v] up to marks[v + 1]. guide[d] is the node that's at the distance d, or
// the number of nodes if that's past the end. Weights average 1, so it leaves little to search.
pub type Ruler { marks: List<i128>, guide: List<u32> } where 1 <= marks.size <= max_nodes + 1
  claim are_marks(@marks)
    and @guide.size >= 1
    and @marks[@marks.size - 1] <= (@guide.size - 1) << unit_bits
  claim every whole, node in @guide { is_node_at(@marks, whole << unit_bits, node) }

pub fn Ruler.new(weights: [F64]) -> Ruler {
  require weights.size <= max_nodes
  claim result.node_count() == weights.size

  var marks: List<i128> = [0], guide = List<u32>(), end: i128 = 0
  marks.reserve_exact(weights.size)
  guide.reserve_exact(weights.size + 2)
  for node, weight in weights {
    invariant marks.size == node + 1 and marks[node] == end and are_marks(marks)
    invariant (guide.size - 1) << unit_bits < end <= guide.size << unit_bits

    // The guide only names nodes that are already laid, so a new mark can't make it wrong.
    invariant every whole, found in guide {
      found < node and is_node_at(marks, whole << unit_bits, found)
    }

    end += units_of(weight) else panic("a scaled weight is at most its community's size")
    marks.push(end)
    while i128(guide.size) << unit_bits < end {
      decreases end - (guide.size << unit_bits)

      guide.push(u32(node))
    }
  }

  guide.push(u32(weights.size))
  Ruler { marks, guide }
}

pub fn Ruler.node_count(self) -> NodeCount { @marks.size - 1 }

// The total weight of these nodes.
pub fn Ruler.length_of(self, nodes: Span) -> F64 {
  require nodes.end <= @node_count()

  units = @marks[nodes.end] - @marks[nodes.start]
  F64(Int(units >> unit_bits)) + F64(Int(units % (1 << unit_bits))) / units_in_one
}

// Returns the node that's this far from the start of these nodes, or none if they end first.
pub fn Ruler.node_at(self, nodes: Span, distance: F64) -> NodeCount? {
  require nodes.end <= @node_count()
  claim if result is some(node) { nodes.has(node) }

  position = @marks[nodes.start] + try units_of(distance)
  if position >= @marks[nodes.end] { return none }
  @node_under(position)
}

fn Ruler.node_under(self, position: i128) -> NodeCount {
  proved require 0 <= position < @marks[@node_count()]
  claim result < @node_count() and is_node_at(@marks, position, result)

  whole = Int(position >> unit_bits)
  (first, last) = (Int(@guide[whole]), Int(@guide[whole + 1]))
  first + @marks[first + 1..last + 1].partition_point(mark => mark <= position)
}

// With the ruler along both sides of a grid, each pair is a rectangle whose area is the product of
// its weights. Starts at the pair numbered `at`, and returns how many pairs fit whole in this area,
// or none if all the rest do.
pub fn Ruler.pairs_within(self, grid: Grid, at: Int, area: F64) -> Int? {
  require grid.highs.end <= @node_count(), 0 <= at < grid.lows.size() * grid.highs.size()
  claim if result is some(count) { 0 <= count < grid.lows.size() * grid.highs.size() - at }

  Grid { lows, highs } = grid
  var high = highs.start + at / lows.size(), low = lows.start + at % lows.size(), left = area
  loop {
    invariant (high - highs.start) * lows.size() + (low - lows.start) >= at
    decreases highs.end - high

    rest_of_row = Span { start: low, end: lows.end }
    height = @length_of(Span { start: high, end: high + 1 })
    if @node_at(rest_of_row, left / height) is some(found) {
      return (high - highs.start) * lows.size() + (found - lows.start) - at
    }

    // Whole rows are passed in one step. Rounding can take a little more than is left.
    left = max(left - height * @length_of(rest_of_row), 0.0)
    width = @length_of(lows)
    next = try @node_at(Span { start: high + 1, end: highs.end }, left / width)
    left = max(left - width * @length_of(Span { start: high + 1, end: next }), 0.0)
    (high, low) = (next, lows.start)
  }
}

// Rounds down. Returns none for a NaN, or a length that's longer than any network.
fn units_of(length: F64) -> i128? {
  claim if result is some(units) { 0 <= units <= longest }

  whole = try length.to_int(0, max_nodes + 1)
  rest = try ((length - F64(whole)) * units_in_one).to_int(0, 1 << unit_bits)
  (i128(whole) << unit_bits) + rest
}

spec fn are_marks(marks: [i128]) -> Bool {
  (every node, mark in marks { 0 <= mark <= node * longest }) and every j in 0..marks.size {
    every i in 0..j { marks[i] <= marks[j] }
  }
}

// Whether this node covers the position, or is the number of nodes and none does.
spec fn is_node_at(marks: [i128], position: Int, node: Int) -> Bool {
  0 <= node < marks.size
    and marks[node] <= position
    and (node + 1 == marks.size or position < marks[node + 1])
}
