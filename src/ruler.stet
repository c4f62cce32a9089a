// Lays the nodes end to end along a line, each as long as its weight, and finds the node that's a
// given distance along.
//
// Positions are whole numbers of a tiny unit. As floats, they'd get coarser along the line, and
// light nodes late in a large network would lose their share.

import ./edge { NodeCount, max_nodes }
import ./pairs { Grid, Span }

// A weight of 1 is 2^62 units long.
const unit_bits = 62
const units_in_one = F64(1 << unit_bits)

// Node v runs from marks[v] up to marks[v + 1]. guide[d] is the node that's at the distance d, or
// the number of nodes if that's past the end. Weights average 1, so it leaves little to search.
pub type Ruler { marks: List<i128>, guide: List<u32> } where 1 <= marks.size <= max_nodes + 1

pub fn Ruler.new(weights: [F64]) -> Ruler {
  require weights.size <= max_nodes

  var marks: List<i128> = [0], guide = List<u32>(), end: i128 = 0
  marks.reserve_exact(weights.size)
  guide.reserve_exact(weights.size + 2)
  for node, weight in weights {
    end += units_of(weight) else panic("a scaled weight is at most its community's size")
    marks.push(end)
    while i128(guide.size) << unit_bits < end { guide.push(u32(node)) }
  }

  guide.push(u32(weights.size))
  Ruler { marks, guide }
}

pub fn Ruler.node_count(self) -> NodeCount { @marks.size - 1 }

// The total weight of these nodes.
pub fn Ruler.length_of(self, nodes: Span) -> F64 {
  require nodes.end <= @node_count()

  units = @marks[nodes.end] - @marks[nodes.start]
  F64(Int(units >> unit_bits)) + F64(Int(units % (1 << unit_bits))) / units_in_one
}

// Returns the node that's this far from the start of these nodes, or none if they end first.
pub fn Ruler.node_at(self, nodes: Span, distance: F64) -> NodeCount? {
  require nodes.end <= @node_count()

  position = @marks[nodes.start] + try units_of(distance)
  if position >= @marks[nodes.end] { return none }
  whole = Int(position >> unit_bits)
  (first, last) = (Int(@guide[whole]), Int(@guide[whole + 1]))
  first + @marks[first + 1..last + 1].partition_point(mark => mark <= position)
}

// With the ruler along both sides of a grid, each pair is a rectangle whose area is the product of
// its weights. Starts at the pair numbered `at`, and returns how many pairs fit whole in this area,
// or none if all the rest do.
pub fn Ruler.pairs_within(self, grid: Grid, at: Int, area: F64) -> Int? {
  require grid.highs.end <= @node_count(), 0 <= at < grid.lows.size() * grid.highs.size()

  Grid { lows, highs } = grid
  var high = highs.start + at / lows.size(), low = lows.start + at % lows.size(), left = area
  loop {
    decreases highs.end - high

    rest_of_row = Span { start: low, end: lows.end }
    height = @length_of(Span { start: high, end: high + 1 })
    if @node_at(rest_of_row, left / height) is some(found) {
      return (high - highs.start) * lows.size() + (found - lows.start) - at
    }

    // Whole rows are passed in one step. Rounding can take a little more than is left.
    left = max(left - height * @length_of(rest_of_row), 0.0)
    width = @length_of(lows)
    next = try @node_at(Span { start: high + 1, end: highs.end }, left / width)
    left = max(left - width * @length_of(Span { start: high + 1, end: next }), 0.0)
    (high, low) = (next, lows.start)
  }
}

// Rounds down. Returns none for a NaN, or a length that's longer than any network.
fn units_of(length: F64) -> i128? {
  whole = try length.to_int(0, max_nodes + 1)
  rest = try ((length - F64(whole)) * units_in_one).to_int(0, 1 << unit_bits)
  (i128(whole) << unit_bits) + rest
}
