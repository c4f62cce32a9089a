// Lays the nodes end to end along a line, each as long as its weight, and finds the node that's a
// given distance along.
//
// Positions are whole numbers of a tiny unit. As floats, they'd get coarser along the line, and
// light nodes late in a large network would lose their share.

import ./edge { NodeCount, max_nodes }
import ./pairs { Span }

// A weight of 1 is 2^62 units long.
const unit_bits = 62
const units_in_one = F64(1 << unit_bits)

// Node v runs from marks[v] up to marks[v + 1]. guide[d] is the node that's at the distance d, or
// the number of nodes if that's past the end. Weights average 1, so it leaves little to search.
pub type Ruler { marks: List<i128>, guide: List<u32> } where 1 <= marks.size <= max_nodes + 1

pub fn Ruler.new(weights: [F64]) -> Ruler {
  require weights.size <= max_nodes

  var marks: List<i128> = [0], guide = List<u32>(), end: i128 = 0
  marks.reserve_exact(weights.size)
  guide.reserve_exact(weights.size + 2)
  for node, weight in weights {
    end += units_of(weight) else panic("a scaled weight is at most its community's size")
    marks.push(end)
    while i128(guide.size) << unit_bits < end { guide.push(u32(node)) }
  }

  guide.push(u32(weights.size))
  Ruler { marks, guide }
}

pub fn Ruler.node_count(self) -> NodeCount { @marks.size - 1 }

// The total weight of these nodes.
pub fn Ruler.length_of(self, nodes: Span) -> F64 {
  require nodes.end <= @node_count()

  units = @marks[nodes.end] - @marks[nodes.start]
  F64(Int(units >> unit_bits)) + F64(Int(units % (1 << unit_bits))) / units_in_one
}

// Returns the node that's this far from the start of these nodes, or none if they end first.
pub fn Ruler.node_at(self, nodes: Span, distance: F64) -> NodeCount? {
  require nodes.end <= @node_count()

  position = @marks[nodes.start] + try units_of(distance)
  if position >= @marks[nodes.end] { return none }
  whole = Int(position >> unit_bits)
  (first, last) = (Int(@guide[whole]), Int(@guide[whole + 1]))
  first + @marks[first + 1..last + 1].partition_point(mark => mark <= position)
}

// Rounds down. Returns none for a NaN, or a length that's longer than any network.
fn units_of(length: F64) -> i128? {
  whole = try length.to_int(0, max_nodes + 1)
  rest = try ((length - F64(whole)) * units_in_one).to_int(0, 1 << unit_bits)
  (i128(whole) << unit_bits) + rest
}
