// Puts things in a random order, and gives a network's nodes new numbers.

import ./edge { Edge, NodeCount }
import ./source { Source, below }

// Every order is equally likely. This takes one number for each item but one, whatever they are.
pub fn shuffle_items<T, S: Source>(edit items: [T], edit source: S) {
  for last in reverse 1..max(items.size, 1) { items.swap(last, below(source.bits(), last + 1)) }
}

// The node that was drawn as d now has the number current[d], and drawn[current[d]] is d again.
pub type Numbering { pub readonly current: List<u32>, pub readonly drawn: List<u32> }

pub fn Numbering.random<S: Source>(node_count: NodeCount, edit source: S) -> Numbering {
  var drawn = List.filled_by(node_count, node => u32(node))
  shuffle_items(edit drawn, edit source)
  Numbering { current: inverse_of(drawn), drawn }
}

fn inverse_of(numbers: [u32]) -> List<u32> {
  var inverse = List.filled(numbers.size, u32(0))
  for node, number in numbers { inverse[number] = u32(node) }
  inverse
}

// Gives each end of each edge the number that `numbers` has for it.
pub fn renumber(edit edges: [Edge], numbers: [u32]) {
  for edit edge in edges {
    (a, b) = (numbers[edge.low], numbers[edge.high])
    edge = Edge { low: min(a, b), high: max(a, b), kind: edge.kind }
  }
}
