// Puts things in a random order, and gives a network's nodes new numbers.

import ./connectivity { are_within }
import ./edge { Edge, NodeCount, max_nodes }
import ./source { Source, below }

// Every order is equally likely. This takes one number for each item but one, whatever they are.
pub fn shuffle_items<T, S: Source>(edit items: [T], edit source: S) {
  claim is_permutation(items, old items)

  for last in reverse 1..max(items.size, 1) { items.swap(last, below(source.bits(), last + 1)) }
}

// The node whose drawn number is d has the new number to_new[d], and to_drawn leads back to d.
pub type Permutation { pub readonly to_new: List<u32>, pub readonly to_drawn: List<u32> }
  claim are_inverse(@to_new, @to_drawn)

pub fn Permutation.random<S: Source>(node_count: NodeCount, edit source: S) -> Permutation {
  claim result.to_drawn.size == node_count

  var to_drawn = List.filled_by(node_count, node => u32(node))
  spec in_order = to_drawn
  shuffle_items(edit to_drawn, edit source)
  proof any_order_has_each_once(to_drawn, in_order)
  Permutation.of(to_drawn)
}

fn Permutation.of(take to_drawn: List<u32>) -> Permutation {
  proved require to_drawn.size <= max_nodes and has_each_once(to_drawn)
  claim result.to_drawn == old to_drawn

  var to_new = List.filled(to_drawn.size, u32(0))
  for node, number in to_drawn { to_new[number] = u32(node) }

  Permutation { to_new, to_drawn }
}

// Gives each end of each edge the number that `numbers` has for it.
pub fn renumber(edit edges: [Edge], numbers: [u32]) {
  proved require are_within(numbers.size, edges) and are_different(numbers)
  claim edges == renumbered(old edges, numbers)

  for edit edge in edges {
    (a, b) = (numbers[edge.low], numbers[edge.high])
    edge = Edge { low: min(a, b), high: max(a, b), kind: edge.kind }
  }
}

pub spec fn are_different(numbers: [u32]) -> Bool {
  every j in 0..numbers.size {
    every i in 0..j { numbers[i] != numbers[j] }
  }
}

// Whether these are the numbers from 0 up to their count, in any order.
spec fn has_each_once(numbers: [u32]) -> Bool {
  are_different(numbers)
    and (every number in numbers { number < numbers.size })
    and every node in 0..numbers.size {
      any number in numbers { number == node }
    }
}

proof fn any_order_has_each_once(numbers: [u32], in_order: [u32]) {
  require is_permutation(numbers, in_order), every node, number in in_order { number == node }
  claim numbers.size == in_order.size and has_each_once(numbers)
}

// Whether each of two lists of numbers undoes the other.
pub spec fn are_inverse(there: [u32], back: [u32]) -> Bool {
  there.size == back.size <= max_nodes
    and (every node, number in there { number < back.size and back[number] == node })
    and every number, node in back { node < there.size and there[node] == number }
}

pub spec fn renumbered(edges: [Edge], numbers: [u32]) -> [Edge] {
  edges.map(edge => with_numbers(edge, numbers))
}

pub spec fn with_numbers(edge: Edge, numbers: [u32]) -> Edge {
  if edge.high >= numbers.size or numbers[edge.low] == numbers[edge.high] { return edge }
  (a, b) = (numbers[edge.low], numbers[edge.high])
  Edge { low: min(a, b), high: max(a, b), kind: edge.kind }
}
