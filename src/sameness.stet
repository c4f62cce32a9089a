// Why a network is the same one under other numbers, or in another order. None of this is compiled.

import ./connectivity {
  are_within, first_of, is_coloring, is_connected, is_first_in_piece, number_of_pieces,
  share_a_piece,
}
import ./edge { Edge, degree_in, has_no_repeats }
import ./permutation { are_different, are_inverse, renumbered, with_numbers }
import ./shape { Shape }

pub proof fn renumbering_keeps_edges(edges: [Edge], there: [u32], back: [u32]) {
  require are_inverse(there, back), are_within(there.size, edges)
  claim are_different(there) and are_within(there.size, renumbered(edges, there))
  claim renumbered(renumbered(edges, there), back) == edges
  claim if has_no_repeats(edges) { has_no_repeats(renumbered(edges, there)) }
}

pub proof fn renumbering_keeps_degrees(edges: [Edge], there: [u32], back: [u32], node: Int) {
  require are_inverse(there, back), are_within(there.size, edges), 0 <= node < there.size
  claim degree_in(renumbered(edges, there), there[node]) == degree_in(edges, node)
}

pub proof fn renumbering_keeps_pieces(edges: [Edge], there: [u32], back: [u32]) {
  spec size = there.size
  spec moved = renumbered(edges, there)

  require are_inverse(there, back), are_within(size, edges)

  claim number_of_pieces(size, moved) == number_of_pieces(size, edges)
  claim if is_connected(size, edges) { is_connected(size, moved) }

  renumbering_keeps_edges(edges, there, back)

  // Renumbering can be undone, so if it never loses a piece, it never gains one either.
  no_piece_is_lost(edges, there, back)
  no_piece_is_lost(moved, back, there)
  if is_connected(size, edges) {
    prove every node in 0..size { share_a_piece(size, moved, 0, node) } by {
      prove share_a_piece(size, edges, 0, back[0]) and share_a_piece(size, edges, 0, back[node])
      no_piece_is_split(edges, there, back, back[0], back[node])
    }
  }
}

proof fn no_piece_is_split(edges: [Edge], there: [u32], back: [u32], a: Int, b: Int) {
  spec size = there.size
  spec moved = renumbered(edges, there)

  require are_inverse(there, back), are_within(size, edges), share_a_piece(size, edges, a, b)

  claim share_a_piece(size, moved, there[a], there[b])

  prove every colors: List<Int> {
    if is_coloring(size, moved, colors) { colors[there[a]] == colors[there[b]] }
  } by {
    earlier = there.map(number => colors[number])
    prove every at, edge in edges { earlier[edge.low] == earlier[edge.high] } by {
      prove moved[at] == with_numbers(edge, there)
    }

    prove is_coloring(size, edges, earlier)
  }
}

// No two pieces' first nodes end up in one piece.
proof fn no_piece_is_lost(edges: [Edge], there: [u32], back: [u32]) {
  spec size = there.size
  spec moved = renumbered(edges, there)

  require are_inverse(there, back), are_within(size, edges)

  claim number_of_pieces(size, edges) <= number_of_pieces(size, moved)

  renumbering_keeps_edges(edges, there, back)
  firsts = range_list(0, size).filter(node => is_first_in_piece(size, edges, node))
  moved_firsts = range_list(0, size).filter(node => is_first_in_piece(size, moved, node))
  prove every node in firsts { moved_firsts.has(new_first(moved, there, node)) } by {
    prove range_list(0, size)[new_first(moved, there, node)] == new_first(moved, there, node)
  }

  prove every j in 0..firsts.size {
    every i in 0..j { firsts[i] < firsts[j] }
  }

  prove every j in 0..firsts.size {
    every i in 0..j {
      new_first(moved, there, firsts[i]) != new_first(moved, there, firsts[j])
    }
  } by {
    if new_first(moved, there, firsts[i]) == new_first(moved, there, firsts[j]) {
      no_piece_is_split(moved, back, there, there[firsts[i]], there[firsts[j]])
    }
  }

  pigeonhole(firsts, node => new_first(moved, there, node), moved_firsts)
}

spec fn new_first(moved: [Edge], there: [u32], node: Int) -> Int {
  if 0 <= node < there.size and there[node] < there.size {
    first_of(there.size, moved, there[node])
  } else {
    0
  }
}

pub proof fn reordering_keeps_pieces(node_count: Int, edges: [Edge], before: [Edge]) {
  require is_permutation(edges, before), node_count >= 0
  claim number_of_pieces(node_count, edges) == number_of_pieces(node_count, before)
  claim is_connected(node_count, edges) == is_connected(node_count, before)

  prove every node in 0..node_count {
    is_first_in_piece(node_count, edges, node) == is_first_in_piece(node_count, before, node)
  }
}

pub proof fn reordering_keeps_the_rules(shape: Shape, edges: [Edge], before: [Edge]) {
  require is_permutation(edges, before), shape.can_give_in_some_order(before)
  claim shape.can_give_in_some_order(edges)
}
