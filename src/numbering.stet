// Which numbers a network's nodes have, and all that differs once it's shuffled.
//
// A node's *drawn number* is the one that it was drawn with, and is the only one that a `Shape`
// knows. A shuffle gives it a *new number*, which the network's edges then have. Edges come into
// this module, and leave it, in the network's own numbers.

import ./connecting/ways { are_additions_in_some_order, are_additions_to, connects }
import ./connectivity { are_within, is_connected, number_of_pieces }
import ./edge { Edge, degree_in, has_no_repeats, without_additions }
import ./permutation { Permutation, renumber, renumbered, shuffle_items, with_numbers }
import ./sameness {
  renumbering_keeps_degrees, renumbering_keeps_edges, renumbering_keeps_pieces,
  reordering_keeps_pieces, reordering_keeps_the_rules,
}
import ./shape { Shape }
import ./source { Source }

pub type Numbering = unshuffled | shuffled(Frozen<Permutation>)

pub fn Numbering.drawn_number_of(self, node: Size) -> Size {
  proved require if self is :shuffled(permutation) { node < permutation.to_drawn.size }

  if self is :shuffled(permutation) { permutation.to_drawn[node] } else { node }
}

// Returns each node's community.
pub fn Numbering.labels(self, shape: Shape) -> List<Size> {
  proved require @is_for(shape)
  claim result.size == shape.node_count()
  claim every node, label in result { label == shape.community_of(@drawn_number_of(node)) }

  :shuffled(permutation) = self else return shape.labels()
  permutation.to_drawn.map(number => shape.community_of(number))
}

// Gives the nodes new numbers in place of any that they had, and puts the edges in a random order.
pub fn Numbering.shuffle<S: Source>(
  edit self,
  shape: Shape,
  edit edges: List<Edge>,
  edit source: S,
) {
  proved require @can_hold(shape, edges)
  claim self is :shuffled(_) and @can_hold(shape, edges)
  claim is_permutation(@in_drawn_numbers(edges), (old self).in_drawn_numbers(old edges))

  if self is :shuffled(earlier) {
    proof renumbering_keeps_edges(edges, earlier.to_drawn, earlier.to_new)
    renumber(edit edges, earlier.to_drawn)
  }

  spec unshuffled = edges
  permutation = Permutation.random(shape.node_count(), edit source)
  proof renumbering_keeps_edges(edges, permutation.to_new, permutation.to_drawn)
  renumber(edit edges, permutation.to_new)
  shuffle_items(edit edges, edit source)
  proof shuffling_keeps_the_network(shape, permutation, unshuffled, edges)
  self = :shuffled(Frozen.of(permutation))
}

// Appends the additions that the network would get in its drawn numbers.
pub fn Numbering.connect<S: Source>(self, shape: Shape, edit edges: List<Edge>, edit source: S) {
  spec before = old edges
  proved require @can_hold(shape, edges)
  claim @can_hold(shape, edges) and is_connected(shape.node_count(), edges)
  claim before.is_prefix_of(edges) and every edge in edges[before.size..] { edge.kind == :added }
  claim edges.size - before.size == max(number_of_pieces(shape.node_count(), before) - 1, 0)
  claim @can_add(shape, before, edges[before.size..])

  :shuffled(permutation) = self else return ways.connect(shape, edit edges, edit source)

  start = edges.size
  renumber(edit edges, permutation.to_drawn)
  ways.connect(shape, edit edges, edit source)
  spec joined = edges
  renumber(edit edges, permutation.to_new)

  // The additions come in the order of the drawn numbers, which would give those away.
  shuffle_items(edit edges[start..], edit source)
  proof shuffled_additions_connect(shape, permutation, before, joined, edges)
}

pub spec fn Numbering.is_for(self, shape: Shape) -> Bool {
  if self is :shuffled(permutation) { permutation.to_drawn.size == shape.node_count() }
}

pub spec fn Numbering.in_drawn_numbers(self, edges: [Edge]) -> [Edge] {
  if self is :shuffled(permutation) { renumbered(edges, permutation.to_drawn) } else { edges }
}

// Whether these edges are a whole network of this shape and its additions, in this numbering.
pub spec fn Numbering.can_hold(self, shape: Shape, edges: [Edge]) -> Bool {
  @is_for(shape)
    and are_within(shape.node_count(), edges)
    and has_no_repeats(edges)
    and shape.can_hold(@in_drawn_numbers(edges))
    // Until it's shuffled, its edges are in the order that they came in, and additions are last.
    and if self is :unshuffled {
      shape.can_give(without_additions(edges)) and without_additions(edges).is_prefix_of(edges)
    }
}

// Whether `connect` could add these to a network with these edges.
pub spec fn Numbering.can_add(self, shape: Shape, edges: [Edge], added: [Edge]) -> Bool {
  if self is :unshuffled {
    are_additions_to(shape, edges, added)
  } else {
    are_additions_in_some_order(shape, @in_drawn_numbers(edges), @in_drawn_numbers(added))
  }
}

// A network has the pieces and the degrees that it would have in its drawn numbers.
pub proof fn numbers_are_no_matter(numbering: Numbering, shape: Shape, edges: [Edge]) {
  spec size = shape.node_count()
  spec unshuffled = numbering.in_drawn_numbers(edges)

  require numbering.is_for(shape), are_within(size, edges)

  claim number_of_pieces(size, unshuffled) == number_of_pieces(size, edges)
  claim every node in 0..size {
    degree_in(unshuffled, numbering.drawn_number_of(node)) == degree_in(edges, node)
  }

  if numbering is :shuffled(permutation) {
    renumbering_keeps_pieces(edges, permutation.to_drawn, permutation.to_new)
    prove every node in 0..size {
      degree_in(unshuffled, permutation.to_drawn[node]) == degree_in(edges, node)
    } by {
      renumbering_keeps_degrees(edges, permutation.to_drawn, permutation.to_new, node)
    }
  }
}

proof fn shuffling_keeps_the_network(
  shape: Shape,
  permutation: Permutation,
  unshuffled: [Edge],
  edges: [Edge],
) {
  spec size = shape.node_count()
  spec moved = renumbered(unshuffled, permutation.to_new)
  spec back = renumbered(edges, permutation.to_drawn)

  require permutation.to_drawn.size == size,
    shape.can_hold(unshuffled),
    is_permutation(edges, moved)

  claim are_within(size, edges) and has_no_repeats(edges)
  claim is_permutation(back, unshuffled) and shape.can_hold(back)

  renumbering_keeps_edges(unshuffled, permutation.to_new, permutation.to_drawn)
  reordering_keeps_the_rules(shape, without_additions(back), without_additions(unshuffled))
}

// `joined` is what connecting gave, in the drawn numbers.
proof fn shuffled_additions_connect(
  shape: Shape,
  permutation: Permutation,
  before: [Edge],
  joined: List<Edge>,
  after: [Edge],
) {
  spec size = shape.node_count()
  spec unshuffled = renumbered(before, permutation.to_drawn)
  spec moved = renumbered(joined, permutation.to_new)
  spec start = before.size

  require permutation.to_drawn.size == size,
    are_within(size, before),
    connects(shape, unshuffled, joined)
  require after.size == joined.size, after[..start] == moved[..start]
  require is_permutation(after[start..], moved[start..])

  claim are_within(size, after) and has_no_repeats(after) and is_connected(size, after)
  claim shape.can_hold(renumbered(after, permutation.to_drawn))
  claim before.is_prefix_of(after) and every edge in after[start..] { edge.kind == :added }
  claim after.size - start == max(number_of_pieces(size, before) - 1, 0)
  claim are_additions_in_some_order(
    shape,
    unshuffled,
    renumbered(after[start..], permutation.to_drawn),
  )

  shuffling_keeps_the_network(shape, permutation, joined, after)
  renumbering_keeps_pieces(joined, permutation.to_new, permutation.to_drawn)
  reordering_keeps_pieces(size, after, moved)
  renumbering_keeps_pieces(before, permutation.to_drawn, permutation.to_new)
  renumbering_keeps_edges(before, permutation.to_drawn, permutation.to_new)
  prove moved[..start] == renumbered(unshuffled, permutation.to_new)
  prove moved[start..] == renumbered(joined[start..], permutation.to_new)
  renumbering_keeps_edges(joined[start..], permutation.to_new, permutation.to_drawn)
  permutation_has_same_items(after[start..], moved[start..])
  permutation_map(after[start..], moved[start..], edge => with_numbers(edge, permutation.to_drawn))
}
