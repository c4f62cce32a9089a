// Connects a network, in whichever of two ways it needs. Every node here has its drawn number.
//
// Going down (going_down.stet) is simple, and is enough for most models. Choosing (choosing.stet)
// is for communities where that might join a pair whose chance is zero for no reason. Both keep the
// rules in rules.stet.

import ../communities { Communities }
import ../connectivity {
  are_within, firsts_are_listed, is_coloring, is_connected, joining_connects,
  joining_repeats_nothing, joins_each_piece, number_of_pieces,
}
import ../edge { Edge, has_no_repeats, without_additions }
import ../flood { forest_of }
import ../forest { count_is_right }
import ../pieces { Pieces, as_forest, firsts_are_right }
import ../shape { Shape }
import ../source { Source }
import ./choosing { are_chosen, choose_additions, chosen_edges_are_good, chosen_edges_connect }
import ./going_down { add_edges_down, edges_down_for, goes_down, going_down_is_good, joins_firsts }
import ./rules { keeps_what_was_planted }

// Appends the edges that leave a whole network in one piece.
pub fn connect<S: Source>(shape: Shape, edit edges: List<Edge>, edit source: S) {
  spec before = old edges
  proved require shape.can_hold(edges)
  claim connects(shape, before, edges) and without_additions(edges) == without_additions(before)

  if shape is :communities(model) and needs_choosing(model) {
    forest = forest_of(model.node_count(), edges)
    proof count_is_right(forest, edges)
    chosen = choose_additions(model, forest, edit source)
    proof chosen_edges_connect(model, edges, chosen)
    prove without_additions(chosen).is_empty()
      and without_additions(edges + chosen) == without_additions(edges)
    edges.append(chosen)
    return
  }

  firsts = shape.firsts(edges)
  proof firsts_are_listed(shape.node_count(), edges, firsts)
  add_edges_down(shape, firsts.last_items(max(firsts.size - 1, 0)), edit edges, edit source)
  spec added = edges[before.size..]
  proof joining_connects(shape.node_count(), before, added)
  proof joining_repeats_nothing(shape.node_count(), before, added)
  prove without_additions(added).is_empty()
    and without_additions(before + added) == without_additions(before)
}

// Returns the edges that join these pieces into one.
pub fn connecting_edges<S: Source>(shape: Shape, pieces: Pieces, edit source: S) -> List<Edge> {
  require pieces.node_count() == shape.node_count()
  claim every edge in result { edge.high < shape.node_count() and edge.kind == :added }
  claim result.size == max(pieces.count - 1, 0)
  claim are_additions_for(shape, pieces, result)

  if pieces.count <= 1 { return [] }
  if shape is :communities(model) and needs_choosing_for(model, pieces) {
    return choose_additions(model, as_forest(pieces), edit source)
  }

  edges_down_for(shape, pieces, edit source)
}

// Whether it matters which communities the additions to a drawn network join. It doesn't if every
// pair may be linked, or if no pair from two communities may.
fn needs_choosing(model: Communities) -> Bool {
  model.has_chance_of_zero() and model.has_chance_between()
}

// Like `needs_choosing`, but the pieces may be made of any edges. One of the caller's own can be a
// bridge between communities that are never linked.
fn needs_choosing_for(model: Communities, pieces: Pieces) -> Bool {
  require pieces.node_count() == model.node_count()

  model.has_chance_of_zero() and (model.has_chance_between() or has_bridge(model, pieces))
}

// Whether any piece has nodes of two communities.
fn has_bridge(model: Communities, pieces: Pieces) -> Bool {
  require pieces.node_count() == model.node_count()
  claim result != has_no_bridge(model, pieces)

  for community in 0..model.count() {
    members = model.members(community)
    for node in members.start..members.end {
      if pieces.parent_of(node) < members.start { return true }
    }
  }

  false
}

// Whether the additions to a drawn network have to be chosen.
spec fn must_choose(model: Communities) -> Bool {
  model.has_chance_of_zero() and model.has_chance_between()
}

// Whether the additions to these pieces have to be chosen.
spec fn must_choose_for(model: Communities, pieces: Pieces) -> Bool {
  pieces.count > 1
    and model.has_chance_of_zero()
    and (model.has_chance_between() or not has_no_bridge(model, pieces))
}

// Whether each piece is inside one community.
spec fn has_no_bridge(model: Communities, pieces: Pieces) -> Bool {
  pieces.node_count() == model.node_count() and every node in 0..model.node_count() {
    model.community_of(pieces.parent_of(node)) == model.community_of(node)
  }
}

// Whether `connecting_edges` could return these for these pieces.
pub spec fn are_additions_for(shape: Shape, pieces: Pieces, added: [Edge]) -> Bool {
  if shape is :communities(model) and must_choose_for(model, pieces) {
    are_chosen(model, colors => pieces.fits(colors), added)
  } else {
    joins_firsts(pieces, added, shape.node_count())
      and every edge in added { goes_down(shape, edge) }
  }
}

// Whether `connect` could add these to a network with these edges.
pub spec fn are_additions_to(shape: Shape, edges: [Edge], added: [Edge]) -> Bool {
  if shape is :communities(model) and must_choose(model) {
    are_chosen(model, colors => is_coloring(shape.node_count(), edges, colors), added)
  } else {
    joins_each_piece(shape.node_count(), edges, added)
      and every edge in added { goes_down(shape, edge) }
  }
}

// Whether `connect` could add these, but maybe in another order.
pub spec fn are_additions_in_some_order(shape: Shape, edges: [Edge], added: [Edge]) -> Bool {
  opaque
  any in_order: List<Edge> {
    is_permutation(added, in_order) and are_additions_to(shape, edges, in_order)
  }
}

// Whether connecting a network that has the edges `before` could leave it with `after`.
pub spec fn connects(shape: Shape, before: [Edge], after: [Edge]) -> Bool {
  shape.can_hold(after)
    and is_connected(shape.node_count(), after)
    and before.is_prefix_of(after)
    and (every edge in after[before.size..] { edge.kind == :added })
    and after.size - before.size == max(number_of_pieces(shape.node_count(), before) - 1, 0)
    and are_additions_to(shape, before, after[before.size..])
}

// The rest are for proved.stet. They aren't claims on the calls, which each importer proves again.

pub proof fn connect_keeps_what_was_planted(shape: Shape, edges: [Edge], added: [Edge]) {
  require shape.can_hold(edges), without_additions(edges) == edges
  require are_additions_to(shape, edges, added)
  require added.size == max(number_of_pieces(shape.node_count(), edges) - 1, 0)
  claim keeps_what_was_planted(shape, edges, added)

  if shape is :communities(model) and must_choose(model) {
    chosen_edges_are_good(model, edges, added)
  } else {
    going_down_is_good(shape, edges, added)
  }
}

pub proof fn any_order_keeps_what_was_planted(shape: Shape, edges: [Edge], added: [Edge]) {
  require shape.can_hold(edges), without_additions(edges) == edges
  require are_additions_in_some_order(shape, edges, added)
  require added.size == max(number_of_pieces(shape.node_count(), edges) - 1, 0)
  claim keeps_what_was_planted(shape, edges, added)

  prove every in_order: List<Edge> {
    if is_permutation(added, in_order) and are_additions_to(shape, edges, in_order) {
      keeps_what_was_planted(shape, edges, added)
    }
  } by {
    connect_keeps_what_was_planted(shape, edges, in_order)
  }
}

pub proof fn connecting_edges_keep_the_rules(
  shape: Shape,
  pieces: Pieces,
  edges: [Edge],
  added: [Edge],
) {
  spec size = shape.node_count()

  require pieces.node_count() == size, are_within(size, edges), pieces.describes(edges)
  require are_additions_for(shape, pieces, added), added.size == max(pieces.count - 1, 0)

  claim is_connected(size, edges + added) and keeps_what_was_planted(shape, edges, added)
  claim if has_no_repeats(edges) { has_no_repeats(edges + added) }

  firsts_are_right(pieces, edges)
  if shape is :communities(model) and must_choose_for(model, pieces) {
    chosen_edges_are_good(model, edges, added)
    return
  }

  joining_connects(size, edges, added)
  if has_no_repeats(edges) { joining_repeats_nothing(size, edges, added) }
  if shape is :communities(model) and pieces.count > 1 {
    if model.has_chance_of_zero() { no_edge_is_a_bridge(model, pieces, edges) }
    going_down_is_good(shape, edges, added)
  }
}

proof fn no_edge_is_a_bridge(model: Communities, pieces: Pieces, edges: [Edge]) {
  require has_no_bridge(model, pieces), pieces.describes(edges)
  claim every edge in edges { model.is_inside(edge) }

  labels = range_list(0, model.node_count()).map(node => Int(model.community_of(node)))
  prove pieces.fits(labels)
}
