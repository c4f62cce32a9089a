// Connects a network of communities, with as few edges as can be on pairs whose chance is zero.

import ./communities { Communities }
import ./edge { Edge }
import ./forest { Forest }
import ./growth { grow_all }
import ./joiner { Joiner }
import ./pairs { Span }
import ./pieces { Pieces }
import ./source { Source }

// Whether it matters which communities the additions to a drawn network join. It doesn't if every
// pair may be linked, or if no pair from two communities may.
pub fn needs_choosing(model: Communities) -> Bool {
  model.has_chance_of_zero() and model.has_chance_between()
}

// Like `needs_choosing`, but the pieces may be made of any edges. One of the caller's own can be a
// bridge between communities that are never linked.
pub fn needs_choosing_for(model: Communities, pieces: Pieces) -> Bool {
  require pieces.node_count() == model.node_count()

  model.has_chance_of_zero() and (model.has_chance_between() or has_bridge(model, pieces))
}

// Whether any piece has nodes of two communities.
fn has_bridge(model: Communities, pieces: Pieces) -> Bool {
  require pieces.node_count() == model.node_count()

  for community in 0..model.count() {
    members = model.members(community)
    for node in members.start..members.end {
      if pieces.parent_of(node) < members.start { return true }
    }
  }

  false
}

// Returns the edges that join the forest's pieces into one. Each takes one number from the source.
pub fn additions_for<S: Source>(
  model: Communities,
  take forest: Forest,
  edit source: S,
) -> List<Edge> {
  numbers = List.filled_by(max(forest.count - 1, 0), _ => source.bits())
  additions_from(model, forest, numbers)
}

fn additions_from(model: Communities, take forest: Forest, take numbers: List<u64>) -> List<Edge> {
  seed = numbers.last() else return []
  var joiner = Joiner(forest, numbers)

  // Doing this first keeps the communities sharp.
  join_inside(model, edit joiner)
  if model.has_chance_between() { grow_all(model, edit joiner, seed) }
  if joiner.forest.count > 1 { join_the_rest(model, edit joiner) }
  joiner.added
}

// Makes one piece of each community whose own chance isn't zero, by edges inside it.
fn join_inside(model: Communities, edit joiner: Joiner) {
  for community in 0..model.count() {
    if model.may_link(community, community) { joiner.join_all(model.members(community)) }
  }
}

// Joins each piece that's left to a random earlier node, in its own community if there is one.
fn join_the_rest(model: Communities, edit joiner: Joiner) {
  for community in 0..model.count() {
    members = model.members(community)
    if 0 < members.start < members.end {
      joiner.join(u32(members.start), Span { start: 0, end: members.start }, 0)
    }

    joiner.join_all(members)
  }
}
