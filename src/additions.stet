// Connects a network of communities, with as few edges as can be on pairs whose chance is zero.

import ./communities { Communities }
import ./edge { Edge }
import ./forest { Forest }
import ./growth { grow_all }
import ./joiner { Joiner }
import ./pairs { Span }
import ./source { Source }

// Returns the edges that join the forest's pieces into one. Each takes one number from the source.
pub fn additions_for<S: Source>(
  model: Communities,
  take forest: Forest,
  edit source: S,
) -> List<Edge> {
  numbers = List.filled_by(max(forest.count - 1, 0), _ => source.bits())
  additions_from(model, forest, numbers)
}

fn additions_from(model: Communities, take forest: Forest, take numbers: List<u64>) -> List<Edge> {
  seed = numbers.last() else return []
  var joiner = Joiner(forest, numbers)

  // Doing this first keeps the communities sharp.
  join_inside(model, edit joiner)
  if model.has_chance_between() { grow_all(model, edit joiner, seed) }
  if joiner.forest.count > 1 { join_the_rest(model, edit joiner) }
  joiner.added
}

// Makes one piece of each community whose own chance isn't zero, by edges inside it.
fn join_inside(model: Communities, edit joiner: Joiner) {
  for community in 0..model.count() {
    if model.may_link(community, community) { joiner.join_all(model.members(community)) }
  }
}

// Joins each piece that's left to a random earlier node, in its own community if there is one.
fn join_the_rest(model: Communities, edit joiner: Joiner) {
  for community in 0..model.count() {
    members = model.members(community)
    if 0 < members.start < members.end {
      joiner.join(u32(members.start), Span { start: 0, end: members.start }, 0)
    }

    joiner.join_all(members)
  }
}
