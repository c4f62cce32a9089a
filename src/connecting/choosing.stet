// Connects a network of communities, with as few edges as can be on pairs whose chance is zero.

import random
import ./rules { is_sharp }
import ../communities { Communities }
import ../connectivity { is_coloring, is_connected }
import ../edge { Edge, has_no_repeats }
import ../forest { Forest, node_0_is_counted, one_piece_is_counted_once }
import ./hosting { join_between, has_all_links }
import ./joiner { Joiner }
import ../pairs { Span }
import ../pieces { Pieces }
import ../source { Source }

// Whether it matters which communities the additions to a drawn network join. It doesn't if every
// pair may be linked, or if no pair from two communities may.
pub fn needs_choosing(model: Communities) -> Bool {
  model.has_chance_of_zero() and model.has_chance_between()
}

// Like `needs_choosing`, but the pieces may be made of any edges. One of the caller's own can be a
// bridge between communities that are never linked.
pub fn needs_choosing_for(model: Communities, pieces: Pieces) -> Bool {
  require pieces.node_count() == model.node_count()

  model.has_chance_of_zero() and (model.has_chance_between() or has_bridge(model, pieces))
}

// Whether any piece has nodes of two communities.
fn has_bridge(model: Communities, pieces: Pieces) -> Bool {
  require pieces.node_count() == model.node_count()
  claim result != has_no_bridge(model, pieces)

  for community in 0..model.count() {
    members = model.members(community)
    for node in members.start..members.end {
      if pieces.parent_of(node) < members.start { return true }
    }
  }

  false
}

// Returns the edges that join the forest's pieces into one. Each takes one number from the source.
pub fn additions_for<S: Source>(
  model: Communities,
  take forest: Forest,
  edit source: S,
) -> List<Edge> {
  proved require forest.node_count() == model.node_count()
  claim result.size == max((old forest).count - 1, 0)
  claim are_chosen(model, colors => (old forest).fits(colors), result)

  numbers = List.filled_by(max(forest.count - 1, 0), _ => source.bits())
  additions_from(model, forest, numbers)
}

fn additions_from(model: Communities, take forest: Forest, take numbers: List<u64>) -> List<Edge> {
  proved require forest.node_count() == model.node_count()
    and numbers.size == max(forest.count - 1, 0)
  claim result.size == (old numbers).size
  claim are_chosen(model, colors => (old forest).fits(colors), result)

  proof if model.node_count() > 0 { node_0_is_counted(forest) }
  seed = numbers.last() else return []
  var joiner = Joiner(forest, numbers)

  // Doing this first keeps the communities sharp.
  join_inside(model, edit joiner, seed)
  spec inside = joiner
  if model.has_chance_between() { join_between(model, edit joiner, seed) }
  spec linked = joiner
  if joiner.forest.count > 1 { join_the_rest(model, edit joiner) }
  proof stages_make_a_choice(model, inside, linked, joiner)
  joiner.added
}

// Makes one piece of each community whose own chance isn't zero, by edges inside it.
fn join_inside(model: Communities, edit joiner: Joiner, seed: u64) {
  proved require joiner.added.is_empty() and joiner.forest.node_count() == model.node_count()
  claim joiner.extends(old joiner) and has_joined_inside(model, joiner)

  order = joining_order(model, seed)
  for done, community in order {
    invariant joiner.extends(old joiner) and adds_only_inside(model, joiner)
    invariant every earlier in order[..done] {
      joiner.forest.holds(model.members(earlier), model.members(earlier).start)
    }

    joiner.join_all(model.members(community))
  }
}

// Joining a community's pieces also joins what their drawn edges lead to, so the first communities
// to be joined carry the paths between the rest. Those that may be linked with the most others come
// first, and ties are in a random order, since working along a chain would make one path of it.
fn joining_order(model: Communities, seed: u64) -> List<Size> {
  claim are_the_sharp_ones(model, result)

  var order = sharp_communities(model)
  if not model.has_chance_between() { return order }
  var rng = random.stream(seed, model.count())
  rng.shuffle(edit order)
  prove are_the_sharp_ones(model, order)

  // A sample is enough to tell a core from the rest, and spares reading a whole matrix.
  sample = copy order.first_items(64)
  order.sort_by(community => -sample.count(other => model.may_link(other, community)))
  order
}

// Returns the communities that have nodes and whose own chance isn't zero.
fn sharp_communities(model: Communities) -> List<Size> {
  claim are_the_sharp_ones(model, result)

  var found = List<Size>()
  for community in 0..model.count() {
    if model.members(community).size() > 0 and model.may_link(community, community) {
      found.push(community)
    }
  }

  found
}

// Joins each piece that's left to a random earlier node, in its own community if there is one.
fn join_the_rest(model: Communities, edit joiner: Joiner) {
  proved require joiner.forest.node_count() == model.node_count() >= 1
  claim joiner.extends(old joiner)
    and joiner.forest.holds(Span { start: 0, end: model.node_count() }, 0)

  for community in 0..model.count() {
    members = model.members(community)
    if members.size() == 0 { continue }
    if members.start > 0 {
      joiner.join(u32(members.start), Span { start: 0, end: members.start }, 0)
    }

    joiner.join_all(members)
  }
}

// Whether each piece is inside one community.
pub spec fn has_no_bridge(model: Communities, pieces: Pieces) -> Bool {
  pieces.node_count() == model.node_count() and every node in 0..model.node_count() {
    model.community_of(pieces.parent_of(node)) == model.community_of(node)
  }
}

// Whether these additions are new edges, and do all that they should for the pieces that `fits`
// tells of.
pub spec fn are_chosen(model: Communities, fits: fn(List<Int>) -> Bool, added: [Edge]) -> Bool {
  opaque
  has_no_repeats(added)
    and (every edge in added {
      edge.high < model.node_count() and edge.kind == :added and any colors: List<Int> {
        colors.size == model.node_count() and fits(colors) and colors[edge.low] != colors[edge.high]
      }
    })
    and every colors: List<Int> {
      if colors.size == model.node_count() and fits(colors) {
        makes_one_piece(added, colors)
          and makes_all_links(model, added, colors)
          and makes_communities_whole(model, added, colors)
      }
    }
}

// Whether colors that the additions keep are all the same.
pub spec fn makes_one_piece(added: [Edge], colors: [Int]) -> Bool {
  if is_coloring(colors.size, added, colors) {
    every color in colors { color == colors[0] }
  }
}

// Whether the additions whose chance is above zero join all that such pairs could.
pub spec fn makes_all_links(model: Communities, added: [Edge], colors: [Int]) -> Bool {
  require colors.size == model.node_count()

  if (every edge in added {
    if model.can_link(edge.low, edge.high) { colors[edge.low] == colors[edge.high] }
  }) {
    every a in 0..colors.size {
      every b in 0..colors.size {
        if model.can_link(a, b) { colors[a] == colors[b] }
      }
    }
  }
}

// Whether the additions inside communities make one piece of each whose own chance is above zero.
pub spec fn makes_communities_whole(model: Communities, added: [Edge], colors: [Int]) -> Bool {
  require colors.size == model.node_count()

  if (every edge in added {
    if model.is_inside(edge) { colors[edge.low] == colors[edge.high] }
  }) {
    are_whole(model, colors)
  }
}

// Whether each community whose own chance is above zero has a single color.
pub spec fn are_whole(model: Communities, colors: [Int]) -> Bool {
  colors.size == model.node_count() and every node in 0..colors.size {
    if model.can_link(node, node) {
      colors[node] == colors[model.members(model.community_of(node)).start]
    }
  }
}

spec fn are_the_sharp_ones(model: Communities, listed: [Size]) -> Bool {
  (every community in listed { is_sharp(model, community) })
    and every community in 0..model.count() {
      if is_sharp(model, community) { listed.has(community) }
    }
}

spec fn adds_only_inside(model: Communities, joiner: Joiner) -> Bool {
  joiner.adds_only_links(model) and every edge in joiner.added { model.is_inside(edge) }
}

spec fn has_joined_inside(model: Communities, joiner: Joiner) -> Bool {
  adds_only_inside(model, joiner) and every colors: List<Int> {
    if joiner.forest.fits(colors) { are_whole(model, colors) }
  }
}

proof fn stages_make_a_choice(model: Communities, inside: Joiner, linked: Joiner, last: Joiner) {
  require model.node_count() >= 1, has_joined_inside(model, inside)
  require linked.extends(inside), linked.adds_only_links(model), last.extends(linked)
  require not model.has_chance_between()
    or every community in 0..model.count() { has_all_links(model, linked.forest, community) }
  require last.forest.count <= 1 or last.forest.holds(Span { start: 0, end: model.node_count() }, 0)
  claim last.forest.count == 1
  claim are_chosen(model, colors => last.start.fits(colors), last.added)

  node_0_is_counted(last.forest)
  one_piece_is_counted_once(last.forest)
  prove every colors: List<Int> {
    if last.start.fits(colors) { makes_one_piece(last.added, colors) }
  }

  prove every colors: List<Int> {
    if last.start.fits(colors) { makes_communities_whole(model, last.added, colors) }
  }

  prove every colors: List<Int> {
    if last.start.fits(colors) { makes_all_links(model, last.added, colors) }
  } by {
    if is_coloring(model.node_count(), linked.added, colors) {
      prove linked.forest.fits(colors) and are_whole(model, colors)
      prove every a in 0..colors.size {
        every b in 0..colors.size {
          if model.can_link(a, b) { colors[a] == colors[b] }
        }
      } by {
        if model.has_chance_between() {
          prove has_all_links(model, linked.forest, model.community_of(a))
        } else {
          prove model.community_of(a) == model.community_of(b)
          prove model.can_link(a, a) and model.can_link(b, b)
        }
      }
    }
  }
}

pub proof fn chosen_edges_connect(model: Communities, edges: [Edge], added: [Edge]) {
  spec size = model.node_count()

  require are_chosen(model, colors => is_coloring(size, edges, colors), added)

  claim is_connected(size, edges + added)
  claim if has_no_repeats(edges) { has_no_repeats(edges + added) }
}
