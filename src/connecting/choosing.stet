// The careful way to connect communities: it chooses additions so that as few as can be are on
// pairs whose chance is zero. It joins pieces inside communities, then between those that may be
// linked, and then wherever it has to. ways.stet says when this is needed.

import random
import ../communities { Communities }
import ../connectivity {
  are_within, connecting_takes_enough, is_coloring, is_connected, number_of_pieces,
}
import ../edge { Edge, has_no_repeats }
import ../forest { Forest, node_0_is_counted, one_piece_is_counted_once }
import ../pairs { Span }
import ../source { Source }
import ./hosting { has_all_links, join_between }
import ./joiner { Joiner }
import ./rules {
  all_links_are_enough, blurs, few_enough_stay_sharp, first_sharp, has_fewest_zeros, is_sharp,
  later_sharp, makes_all_links, stays_sharp,
}

// Returns the edges that join the forest's pieces into one. Each takes one number from the source.
pub fn choose_additions<S: Source>(
  model: Communities,
  take forest: Forest,
  edit source: S,
) -> List<Edge> {
  proved require forest.node_count() == model.node_count()
  claim result.size == max((old forest).count - 1, 0)
  claim are_chosen(model, colors => (old forest).fits(colors), result)

  numbers = List.filled_by(max(forest.count - 1, 0), _ => source.bits())
  additions_from(model, forest, numbers)
}

fn additions_from(model: Communities, take forest: Forest, take numbers: List<u64>) -> List<Edge> {
  proved require forest.node_count() == model.node_count()
    and numbers.size == max(forest.count - 1, 0)
  claim result.size == (old numbers).size
  claim are_chosen(model, colors => (old forest).fits(colors), result)

  proof if model.node_count() > 0 { node_0_is_counted(forest) }
  seed = numbers.last() else return []
  var joiner = Joiner(forest, numbers)

  // Doing this first keeps the communities sharp.
  join_inside(model, edit joiner, seed)
  spec inside = joiner
  if model.has_chance_between() { join_between(model, edit joiner, seed) }
  spec linked = joiner
  if joiner.forest.count > 1 { join_the_rest(model, edit joiner) }
  proof stages_make_a_choice(model, inside, linked, joiner)
  joiner.added
}

// Makes one piece of each community whose own chance isn't zero, by edges inside it.
fn join_inside(model: Communities, edit joiner: Joiner, seed: u64) {
  proved require joiner.added.is_empty() and joiner.forest.node_count() == model.node_count()
  claim joiner.extends(old joiner) and has_joined_inside(model, joiner)

  order = joining_order(model, seed)
  for done, community in order {
    invariant joiner.extends(old joiner) and adds_only_inside(model, joiner)
    invariant every earlier in order[..done] {
      joiner.forest.holds(model.members(earlier), model.members(earlier).start)
    }

    joiner.join_all(model.members(community))
  }
}

// Joining a community's pieces also joins what their drawn edges lead to, so the first communities
// to be joined carry the paths between the rest. Those that may be linked with the most others come
// first, and ties are in a random order, since working along a chain would make one path of it.
fn joining_order(model: Communities, seed: u64) -> List<Size> {
  claim are_the_sharp_ones(model, result)

  var order = sharp_communities(model)
  if not model.has_chance_between() { return order }
  var rng = random.stream(seed, model.count())
  rng.shuffle(edit order)
  prove are_the_sharp_ones(model, order)

  // A sample is enough to tell a core from the rest, and spares reading a whole matrix.
  sample = copy order.first_items(64)
  order.sort_by(community => -sample.count(other => model.may_link(other, community)))
  order
}

// Returns the communities that have nodes and whose own chance isn't zero.
fn sharp_communities(model: Communities) -> List<Size> {
  claim are_the_sharp_ones(model, result)

  var found = List<Size>()
  for community in 0..model.count() {
    if model.members(community).size() > 0 and model.may_link(community, community) {
      found.push(community)
    }
  }

  found
}

// Joins each piece that's left to a random earlier node, in its own community if there is one.
fn join_the_rest(model: Communities, edit joiner: Joiner) {
  proved require joiner.forest.node_count() == model.node_count() >= 1
  claim joiner.extends(old joiner)
    and joiner.forest.holds(Span { start: 0, end: model.node_count() }, 0)

  for community in 0..model.count() {
    members = model.members(community)
    if members.size() == 0 { continue }
    if members.start > 0 {
      joiner.join(u32(members.start), Span { start: 0, end: members.start }, 0)
    }

    joiner.join_all(members)
  }
}

// Whether these additions are new edges, and do all that they should for the pieces that `fits`
// tells of.
pub spec fn are_chosen(model: Communities, fits: fn(List<Int>) -> Bool, added: [Edge]) -> Bool {
  opaque
  has_no_repeats(added)
    and (every edge in added {
      edge.high < model.node_count() and edge.kind == :added and any colors: List<Int> {
        colors.size == model.node_count() and fits(colors) and colors[edge.low] != colors[edge.high]
      }
    })
    and every colors: List<Int> {
      if colors.size == model.node_count() and fits(colors) {
        makes_one_piece(added, colors)
          and makes_all_links(model, added, colors)
          and makes_communities_whole(model, added, colors)
      }
    }
}

// Whether colors that the additions keep are all the same.
spec fn makes_one_piece(added: [Edge], colors: [Int]) -> Bool {
  if is_coloring(colors.size, added, colors) {
    every color in colors { color == colors[0] }
  }
}

// Whether the additions inside communities make one piece of each whose own chance is above zero.
spec fn makes_communities_whole(model: Communities, added: [Edge], colors: [Int]) -> Bool {
  require colors.size == model.node_count()

  if (every edge in added {
    if model.is_inside(edge) { colors[edge.low] == colors[edge.high] }
  }) {
    are_whole(model, colors)
  }
}

// Whether each community whose own chance is above zero has a single color.
spec fn are_whole(model: Communities, colors: [Int]) -> Bool {
  colors.size == model.node_count() and every node in 0..colors.size {
    if model.can_link(node, node) {
      colors[node] == colors[model.members(model.community_of(node)).start]
    }
  }
}

spec fn are_the_sharp_ones(model: Communities, listed: [Size]) -> Bool {
  (every community in listed { is_sharp(model, community) })
    and every community in 0..model.count() {
      if is_sharp(model, community) { listed.has(community) }
    }
}

spec fn adds_only_inside(model: Communities, joiner: Joiner) -> Bool {
  joiner.adds_only_links(model) and every edge in joiner.added { model.is_inside(edge) }
}

spec fn has_joined_inside(model: Communities, joiner: Joiner) -> Bool {
  adds_only_inside(model, joiner) and every colors: List<Int> {
    if joiner.forest.fits(colors) { are_whole(model, colors) }
  }
}

proof fn stages_make_a_choice(model: Communities, inside: Joiner, linked: Joiner, last: Joiner) {
  require model.node_count() >= 1, has_joined_inside(model, inside)
  require linked.extends(inside), linked.adds_only_links(model), last.extends(linked)
  require not model.has_chance_between()
    or every community in 0..model.count() { has_all_links(model, linked.forest, community) }
  require last.forest.count <= 1 or last.forest.holds(Span { start: 0, end: model.node_count() }, 0)
  claim last.forest.count == 1
  claim are_chosen(model, colors => last.start.fits(colors), last.added)

  node_0_is_counted(last.forest)
  one_piece_is_counted_once(last.forest)

  prove every colors: List<Int> {
    if last.start.fits(colors) { makes_communities_whole(model, last.added, colors) }
  }

  prove every colors: List<Int> {
    if last.start.fits(colors) { makes_all_links(model, last.added, colors) }
  } by {
    if is_coloring(model.node_count(), linked.added, colors) {
      prove linked.forest.fits(colors) and are_whole(model, colors)
      prove every a in 0..colors.size {
        every b in 0..colors.size {
          if model.can_link(a, b) { colors[a] == colors[b] }
        }
      } by {
        if model.has_chance_between() {
          prove has_all_links(model, linked.forest, model.community_of(a))
        } else {
          prove model.community_of(a) == model.community_of(b)
          prove model.can_link(a, a) and model.can_link(b, b)
        }
      }
    }
  }
}

pub proof fn chosen_edges_connect(model: Communities, edges: [Edge], added: [Edge]) {
  spec size = model.node_count()

  require are_chosen(model, colors => is_coloring(size, edges, colors), added)

  claim is_connected(size, edges + added)
  claim if has_no_repeats(edges) { has_no_repeats(edges + added) }
}

pub proof fn chosen_edges_are_good(model: Communities, edges: [Edge], added: [Edge]) {
  spec size = model.node_count()

  require are_within(size, edges), added.size == max(number_of_pieces(size, edges) - 1, 0)
  require are_chosen(model, colors => is_coloring(size, edges, colors), added)

  claim has_fewest_zeros(model, edges, added) and stays_sharp(model, added)

  all_links_are_enough(model, edges, added)
  whole_communities_stay_sharp(model, edges, added)
}

// The additions that blur two communities could be swapped for a star among those communities.
proof fn whole_communities_stay_sharp(model: Communities, edges: [Edge], added: [Edge]) {
  spec size = model.node_count()

  require are_within(size, edges), added.size == max(number_of_pieces(size, edges) - 1, 0)
  require are_chosen(model, colors => is_coloring(size, edges, colors), added)

  claim stays_sharp(model, added)

  first = first_sharp(model)
  later = later_sharp(model, first)
  prove every community in later {
    is_sharp(model, first) and is_sharp(model, community) and first < community
  }

  star = later.map(community => spoke(model, first, community))
  kept = added.filter(edge => not blurs(model, edge))
  prove every colors: List<Int> {
    if is_coloring(size, edges + (kept + star), colors) { is_coloring(size, edges + added, colors) }
  } by {
    prove is_coloring(size, edges, colors)
      and is_coloring(size, kept, colors)
      and is_coloring(size, star, colors)
    prove are_whole(model, colors)
    prove every node in 0..size {
      if model.can_link(node, node) {
        first < model.count() and colors[node] == colors[model.members(first).start]
      }
    } by {
      community = model.community_of(node)
      prove is_sharp(model, community) and range_list(0, model.count())[community] == community
      prove community == first or later.has(community)
      prove community == first or star.has(spoke(model, first, community))
    }

    prove is_coloring(size, added, colors)
  }

  prove is_connected(size, edges + added)
  connecting_takes_enough(size, edges, kept + star)
  prove kept.size + added.count(edge => blurs(model, edge)) == added.size
  few_enough_stay_sharp(model, added)
}

// An edge between the first nodes of two sharp communities.
spec fn spoke(model: Communities, a: Int, b: Int) -> Edge {
  if is_sharp(model, a) and is_sharp(model, b) and a < b {
    Edge { low: u32(model.members(a).start), high: u32(model.members(b).start), kind: :added }
  } else {
    Edge { low: 0, high: 1, kind: :added }
  }
}
