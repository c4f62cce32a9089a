// Why the additions to communities join few pairs whose chance is zero, and keep the communities
// sharp. None of this is compiled.
//
// Both proofs swap some of the additions for other edges. The network is then still connected,
// which fewer edges than there were additions couldn't manage.

import ./choosing { are_chosen, are_whole, has_no_bridge, makes_all_links }
import ../communities { Communities }
import ../connectivity {
  are_within, connecting_takes_enough, is_coloring, is_connected, is_first_in_piece,
  joining_connects, joins_each_piece, number_of_pieces, share_a_piece,
}
import ../edge { Edge }
import ../pieces { Pieces }

// Whether no way of connecting the edges' pieces joins fewer pairs whose chance is zero.
pub spec fn has_fewest_zeros(model: Communities, edges: [Edge], added: [Edge]) -> Bool {
  opaque
  every others: List<Edge> {
    if are_within(model.node_count(), others) and is_connected(model.node_count(), edges + others) {
      zeros_in(model, added) <= zeros_in(model, others)
    }
  }
}

pub spec fn zeros_in(model: Communities, edges: [Edge]) -> Int {
  edges.count(edge => not model.can_link(edge.low, edge.high))
}

// Whether fewer additions go between two sharp communities than there are such communities.
pub spec fn stays_sharp(model: Communities, added: [Edge]) -> Bool {
  opaque
  added.count(edge => blurs(model, edge))
    < max(range_list(0, model.count()).count(community => is_sharp(model, community)), 1)
}

// Whether the community has nodes, and its own chance is above zero.
pub spec fn is_sharp(model: Communities, community: Int) -> Bool {
  0 <= community < model.count()
    and model.members(community).size() > 0
    and model.may_link(community, community)
}

pub spec fn blurs(model: Communities, edge: Edge) -> Bool {
  model.can_link(edge.low, edge.low)
    and model.can_link(edge.high, edge.high)
    and not model.is_inside(edge)
}

// Whether each addition goes down from a piece's first node, inside its community if it can, and
// the model is one where that's as good as any choice.
pub spec fn go_down(model: Communities, edges: [Edge], added: [Edge]) -> Bool {
  joins_each_piece(model.node_count(), edges, added)
    and (every edge in added {
      model.is_inside(edge) or edge.high == model.members(model.community_of(edge.high)).start
    })
    and (not model.has_chance_of_zero()
      or (not model.has_chance_between() and every edge in edges { model.is_inside(edge) }))
}

pub proof fn chosen_edges_are_good(model: Communities, edges: [Edge], added: [Edge]) {
  spec size = model.node_count()

  require are_within(size, edges), added.size == max(number_of_pieces(size, edges) - 1, 0)
  require are_chosen(model, colors => is_coloring(size, edges, colors), added)

  claim has_fewest_zeros(model, edges, added) and stays_sharp(model, added)

  all_links_are_enough(model, edges, added)
  whole_communities_stay_sharp(model, edges, added)
}

pub proof fn going_down_is_good(model: Communities, edges: [Edge], added: [Edge]) {
  spec size = model.node_count()

  require are_within(size, edges), added.size == max(number_of_pieces(size, edges) - 1, 0)
  require go_down(model, edges, added)

  claim has_fewest_zeros(model, edges, added) and stays_sharp(model, added)

  going_down_makes_all_links(model, edges, added)
  all_links_are_enough(model, edges, added)
  going_down_stays_sharp(model, edges, added)
}

proof fn all_links_are_enough(model: Communities, edges: [Edge], added: [Edge]) {
  spec size = model.node_count()

  require are_within(size, edges), added.size == max(number_of_pieces(size, edges) - 1, 0)
  require every colors: List<Int> {
    if is_coloring(size, edges, colors) { makes_all_links(model, added, colors) }
  }

  claim has_fewest_zeros(model, edges, added)

  prove every others: List<Edge> {
    if are_within(size, others) and is_connected(size, edges + others) {
      zeros_in(model, added) <= zeros_in(model, others)
    }
  } by {
    all_links_leave_fewest_zeros(model, edges, added, others)
  }
}

proof fn all_links_leave_fewest_zeros(
  model: Communities,
  edges: [Edge],
  added: [Edge],
  others: [Edge],
) {
  spec size = model.node_count()

  require are_within(size, edges), are_within(size, others), is_connected(size, edges + others)
  require added.size == max(number_of_pieces(size, edges) - 1, 0)
  require every colors: List<Int> {
    if is_coloring(size, edges, colors) { makes_all_links(model, added, colors) }
  }

  claim zeros_in(model, added) <= zeros_in(model, others)

  // The additions that may be linked join all that the others' could, so only their zeros are
  // needed.
  links = added.filter(edge => model.can_link(edge.low, edge.high))
  zeros = others.filter(edge => not model.can_link(edge.low, edge.high))
  connecting_takes_enough(size, edges, links + zeros)
}

proof fn going_down_makes_all_links(model: Communities, edges: [Edge], added: [Edge]) {
  spec size = model.node_count()

  require go_down(model, edges, added)

  claim every colors: List<Int> {
    if is_coloring(size, edges, colors) { makes_all_links(model, added, colors) }
  }

  joining_connects(size, edges, added)
  prove every colors: List<Int> {
    if is_coloring(size, edges, colors) { makes_all_links(model, added, colors) }
  } by {
    if (every edge in added {
      if model.can_link(edge.low, edge.high) { colors[edge.low] == colors[edge.high] }
    }) {
      if model.has_chance_of_zero() {
        prove every node in 0..size {
          if model.can_link(node, node) {
            colors[node] == colors[model.members(model.community_of(node)).start]
          }
        } by {
          goes_down_to_start(model, edges, added, colors, node)
        }
      } else {
        prove is_coloring(size, edges + added, colors)
      }
    }
  }
}

proof fn goes_down_to_start(
  model: Communities,
  edges: [Edge],
  added: [Edge],
  colors: List<Int>,
  node: Int,
) {
  spec size = model.node_count()

  require go_down(model, edges, added), model.has_chance_of_zero(), model.can_link(node, node)
  require is_coloring(size, edges, colors)
  require every edge in added {
    if model.can_link(edge.low, edge.high) { colors[edge.low] == colors[edge.high] }
  }

  claim colors[node] == colors[model.members(model.community_of(node)).start]

  decreases node

  if node == model.members(model.community_of(node)).start { return }
  if range_list(0, node).find_where(earlier => share_a_piece(size, edges, earlier, node))
      is some(earlier) {
    labels = range_list(0, size).map(each => Int(model.community_of(each)))
    prove is_coloring(size, edges, labels)
    goes_down_to_start(model, edges, added, colors, earlier)
  } else {
    if added.first_where(edge => edge.high == node) is some(edge) {
      goes_down_to_start(model, edges, added, colors, edge.low)
    }
  }
}

// The sharp communities but the first.
spec fn later_sharp(model: Communities, first: Int) -> [Int] {
  range_list(0, model.count())
    .filter(community => is_sharp(model, community) and community != first)
}

// Returns the first sharp community, or the number of communities if none is.
spec fn first_sharp(model: Communities) -> Int {
  claim is_sharp(model, result) or result == model.count()
  claim every earlier in 0..result { not is_sharp(model, earlier) }

  range_list(0, model.count()).find_where(community => is_sharp(model, community))
    else model.count()
}

proof fn few_enough_stay_sharp(model: Communities, added: [Edge]) {
  require added.count(edge => blurs(model, edge)) <= later_sharp(model, first_sharp(model)).size
  claim stays_sharp(model, added)

  first = first_sharp(model)
  if first < model.count() {
    count_differs_at(
      range_list(0, model.count()),
      first,
      community => is_sharp(model, community),
      community => is_sharp(model, community) and community != first,
    )
  }
}

// Each addition that blurs two communities goes down from the start of a different one.
proof fn going_down_stays_sharp(model: Communities, edges: [Edge], added: [Edge]) {
  require go_down(model, edges, added)
  claim stays_sharp(model, added)

  blurring = added.filter(edge => blurs(model, edge))
  later = later_sharp(model, first_sharp(model))
  prove every j in 0..blurring.size {
    every i in 0..j { blurring[i].high < blurring[j].high }
  }

  prove every edge in blurring { later.has(label_of(model, edge)) } by {
    prove range_list(0, model.count())[label_of(model, edge)] == label_of(model, edge)
  }

  pigeonhole(blurring, edge => label_of(model, edge), later)
  few_enough_stay_sharp(model, added)
}

spec fn label_of(model: Communities, edge: Edge) -> Int {
  if edge.high < model.node_count() { model.community_of(edge.high) } else { 0 }
}

// The additions that blur two communities could be swapped for a star among those communities.
proof fn whole_communities_stay_sharp(model: Communities, edges: [Edge], added: [Edge]) {
  spec size = model.node_count()

  require are_within(size, edges), added.size == max(number_of_pieces(size, edges) - 1, 0)
  require are_chosen(model, colors => is_coloring(size, edges, colors), added)

  claim stays_sharp(model, added)

  first = first_sharp(model)
  later = later_sharp(model, first)
  prove every community in later {
    is_sharp(model, first) and is_sharp(model, community) and first < community
  }

  star = later.map(community => spoke(model, first, community))
  kept = added.filter(edge => not blurs(model, edge))
  prove every colors: List<Int> {
    if is_coloring(size, edges + (kept + star), colors) { is_coloring(size, edges + added, colors) }
  } by {
    prove is_coloring(size, edges, colors)
      and is_coloring(size, kept, colors)
      and is_coloring(size, star, colors)
    prove are_whole(model, colors)
    prove every node in 0..size {
      if model.can_link(node, node) {
        first < model.count() and colors[node] == colors[model.members(first).start]
      }
    } by {
      community = model.community_of(node)
      prove is_sharp(model, community) and range_list(0, model.count())[community] == community
      prove community == first or later.has(community)
      prove community == first or star.has(spoke(model, first, community))
    }

    prove is_coloring(size, added, colors)
  }

  prove is_connected(size, edges + added)
  connecting_takes_enough(size, edges, kept + star)
  prove kept.size + added.count(edge => blurs(model, edge)) == added.size
  few_enough_stay_sharp(model, added)
}

// An edge between the first nodes of two sharp communities.
spec fn spoke(model: Communities, a: Int, b: Int) -> Edge {
  if is_sharp(model, a) and is_sharp(model, b) and a < b {
    Edge { low: u32(model.members(a).start), high: u32(model.members(b).start), kind: :added }
  } else {
    Edge { low: 0, high: 1, kind: :added }
  }
}

pub proof fn no_edge_is_a_bridge(model: Communities, pieces: Pieces, edges: [Edge]) {
  require has_no_bridge(model, pieces), pieces.describes(edges)
  claim every edge in edges { model.is_inside(edge) }

  labels = range_list(0, model.node_count()).map(node => Int(model.community_of(node)))
  prove pieces.fits(labels)
}
