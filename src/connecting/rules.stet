// The rules that both ways of connecting keep: additions join few pairs whose chance is zero, and
// communities stay sharp. None of this is compiled.

import ../communities { Communities }
import ../connectivity {
  are_within, connecting_takes_enough, is_coloring, is_connected, number_of_pieces,
}
import ../edge { Edge }
import ../shape { Shape }

pub spec fn keeps_what_was_planted(shape: Shape, edges: [Edge], added: [Edge]) -> Bool {
  if shape is :communities(model) {
    has_fewest_zeros(model, edges, added) and stays_sharp(model, added)
  }
}

// Whether no way of connecting the edges' pieces joins fewer pairs whose chance is zero.
pub spec fn has_fewest_zeros(model: Communities, edges: [Edge], added: [Edge]) -> Bool {
  opaque
  every others: List<Edge> {
    if are_within(model.node_count(), others) and is_connected(model.node_count(), edges + others) {
      zeros_in(model, added) <= zeros_in(model, others)
    }
  }
}

pub spec fn zeros_in(model: Communities, edges: [Edge]) -> Int {
  edges.count(edge => not model.can_link(edge.low, edge.high))
}

// Whether fewer additions go between two sharp communities than there are such communities.
pub spec fn stays_sharp(model: Communities, added: [Edge]) -> Bool {
  opaque
  added.count(edge => blurs(model, edge))
    < max(range_list(0, model.count()).count(community => is_sharp(model, community)), 1)
}

// Whether the community has nodes, and its own chance is above zero.
pub spec fn is_sharp(model: Communities, community: Int) -> Bool {
  0 <= community < model.count()
    and model.members(community).size() > 0
    and model.may_link(community, community)
}

pub spec fn blurs(model: Communities, edge: Edge) -> Bool {
  model.can_link(edge.low, edge.low)
    and model.can_link(edge.high, edge.high)
    and not model.is_inside(edge)
}

// Whether the additions whose chance is above zero join all that such pairs could.
pub spec fn makes_all_links(model: Communities, added: [Edge], colors: [Int]) -> Bool {
  require colors.size == model.node_count()

  if (every edge in added {
    if model.can_link(edge.low, edge.high) { colors[edge.low] == colors[edge.high] }
  }) {
    every a in 0..colors.size {
      every b in 0..colors.size {
        if model.can_link(a, b) { colors[a] == colors[b] }
      }
    }
  }
}

pub proof fn all_links_are_enough(model: Communities, edges: [Edge], added: [Edge]) {
  spec size = model.node_count()

  require are_within(size, edges), added.size == max(number_of_pieces(size, edges) - 1, 0)
  require every colors: List<Int> {
    if is_coloring(size, edges, colors) { makes_all_links(model, added, colors) }
  }

  claim has_fewest_zeros(model, edges, added)

  prove every others: List<Edge> {
    if are_within(size, others) and is_connected(size, edges + others) {
      zeros_in(model, added) <= zeros_in(model, others)
    }
  } by {
    all_links_leave_fewest_zeros(model, edges, added, others)
  }
}

// This swaps some of the additions for other edges. The network is then still connected, which
// fewer edges than there were additions couldn't manage.
proof fn all_links_leave_fewest_zeros(
  model: Communities,
  edges: [Edge],
  added: [Edge],
  others: [Edge],
) {
  spec size = model.node_count()

  require are_within(size, edges), are_within(size, others), is_connected(size, edges + others)
  require added.size == max(number_of_pieces(size, edges) - 1, 0)
  require every colors: List<Int> {
    if is_coloring(size, edges, colors) { makes_all_links(model, added, colors) }
  }

  claim zeros_in(model, added) <= zeros_in(model, others)

  // The additions that may be linked join all that the others' could, so only their zeros are
  // needed.
  links = added.filter(edge => model.can_link(edge.low, edge.high))
  zeros = others.filter(edge => not model.can_link(edge.low, edge.high))
  connecting_takes_enough(size, edges, links + zeros)
}

// The sharp communities but the first.
pub spec fn later_sharp(model: Communities, first: Int) -> [Int] {
  range_list(0, model.count())
    .filter(community => is_sharp(model, community) and community != first)
}

// Returns the first sharp community, or the number of communities if none is.
pub spec fn first_sharp(model: Communities) -> Int {
  claim is_sharp(model, result) or result == model.count()
  claim every earlier in 0..result { not is_sharp(model, earlier) }

  range_list(0, model.count()).find_where(community => is_sharp(model, community))
    else model.count()
}

pub proof fn few_enough_stay_sharp(model: Communities, added: [Edge]) {
  require added.count(edge => blurs(model, edge)) <= later_sharp(model, first_sharp(model)).size
  claim stays_sharp(model, added)

  first = first_sharp(model)
  if first < model.count() {
    count_differs_at(
      range_list(0, model.count()),
      first,
      community => is_sharp(model, community),
      community => is_sharp(model, community) and community != first,
    )
  }
}
