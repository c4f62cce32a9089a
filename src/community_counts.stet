// The numbers of edges that communities draw on average.
//
// A count is a number of pairs times their chance, unless weights change that chance. Then the
// weights work it out.

import ./communities { Communities }
import ./edge { Chance }
import ./pairs { Grid, Pairs }

// The expected number of edges with one end in a and the other in b, which may be the same.
pub fn expected_edges(model: Communities, a: Size, b: Size) -> F64 {
  require a < model.count(), b < model.count()

  chance = model.chance(a, b)
  if model.weights_for(chance) is some(weights) { return weights.expected_edges(a, b, chance) }

  pairs = if a == b {
    Pairs.among(model.members(a))
  } else {
    Pairs.across(Grid { lows: model.members(min(a, b)), highs: model.members(max(a, b)) })
  }

  F64(pairs.size()) * chance
}

pub fn expected_within(model: Communities) -> F64 {
  var total = 0.0
  for community in 0..model.count() { total += expected_edges(model, community, community) }
  total
}

pub fn expected_between(model: Communities) -> F64 {
  if model.chance_between_all() is some(chance) { return expected_between_at(model, chance) }

  var total = 0.0
  for community in 0..model.count() {
    for earlier in 0..community { total += expected_edges(model, earlier, community) }
  }

  total
}

// With one chance between all the communities, there's no need to visit each two of them.
fn expected_between_at(model: Communities, chance: Chance) -> F64 {
  if model.weights_for(chance) is some(weights) { return weights.expected_between(chance) }

  var total = 0.0
  for community in 0..model.count() {
    members = model.members(community)
    total += F64(members.start * members.size()) * chance
  }

  total
}

pub fn is_quick_to_count(model: Communities) -> Bool {
  if model.weights is some(weights) { weights.is_quick_to_count() } else { true }
}
