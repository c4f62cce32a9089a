// The weights of a model's nodes, scaled so that each community's average 1.

import math
import ./bounds { is_rising }
import ./edge { Chance, NodeCount }
import ./problem { Problem }
import ./profile { Profile, rate_of, sum_between }
import ./ruler { Ruler }

// The ruler is for drawing edges, and the communities' profiles are for expected counts.
pub type Weights {
  pub readonly scaled: List<F64>,
  pub readonly ruler: Ruler,
  pub readonly profiles: List<Profile>,
} where scaled.size == ruler.node_count()

// Returns none if the weights inside each community are all equal, since they then change nothing.
pub fn Weights.of(bounds: [NodeCount], given: [F64]) -> Frozen<Weights>? fails Problem {
  proved require bounds.size >= 1 and is_rising(bounds)
  claim succeeds
    == (given.size == bounds[bounds.size - 1] and every weight in given { is_weight(weight) })
  claim if succeeds { (result is none) == are_even(bounds, given) }
  claim if succeeds and result is some(weights) { weights.fit(bounds) }

  node_count = bounds[bounds.size - 1]
  if given.size != node_count { fail :wrong_weight_count(given.size, node_count) }
  if given.find_where(weight => not is_weight(weight)) is some(node) {
    fail :not_a_weight(node, given[node])
  }

  if is_each_even(bounds, given) { return none }

  var scaled = copy given
  for community in 0..bounds.size - 1 {
    scale(edit scaled[bounds[community]..bounds[community + 1]])
  }

  profiles = List.filled_by(bounds.size - 1, community => {
    Profile.of(scaled[bounds[community]..bounds[community + 1]])
  })

  Frozen.of(Weights { ruler: Ruler(scaled), profiles, scaled })
}

// The expected number of edges with one end in community a and the other in b, at this chance.
pub fn Weights.expected_edges(self, a: Size, b: Size, chance: Chance) -> F64 {
  require a < @profiles.size, b < @profiles.size

  if a == b { return @profiles[a].sum_among(rate_of(chance)) }
  @profiles[min(a, b)].sum_across(@profiles[max(a, b)], rate_of(chance))
}

// The expected number of edges between different communities, if each two have this chance.
pub fn Weights.expected_between(self, chance: Chance) -> F64 {
  sum_between(@profiles, rate_of(chance))
}

// The expected counts may visit each point of each profile once for every community. That's quick
// if it comes to no more than a step for each node.
pub fn Weights.is_quick_to_count(self) -> Bool {
  points = @profiles.sum(profile => F64(profile.point_count()))
  points * F64(@profiles.size) <= F64(@scaled.size)
}

fn is_weight(number: F64) -> Bool { number.is_finite() and number > 0.0 }

fn is_each_even(bounds: [NodeCount], weights: [F64]) -> Bool {
  proved require bounds.size >= 1 and is_rising(bounds) and weights.size == bounds[bounds.size - 1]
  claim result == are_even(bounds, weights)

  for community in 0..bounds.size - 1 {
    for node in bounds[community]..bounds[community + 1] {
      if weights[node] != weights[bounds[community]] { return false }
    }
  }

  true
}

// Dividing by the largest first keeps the sum finite, and makes equal weights exactly 1.
fn scale(edit weights: [F64]) {
  largest = weights.max() else return
  for edit weight in weights { weight /= largest }
  factor = F64(weights.size) / math.exact_sum(weights)
  for edit weight in weights { weight *= factor }
}

// Whether there's a weight for each of these communities' nodes, and a profile for each of them.
pub spec fn Weights.fit(self, bounds: [NodeCount]) -> Bool {
  @profiles.size == bounds.size - 1 and @scaled.size == bounds[bounds.size - 1]
}

// Whether each node has the same weight as the first of its community.
pub spec fn are_even(bounds: [NodeCount], weights: [F64]) -> Bool {
  every community in 0..bounds.size - 1 {
    every node in bounds[community]..bounds[community + 1] {
      weights[node] == weights[bounds[community]]
    }
  }
}
