// The weights of a model's nodes, scaled so that each community's average 1.

import math
import ./edge { NodeCount }
import ./problem { Problem }
import ./profile { Profile }
import ./ruler { Ruler }

// The ruler is for drawing edges, and the communities' profiles are for expected counts.
pub type Weights {
  pub readonly scaled: List<F64>,
  pub readonly ruler: Ruler,
  pub readonly profiles: List<Profile>,
}

// Community c has the nodes from bounds[c] up to bounds[c + 1]. Returns none if the weights inside
// each community are all equal, since they then change nothing.
pub fn Weights.of(bounds: [NodeCount], given: [F64]) -> Weights? fails Problem {
  require bounds.size >= 1

  node_count = bounds[bounds.size - 1]
  if given.size != node_count { fail :wrong_weight_count(given.size, node_count) }
  if given.find_where(weight => not (weight.is_finite() and weight > 0.0)) is some(node) {
    fail :not_a_weight(node, given[node])
  }

  var scaled = copy given
  for community in 0..bounds.size - 1 {
    scale(edit scaled[bounds[community]..bounds[community + 1]])
  }

  if scaled.all(weight => weight == 1.0) { return none }
  profiles = List.filled_by(bounds.size - 1, community => {
    Profile.of(scaled[bounds[community]..bounds[community + 1]])
  })

  Weights { ruler: Ruler(scaled), profiles, scaled }
}

// Dividing by the largest first keeps the sum finite, and makes equal weights exactly 1.
fn scale(edit weights: [F64]) {
  largest = weights.max() else return
  for edit weight in weights { weight /= largest }
  factor = F64(weights.size) / math.exact_sum(weights)
  for edit weight in weights { weight *= factor }
}
