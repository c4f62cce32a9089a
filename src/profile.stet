// Adds up 1 - e^(-rate * a * b) over pairs of weights, without visiting each pair.
//
// That's a smooth function of each weight, so a few points can stand in for all the weights in an
// octave. And where it's small, a power series separates a from b, so each point is visited once.
// No sum is found as the difference of two larger ones, which would lose a small sum beside a hub.

import math { pi }

// At this rate, 1 - e^(-rate * a * b) is 1 - (1 - chance)^(a * b).
pub fn rate_of(chance: F64) -> F64 { -(-chance).log1p() }

// Stands for `count` nodes of this weight. A stand-in's count needn't be whole, or above zero.
data Point { weight: F64, count: F64 }

// Sums up some nodes' weights. Its points are in order of weight.
pub type Profile { points: List<Point> }

// A longer list is done in halves, which keeps the sorts short and the rounding small.
const most_at_once = 1024

pub fn Profile.of(weights: [F64]) -> Profile {
  decreases weights.size

  if weights.size > most_at_once {
    half = weights.size / 2
    return Profile.of(weights[..half]).merged(Profile.of(weights[half..]))
  }

  // A weight that was scaled down to 0 is in no octave.
  var points = weights.map(weight => Point { weight, count: 1.0 })
  points.retain(point => point.weight > 0.0)
  condensed(points)
}

pub fn Profile.point_count(self) -> Size { @points.size }

fn Profile.merged(self, other: Profile) -> Profile { condensed(@points + other.points) }

// The sum over the pairs of this profile's nodes.
pub fn Profile.sum_among(self, rate: F64) -> F64 { among(@points, rate) }

// The sum over the pairs that have one node from each profile.
pub fn Profile.sum_across(self, other: Profile, rate: F64) -> F64 {
  across(@points, other.points, rate)
}

// The sum over the pairs whose nodes are from any two different profiles.
pub fn sum_between(profiles: [Profile], rate: F64) -> F64 { merge_all(profiles, rate).1 }

fn merge_all(profiles: [Profile], rate: F64) -> (Profile, F64) {
  decreases profiles.size

  if profiles.size == 0 { return (Profile { points: [] }, 0.0) }
  if profiles.size == 1 { return (profiles[0], 0.0) }
  (left, left_sum) = merge_all(profiles[..profiles.size / 2], rate)
  (right, right_sum) = merge_all(profiles[profiles.size / 2..], rate)
  (left.merged(right), left_sum + right_sum + left.sum_across(right, rate))
}

fn among(points: [Point], rate: F64) -> F64 {
  decreases points.size

  if points.size == 0 { return 0.0 }
  if points.size == 1 {
    Point { weight, count } = points[0]
    if count == 1.0 { return 0.0 }
    return count * (count - 1.0) / 2.0 * link_chance(rate * weight * weight)
  }

  (lighter, heavier) = (points[..points.size / 2], points[points.size / 2..])
  among(lighter, rate) + among(heavier, rate) + across(lighter, heavier, rate)
}

fn link_chance(x: F64) -> F64 { -(-x).expm1() }

// Up to `series_limit`, this many terms of the series for 1 - e^-x are right to 2 parts in 10^8.
const term_count = 8
const series_limit = 0.5

// Goes down the first list, so that ever more of the second is light enough for the series.
fn across(firsts: [Point], seconds: [Point], rate: F64) -> F64 {
  var total = 0.0, power_sums = [0.0; term_count], light: Size = 0
  for first in reverse firsts {
    x = rate * first.weight
    while light < seconds.size and x * seconds[light].weight <= series_limit {
      var power = seconds[light].count
      for edit sum in power_sums {
        power *= seconds[light].weight
        sum += power
      }

      light += 1
    }

    var series = 0.0
    for k in reverse 0..term_count { series = (power_sums[k] - series) * (x / F64(k + 1)) }
    heavy = seconds[light..].sum(second => second.count * link_chance(x * second.weight))
    total += first.count * (series + heavy)
  }

  total
}

// With this many stand-ins for an octave, each node's share of a sum is right to 1 part in 10^8.
const stand_in_count = 12

// Sorts the points, and replaces those of each crowded octave with stand-ins.
fn condensed(take points: List<Point>) -> Profile {
  points.sort_by(point => point.weight)
  if points.size <= stand_in_count { return Profile { points } }

  var kept = List<Point>()
  for octave in points.chunks_by(point => point.weight.frexp().1) {
    if octave.size <= stand_in_count { kept.extend(octave) } else { kept.extend(stand_ins(octave)) }
  }

  Profile { points: kept }
}

// A stand-in is at a Chebyshev point of the octave from 1/2 to 1. `scale` makes its Lagrange
// polynomial 1 there.
data Place { fraction: F64, scale: F64 }

const places: [Place; stand_in_count] = chebyshev_places()

fn chebyshev_places() -> [Place; stand_in_count] {
  var found = [Place { fraction: 0.0, scale: 1.0 }; stand_in_count]
  for at, edit place in found {
    place.fraction = 0.75 - 0.25 * (pi * (F64(at) + 0.5) / F64(stand_in_count)).cos()
  }

  for at in 0..stand_in_count {
    for other in 0..stand_in_count {
      if other != at {
        found[at].scale /= found[at].fraction - found[other].fraction
      }
    }
  }

  found
}

// Shares out each point's count so that any polynomial with `stand_in_count` terms keeps its sum.
fn stand_ins(octave: [Point]) -> [Point; stand_in_count] {
  var counts = [0.0; stand_in_count], exponent = 0
  for point in octave {
    (fraction, power_of_two) = point.weight.frexp()
    exponent = power_of_two

    // A place's share is the product of the distances to the places before it and after it.
    var before = [0.0; stand_in_count], product = point.count
    for at, place in places {
      before[at] = product
      product *= fraction - place.fraction
    }

    var after = 1.0
    for at, place in reverse places {
      counts[at] += before[at] * after
      after *= fraction - place.fraction
    }
  }

  var found = [Point { weight: 0.0, count: 0.0 }; stand_in_count]
  for at, place in places {
    found[at] = Point { weight: place.fraction.ldexp(exponent), count: counts[at] * place.scale }
  }

  found
}
