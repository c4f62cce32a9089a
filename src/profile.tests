import random
import sim

fn plain_across(firsts: [F64], seconds: [F64], rate: F64) -> F64 {
  firsts.sum(a => seconds.sum(b => -(-rate * a * b).expm1()))
}

fn plain_among(weights: [F64], rate: F64) -> F64 {
  var total = 0.0
  for at in 0..weights.size {
    total += plain_across(weights[at..at + 1], weights[..at], rate)
  }

  total
}

// Expected counts may be off by ten times as much.
fn is_close(found: F64, expected: F64) -> Bool { found.is_near(expected, 1e-7 * expected) }

// Returns weights that are spread over a narrow or a wide range, perhaps with one that's far above.
fn any_weights(edit rng: random.Rng) -> List<F64> {
  spread = sim.one_of([1.0, 1.0001, 2.0, 100.0, 1e6, 1e30])
  top = 4.0.pow(rng.float())
  count = sim.one_of([0, 1, 2, 13, Sim.below(150)])
  weights = List.filled_by(count, _ => top / spread.pow(rng.float()))
  if Sim.below(3) == 0 { weights + [2e9] } else { weights }
}

test "sums are those of a visit to every pair" (seed: u32) {
  var rng = random.new(seed)
  (a, b, c) = (any_weights(edit rng), any_weights(edit rng), any_weights(edit rng))
  rate = 37.0 / sim.one_of([100.0, 1e4, 1e25]).pow(rng.float())
  profiles = [Profile.of(a), Profile.of(b), Profile.of(c)]
  expect is_close(profiles[0].sum_among(rate), plain_among(a, rate))
  expect is_close(profiles[0].sum_across(profiles[1], rate), plain_across(a, b, rate))
  expect is_close(
    sum_between(profiles, rate),
    plain_across(a, b, rate) + plain_across(a + b, c, rate),
  )
}

// Errors can't cancel if every weight is the same, and a node's pair with itself counts for most
// when an octave has only just been replaced.
test "stand-ins are close for every weight in an octave, at every rate" {
  for step in 0..=40 {
    weight = 1.0 + F64(step) / 40.0
    profile = Profile.of(List.filled(stand_in_count + 1, weight))
    for power in -60..=40 {
      rate = 1.1.powi(power)
      chance = -(-rate * weight * weight).expm1()
      expect is_close(profile.sum_among(rate), 78.0 * chance)
      expect is_close(profile.sum_across(profile, rate), 169.0 * chance)
    }
  }
}

test "a long list has few points, and the right sums" {
  var rng = random.new(1)
  weights = List.filled_by(3000, _ => 1024.0.pow(rng.float()))
  profile = Profile.of(weights)
  expect profile.points.size == 10 * stand_in_count
  for rate in [1e-9, 1e-4, 0.3] {
    expect is_close(
      profile.sum_across(Profile.of([0.7, 90.0]), rate),
      plain_across(weights, [0.7, 90.0], rate),
    )
  }
}

test "weights of zero, or nearly, add nothing" {
  profile = Profile.of(List.filled(20, 0.0) + List.filled(20, each(5e-324, 1e-310)) + [1.0, 2.0])
  expect is_close(profile.sum_among(0.5), 1.0 - (-1.0).exp())
}
