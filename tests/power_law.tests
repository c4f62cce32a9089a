import planted { max_nodes, power_law_weights }
import random
import ./helpers { Counting, Repeating, is_likely }

fn drawn(count: Int, exponent: F64, top: F64, seed: Int = 1) -> List<F64> {
  var rng = random.new(seed)
  power_law_weights(count, exponent, top, edit rng)
}

test "a million weights follow their law, and a seed repeats them" {
  weights = drawn(1_000_000, exponent: 2.0, top: 100.0)
  expect weights.size == 1_000_000 and weights.all(weight => 1.0 <= weight <= 100.0)
  expect (F64(weights.count(weight => weight <= 2.0)) / 1e6).is_near(0.505, 0.003)
  expect (F64(weights.count(weight => weight > 10.0)) / 1e6).is_near(0.091, 0.003)
  expect weights == drawn(1_000_000, 2.0, 100.0)
  expect weights[..10] != drawn(10, 2.0, 100.0, seed: 2)
}

test "the share of weights below a limit follows the exponent" {
  exponent = each(1.2, 2.1, 3.5)
  limit = each(1.5, 4.0, 15.0)
  share = (1.0 - limit.pow(1.0 - exponent)) / (1.0 - 20.0.pow(1.0 - exponent))
  expect is_likely(drawn(20_000, exponent, 20.0).count(weight => weight <= limit), 20_000, share)
}

test "an exponent that's barely above 1 gives each decade the same share" {
  weights = drawn(20_000, 1.0 + F64.epsilon(), 1e4)
  for decade in [1.0, 10.0, 100.0, 1000.0] {
    expect is_likely(weights.count(weight => decade <= weight < 10.0 * decade), 20_000, 0.25)
  }
}

test "any numbers give weights from 1 to the top" (bits: u64) {
  for exponent in [1.0 + F64.epsilon(), 1.001, 2.0, 50.0, F64.max_value()] {
    for top in [1.0, 1.0 + F64.epsilon(), 3.0, 100.0, 1e300, F64.max_value()] {
      var source = Repeating { numbers: [0, bits, u64.max_value()] }
      expect power_law_weights(3, exponent, top, edit source).all(weight => 1.0 <= weight <= top)
    }
  }
}

// Rounding alone would give 56.00000000000002.
test "the largest number gives a weight of exactly the top" {
  var source = Repeating { numbers: [u64.max_value()] }
  expect power_law_weights(1, exponent: 1.2, top: 56.0, edit source) == [56.0]
}

test "each weight takes one number, and a refusal takes none" {
  var source = Counting { rng: random.new(1) }
  expect power_law_weights(5, 2.0, 1.0, edit source) == List.filled(5, 1.0)
  expect power_law_weights(0, 2.0, 9.0, edit source).is_empty()
  expect power_law_weights(5, 1.0, 9.0, edit source) fails _
  expect source.used == 5
}

test "a power law is refused with the reason" {
  expect drawn(5, each(1.0, -2.0, F64.infinity(), F64.nan()), 9.0) fails :exponent_out_of_range(_)
  expect drawn(5, 2.0, each(0.5, F64.infinity(), F64.nan())) fails :top_out_of_range(_)
  expect drawn(-1, 2.0, 9.0) fails :negative_count(-1)
  expect drawn(max_nodes + 1, 2.0, 9.0) fails :too_many_nodes
}
