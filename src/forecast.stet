// A block of the numbers that a `random.Rng` is about to give, so that edges can be worked out in
// bulk before their numbers are drawn.

import random { Rng }
import ./lanes { block_size }

// `halvings` has -log2(fraction(number)) for each number, if that was asked for.
pub type Forecast {
  pub readonly numbers: [u64; block_size] = [0; block_size],
  pub readonly halvings: [F64; block_size] = [0.0; block_size],
}

pub inline fn Forecast.new() -> Forecast { Forecast {} }

// Returns the generator that follows the block.
pub fn Forecast.fill(edit self, rng: Rng, with_halvings: Bool) -> Rng {
  after = lanes.fill(rng, edit @numbers)
  if with_halvings { estimate_halvings(@numbers, edit @halvings) }
  after
}

// No item of `halvings` is off by more than this.
pub const halvings_error = 2.3e-10

// This is within 2.16e-10 of -log2(1 + x), for 1 + x from sqrt(1/2) to sqrt(2). It was fitted at
// the Chebyshev points, and its highest power comes first.
const polynomial = [
  -0.09206340879797677, 0.1683708098390044, -0.17435585603931678, 0.17927536057357302,
  -0.20470566378496413, 0.24041888094412317, -0.28859712240322355, 0.36067641863465044,
  -0.48089735551722895, 0.7213474815258505, -1.4426950457120238, 7.507901242297092e-11,
]

const bits_of_one = 1.0.bits()
const bits_of_root_half = 0.5.sqrt().bits()

// A whole number that's added to this ends up in its low bits.
pub const two_to_52 = F64(1 << 52)

simd fn estimate_halvings(numbers: [u64; block_size], edit halvings: [F64; block_size]) {
  for at in 0..block_size by 16 {
    var x = [0.0; 16], whole = [0.0; 16]
    for k in 0..16 {
      // This is exactly `source.fraction`, which is then split into 2^-whole and 1 + x.
      fraction = F64.from_bits(bits_of_one | (numbers[at + k] >> 12)) - (1.0 - F64.epsilon() / 2.0)
      exponent = (fraction.bits() +% (bits_of_one - bits_of_root_half)) >> 52
      x[k] = F64.from_bits(fraction.bits() -% (exponent <<% 52) +% bits_of_one) - 1.0
      whole[k] = (two_to_52 + 1023.0) - F64.from_bits(two_to_52.bits() | exponent)
    }

    var sum = [polynomial[0]; 16]
    for power in 1..12 {
      for k in 0..16 { sum[k] = sum[k].mul_add(x[k], polynomial[power]) }
    }

    for k in 0..16 { halvings[at + k] = whole[k] + sum[k] }
  }
}
