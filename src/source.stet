// The random numbers that a caller supplies, and what's made from them.

import random

// An endless supply of random numbers. All 64 bits of each should be random, though any numbers at
// all give a valid network.
pub trait Source {
  bits(edit self) -> u64

  // Only a `random.Rng` has one. Its numbers can be worked out ahead, which is much faster.
  internal copy_of_generator_(self) -> random.Rng? uses nothing { none }
  internal replace_generator_(edit self, _rng: random.Rng) uses nothing {}
}

pub random.Rng is Source {
  fn bits(edit self) -> u64 { @next() }
  fn copy_of_generator_(self) -> random.Rng? { self }
  fn replace_generator_(edit self, rng: random.Rng) { self = rng }
}

pub inline fn generator_of<S: Source>(source: S) -> random.Rng? { source.copy_of_generator_() }

// Returns the number that the source will give next, if that's known.
pub inline fn peek<S: Source>(source: S) -> u64? { next_number_of(try generator_of(source)) }

pub inline fn next_number_of(rng: random.Rng) -> u64 {
  var ahead = copy rng
  ahead.next()
}

// Scales random bits to a number between 0 and 1. It's never 0 or 1, so its logarithm is finite
// and negative.
pub fn fraction(bits: u64) -> F64 { (F64(Int(bits >> 12)) + 0.5) * F64.epsilon() }

// Scales random bits to a number from 0 up to `count`. No number's chance is off by more than
// 2^-64.
pub fn below(bits: u64, count: Int) -> Int {
  require count >= 1
  claim 0 <= result < count

  Int((i128(bits) * count) >> 64)
}

expect below(0, 10) == 0 and below(1 << 63, 10) == 5 and below(u64.max_value(), 10) == 9
expect fraction(0) > 0.0 and fraction(u64.max_value()) < 1.0
expect fraction(1 << 63).is_near(0.5, 1e-15)
