// What the tests of several modules share.

import random
import ./source { Source }

// Supplies the given numbers over and over, however far from random they are. With none, it
// supplies zeros.
pub data Repeating { numbers: List<u64>, used: Size = 0 }

pub Repeating is Source {
  fn bits(edit self) -> u64 {
    @used += 1
    if @numbers.is_empty() { 0 } else { @numbers[(@used - 1) % @numbers.size] }
  }
}

// Supplies random numbers, and counts them.
pub data Counting { rng: random.Rng, used: Size = 0 }

pub Counting is Source {
  fn bits(edit self) -> u64 {
    @used += 1
    @rng.next()
  }
}

// Whether a count of successes is within five standard deviations of what's expected. For a chance
// of 0 or 1, it has to be exact.
pub fn is_likely(successes: Int, trials: Int, chance: F64) -> Bool {
  mean = F64(trials) * chance
  (F64(successes) - mean).abs() <= 5.0 * (mean * (1.0 - chance)).sqrt()
}
