// Turns a random number into a gap, which is how many pairs to leave out before the next edge.
//
// A gap is defined by `exact_gap`, whose logarithm and division are slow. But only the quotient's
// whole part matters, so an estimate from a table settles nearly every gap, and `exact_gap` is left
// with those that are too close to call.

import ./source { fraction }

pub type Gaps {
  log_of_miss: F64,

  // The length of a gap for each halving of the random fraction.
  pub readonly per_halving: F64,

  // The same, with 24 bits after the point.
  scale: u64 where it < 1 << 63,

  // An estimate is never too high, and has the right whole part if its 64 bits after the point are
  // below this.
  safe_below: u64,
}

// For a chance of 0 or 1, the gaps mean nothing.
pub fn Gaps.new(chance: F64) -> Gaps {
  // log1p stays accurate for a chance so small that 1 - chance would round to 1.
  log_of_miss = (-chance).log1p()
  per_halving = -ln_2 / log_of_miss

  // The second term covers the scale's rounding, which is multiplied by up to 53 halvings.
  doubt = per_halving * 3.0 * table_error + 128.0 / scale_unit
  scale = (per_halving * scale_unit).to_int(low: 1)
  safe_share = ((1.0 - doubt) * 4_294_967_296.0).to_int(0, (1 << 32) - 1)
  if scale is some(units) and safe_share is some(share) {
    Gaps { log_of_miss, per_halving, scale: u64(units), safe_below: u64(share) << 32 }
  } else {
    Gaps { log_of_miss, per_halving, scale: 0, safe_below: 0 }
  }
}

// A gap that's too long for an Int is given as the largest one, which ends any sweep.
pub inline fn Gaps.of(self, bits: u64) -> Int {
  claim result >= 0

  estimate = halvings(bits)
  if estimate *% @scale < @safe_below {
    Int(estimate.mul_high(@scale))
  } else {
    exact_gap(bits, @log_of_miss)
  }
}

// The gap before it's rounded down. It has an exponential distribution.
pub fn Gaps.unrounded(self, bits: u64) -> F64 { fraction(bits).ln() / @log_of_miss }

fn exact_gap(bits: u64, log_of_miss: F64) -> Int {
  claim result >= 0

  (fraction(bits).ln() / log_of_miss).to_int(low: 0) else Int.max_value()
}

const ln_2 = 2.0.ln()
const scale_unit = F64(1 << 24)
const halving_unit = F64(1 << 40)

// The table cuts the numbers from 1 to 2 into 512 steps, and follows log2 over each with the first
// three terms of its series about the middle. The next term is at most 2^-30 / (3 ln 2), or
// 4.48e-10.
const table_error = 4.6e-10

// At `along` 2^32nds into a step, the halvings are `start - along * (slope - along * bend)`, with
// 40, 8 + 32 and 8 + 64 bits after the points.
data Step { start: u64, slope: u32 where it >= 1 << 30, bend: u32 where it < 1 << 30 }

const steps: [Step; 512] = table()

fn table() -> [Step; 512] {
  var found = [Step { start: 0, slope: 1 << 30, bend: 0 }; 512]
  for number, edit step in found {
    middle = 1.0 + (F64(number) + 0.5) / 512.0
    half = 1.0 / (1024.0 * middle)
    start = 1.0 - (middle.ln() - half - half * half / 2.0) / ln_2
    step = Step {
      start: u64(in_units(start - table_error, 0, 1 << 41)),
      slope: u32(in_units(2.0 * (half + half * half) / ln_2, 1 << 30, 1 << 32)),
      bend: u32(in_units(2.0 * half * half / ln_2, 0, 1 << 30)),
    }
  }

  found
}

fn in_units(amount: F64, least: Size, limit: Size) -> Int {
  require least < limit
  claim least <= result < limit

  (amount * halving_unit).round().to_int(least, limit - 1)
    else panic("the table's numbers are in range")
}

// Estimates -log2(fraction(bits)), with 40 bits after the point. It's never too high, and is too
// low by less than twice `table_error`.
inline fn halvings(bits: u64) -> u64 {
  exact = (bits & ~0xfff) | 0x800
  zeros = exact.leading_zeros()
  normal = exact <<% zeros
  step = steps[Int((normal >> 54) & 511)]
  along = u64(u32.wrap(normal >> 22))
  drop = (along * (u64(step.slope) - ((along * u64(step.bend)) >> 32))) >> 32
  max((u64(zeros) << 40) + step.start, drop) - drop
}
