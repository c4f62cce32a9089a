// Turns random numbers into weights from 1 to a top, whose density falls as weight^-exponent.

import ./problem { Problem }
import ./source { fraction }

// With no top, the share of weights above w would be w^-decay. `share_kept` is the share that
// would be below the top.
pub type PowerLaw { decay: F64, top: F64, share_kept: F64 }

pub fn PowerLaw.new(exponent: F64, top: F64) -> PowerLaw fails Problem {
  if not (exponent.is_finite() and exponent > 1.0) { fail :exponent_out_of_range(exponent) }
  if not (top.is_finite() and top >= 1.0) { fail :top_out_of_range(top) }

  // expm1 here, and log1p below, stay accurate for an exponent that's barely above 1.
  decay = exponent - 1.0
  PowerLaw { decay, top, share_kept: -(-decay * top.ln()).expm1() }
}

// Returns the weight that has this fraction of all the weights below it.
pub fn PowerLaw.weight_for(self, bits: u64) -> F64 {
  weight = (-(-fraction(bits) * @share_kept).log1p() / @decay).exp()

  // Rounding can carry the largest just past the top.
  min(weight, @top)
}
