// Makes a sweep's jumps eight at a time, in floats.

import masks
import ./forecast { halvings_error, two_to_52 }
import ./pairs { Layout }

// With longer gaps, too many would be in doubt. This also keeps a block's jumps far below 2^50 in
// all, so that floats count pairs exactly.
pub const most_per_halving = 5e7

// Turns each of `halvings` into a gap, and stores the pair that it leads to in `ends`. It starts at
// the pair numbered `at`, and stops before a gap that's in doubt or that reaches `end`, or when
// fewer than eight are left. Returns the number of pairs, and where the sweep goes on from.
pub simd fn jump_along(
  layout: Layout,
  at: Int,
  end: Int,
  per_halving: F64,
  halvings: [F64],
  edit ends: [u64],
) -> (Size, Int) {
  require 0 <= at < end, halvings.size <= ends.size

  // Pairs are counted from the start of the current row, to keep their numbers small.
  origin = at - at % layout.width
  room = F64(end - origin)
  width = F64(layout.width)
  per_column = 1.0 / width
  sure_within = 0.5 - per_halving * halvings_error - 1e-12
  half_column = 0.5 * per_column
  slant = F64(layout.slant)

  // Nodes are counted from 2^52, which leaves them in a float's low bits.
  (first, wrap) = (two_to_52 + F64(layout.first), two_to_52 + F64(layout.wrap))
  second = two_to_52 + F64(layout.second + at / layout.width)

  var last = F64(at - origin - 1), done: Size = 0
  while done + 8 <= halvings.size {
    var jumps = [0.0; 8], doubts = [0.0; 8]
    for k in 0..8 {
      length = halvings[done + k] * per_halving
      jumps[k] = length.floor() + 1.0
      doubts[k] = (length - jumps[k] + 0.5).abs()
    }

    var places = running_sums(jumps)
    total = places[7]
    for k in 0..8 { places[k] += last }
    for k in 0..8 {
      row = places[k].mul_add(per_column, half_column).floor()
      column = row.mul_add(-width, places[k])
      (a, past) = (first + column, column.mul_add(slant, second + row))
      b = if past >= wrap { past - width } else { past }
      low = if a < b { a } else { b }
      high = if a > b { a } else { b }
      ends[done + k] = (low.bits() & 0xffff_ffff) | (high.bits() <<% 32)
    }

    var stops: u64 = 0
    for k in 0..8 {
      stops |= if (doubts[k] >= sure_within) | (places[k] >= room) { u64(1) << k } else { 0 }
    }

    if stops != 0 {
      good = masks.first_set_bit(stops)
      if good > 0 { last = places[good - 1] }
      done += good
      break
    }

    last += total
    done += 8
  }

  (done, origin + (last.to_int() else panic("a place is a small whole number")) + 1)
}

inline fn running_sums(values: [F64; 8]) -> [F64; 8] {
  var twos = [0.0; 8], fours = [0.0; 8], eights = [0.0; 8]
  for k in 0..8 {
    twos[k] = values[k] + if k >= 1 { values[k - 1] } else { 0.0 }
  }

  for k in 0..8 {
    fours[k] = twos[k] + if k >= 2 { twos[k - 2] } else { 0.0 }
  }

  for k in 0..8 {
    eights[k] = fours[k] + if k >= 4 { fours[k - 4] } else { 0.0 }
  }

  eights
}
