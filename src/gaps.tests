import ../tests/helpers { near_a_change_of_gap }
import ../tests/plain

fn expect_close_below(bits: u64) {
  shortfall = -fraction(bits).log2() - F64(halvings(bits)) / halving_unit
  expect 0.0 < shortfall < 2.0 * table_error
}

test "the table is never too high, and never much too low" {
  for step in 512..1024 {
    for along in 0..=16 {
      bits = (u64(step) << 54) + min(u64(along) << 50, (1 << 54) - 1)
      for zeros in [0, 1, 20, 45, 63] { expect_close_below(bits >> zeros) }
    }
  }
}

test "a gap is the plain one, even where it's about to change" (bits: u64, odds: u64, zeros: u8) {
  chance = fraction(odds >> (zeros % 53))
  for close in near_a_change_of_gap(bits, chance) {
    expect Gaps(chance).of(close) == plain.gap(close, chance)
  }
}

test "a gap is the plain one for the most extreme chances" (bits: u64) {
  for chance in [F64.from_bits(1), 1e-300, 1e-19, 1e-9, 0.5, 0.75, 1.0.nextafter(0.0)] {
    expect Gaps(chance).of(bits) == (plain.gap(bits, chance) else Int.max_value())
  }
}
