import ./source { fraction }

test "each estimate of the halvings is within its stated error" {
  zeros = each(0, 1, 17, 40, 52)
  var numbers = [u64(0); block_size], halvings = [0.0; block_size]
  for i in 0..block_size {
    numbers[i] = ((u64(i) << 52) | if i % 2 == 1 { (1 << 52) - 1 } else { 0 }) >> zeros
  }

  estimate_halvings(numbers, edit halvings)
  for i, bits in numbers {
    expect (halvings[i] + fraction(bits).log2()).abs() < halvings_error - 1e-11
  }
}
