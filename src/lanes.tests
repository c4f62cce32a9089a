test "a block has the generator's next numbers" (seed: u64) {
  var rng = random.new(seed), block = [u64(0); block_size]
  var after = fill(rng, edit block)
  for number in block { expect number == rng.next() }
  for _ in 0..4 { expect after.next() == rng.next() }
}
