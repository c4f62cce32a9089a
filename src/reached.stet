// The nodes that a flood has reached, with a bit for each.

import ./forest { are_like_node_0 }

// Reaches the node if `bit` is 1.
pub inline fn reach(node: u32, bit: u64, edit reached: [u64]) {
  proved require node < 64 * reached.size and bit <= 1
  claim every other in 0..64 * reached.size {
    is_reached(reached, other) == (is_reached(old reached, other) or (bit == 1 and other == node))
  }

  reached[node / 64] |= bit <<% (node % 64)
}

pub inline fn bit_at(reached: [u64], node: Size) -> u64 {
  proved require node < 64 * reached.size
  claim result == u64(is_reached(reached, node))

  (reached[node / 64] >> (node % 64)) & 1
}

pub inline fn is_reached(reached: [u64], node: Size) -> Bool {
  node / 64 < reached.size and has_bit(reached[node / 64], node % 64)
}

pub inline fn has_bit(word: u64, bit: Int) -> Bool { 0 <= bit < 64 and ((word >> bit) & 1) == 1 }

pub inline fn shift_in(word: u64, bit: u64) -> u64 {
  proved require bit <= 1
  claim has_bit(result, 0) == (bit == 1)
    and every at in 1..64 { has_bit(result, at) == has_bit(word, at - 1) }

  (word <<% 1) | bit
}

pub inline fn take_lowest_bit(edit word: u64) -> Int {
  require word != 0
  claim 0 <= result < 64 and word < old word
  claim every at in 0..64 {
    has_bit(word, at) == (has_bit(old word, at) and at != result)
  }

  lowest = word.trailing_zeros()
  word &= word - 1
  lowest
}

pub proof fn complement_has_other_bits(word: u64) {
  claim every at in 0..64 { has_bit(~word, at) != has_bit(word, at) }
}

// Whether each node that has been reached has node 0's color.
pub spec fn is_flooded(reached: [u64], colors: [Int]) -> Bool {
  are_like_node_0(colors, node => is_reached(reached, node))
}

pub spec fn has_grown(before: [u64], after: [u64]) -> Bool {
  after.size == before.size and every node in 0..64 * min(before.size, 1 << 26) {
    if is_reached(before, node) { is_reached(after, node) }
  }
}
