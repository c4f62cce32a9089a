// Works out the numbers that a `random.Rng` is about to give, eight at a time.
//
// `random` promises that its numbers won't change from one release to the next, and that they come
// from xoshiro256**. Each of eight lanes runs that generator over its own stretch of a block.

import random { Rng }

pub const block_size = 8 * stretch
const stretch = 512

type State = [u64; 4]

// Fills the block with the generator's next numbers, and returns the generator that follows them.
pub simd fn fill(rng: Rng, edit block: [u64; block_size]) -> Rng {
  (a, b, c, d) = rng.stand_in()
  var start: State = [a, b, c, d], state = [[u64(0); 8]; 4]
  for lane in 0..8 {
    for word in 0..4 { state[word][lane] = start[word] }
    start = after_a_stretch(start)
  }

  for at in 0..stretch by 8 {
    var rows = [[u64(0); 8]; 8]
    for i in 0..8 { rows[i] = step(edit state) }
    for lane in 0..8 {
      for i in 0..8 { block[lane * stretch + at + i] = rows[i][lane] }
    }
  }

  Rng.from_stand_in((start[0], start[1], start[2], start[3]))
    else panic("a generator's state never becomes all zeros")
}

inline fn step(edit state: [[u64; 8]; 4]) -> [u64; 8] {
  var numbers = [u64(0); 8]
  for k in 0..8 {
    turned = ((state[1][k] <<% 2) +% state[1][k]).rotate_left(7)
    numbers[k] = (turned <<% 3) +% turned
    shifted = state[1][k] <<% 17
    state[2][k] ^= state[0][k]
    state[3][k] ^= state[1][k]
    state[1][k] ^= state[2][k]
    state[0][k] ^= state[3][k]
    state[2][k] ^= shifted
    state[3][k] = state[3][k].rotate_left(45)
  }

  numbers
}

// A step only shifts and xors, so where a state ends up is the xor of where each of its parts
// would.
inline fn after_a_stretch(state: State) -> State {
  var later: State = [0; 4]
  for word in 0..4 {
    for digit in 0..16 {
      part = leaps[16 * word + digit][Int((state[word] >> (4 * digit)) & 15)]
      for k in 0..4 { later[k] ^= part[k] }
    }
  }

  later
}

// For each of a state's 64 hex digits and each value of it, what that alone becomes after a
// stretch.
const leaps: [[State; 16]; 64] = all_leaps()

fn all_leaps() -> [[State; 16]; 64] {
  var found = [[[u64(0); 4]; 16]; 64]
  for digit in 0..64 {
    for bit in 0..4 {
      leap = leap_of_bit(4 * digit + bit)
      for value in 0..16 {
        if ((value >> bit) & 1) == 0 { continue }
        for k in 0..4 { found[digit][value][k] ^= leap[k] }
      }
    }
  }

  found
}

fn leap_of_bit(bit: Size) -> State {
  require bit < 256

  var state: State = [0; 4]
  state[bit / 64] = u64(1) << (bit % 64)
  var rng = Rng.from_stand_in((state[0], state[1], state[2], state[3]))
    else panic("a state with a bit set is valid")

  for _ in 0..stretch { _ = rng.next() }
  (a, b, c, d) = rng.stand_in()
  [a, b, c, d]
}
