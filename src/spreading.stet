// Spreads a flood along one batch of edges.

import ./connectivity { are_within, is_coloring }
import ./edge { Edge, max_nodes }
import ./reached {
  bit_at, complement_has_other_bits, has_bit, has_grown, is_flooded, is_reached, reach, shift_in,
  take_lowest_bit,
}

// Floods the batch, and adds the edges that have neither end reached to `missed`.
pub simd fn flood_batch(batch: [Edge], edit reached: [u64], edit missed: List<Edge>) {
  proved require are_within(64 * reached.size, batch)
  claim has_spread(batch, old reached, reached) and has_added_from(batch, old missed, missed)
  claim every edge in batch { is_kept(edge, reached, missed) }

  // Edges that are close together often share a word of `reached`, and would wait for each other.
  // So this goes through several stretches of the batch side by side.
  stretch = batch.size / (4 * 16) * 16
  for row in 0..stretch / 16 {
    invariant every k in 0..4 {
      every at in k * stretch..k * stretch + 16 * row { is_kept(batch[at], reached, missed) }
    }

    start = 16 * row
    hits = spread_side_by_side(batch, stretch, start, edit reached)
    add_misses(batch, stretch, start, hits, edit missed)
    prove every k in 0..4 {
      every at in k * stretch + start..k * stretch + start + 16 {
        is_kept(batch[at], reached, missed)
      }
    } by {
      prove place_of(4 * (at - k * stretch - start) + k, stretch, start) == at
    }
  }

  for at in 4 * stretch..batch.size {
    invariant every earlier in 0..at { is_kept(batch[earlier], reached, missed) }

    if spread(batch[at], edit reached) == 0 { missed.push(batch[at]) }
  }
}

// Floods 16 edges of each stretch. Which are missed can't be predicted, so this returns a mask with
// a bit for each hit, and has no branch. The first turn's bit is the highest.
inline fn spread_side_by_side(
  batch: [Edge],
  stretch: Size,
  start: Size,
  edit reached: [u64],
) -> u64 {
  proved require are_within(64 * reached.size, batch)
    and start + 16 <= stretch
    and 4 * stretch <= batch.size
  claim has_spread(batch, old reached, reached)
  claim every turn in 0..64 {
    if has_bit(result, 63 - turn) { is_covered(batch[place_of(turn, stretch, start)], reached) }
  }

  var hits: u64 = 0
  for step in 0..16 {
    for k in 0..4 {
      invariant has_spread(batch, old reached, reached) and every turn in 0..4 * step + k {
        if has_bit(hits, 4 * step + k - 1 - turn) {
          is_covered(batch[place_of(turn, stretch, start)], reached)
        }
      }

      prove place_of(4 * step + k, stretch, start) == k * stretch + start + step
      hits = shift_in(hits, spread(batch[k * stretch + start + step], edit reached))
    }
  }

  hits
}

inline fn add_misses(
  batch: [Edge],
  stretch: Size,
  start: Size,
  hits: u64,
  edit missed: List<Edge>,
) {
  proved require start + 16 <= stretch and 4 * stretch <= batch.size
  claim has_added_from(batch, old missed, missed)
  claim every turn in 0..64 {
    has_bit(hits, 63 - turn) or missed.has(batch[place_of(turn, stretch, start)])
  }

  var misses = ~hits
  proof complement_has_other_bits(hits)
  while misses != 0 {
    invariant has_added_from(batch, old missed, missed) and every turn in 0..64 {
      has_bit(hits, 63 - turn)
        or has_bit(misses, 63 - turn)
        or missed.has(batch[place_of(turn, stretch, start)])
    }

    missed.push(batch[place_of(63 - take_lowest_bit(edit misses), stretch, start)])
  }
}

inline fn place_of(turn: Int, stretch: Size, start: Size) -> Int {
  require 0 <= turn < 64
  claim start <= result <= 3 * stretch + start + 15

  turn % 4 * stretch + start + turn / 4
}

// Returns 1 if the flood has got to this edge, and otherwise 0.
inline fn spread(edge: Edge, edit reached: [u64]) -> u64 {
  proved require edge.high < 64 * reached.size
  claim result == u64(is_reached(old reached, edge.low) or is_reached(old reached, edge.high))
  claim every node in 0..64 * reached.size {
    is_reached(reached, node)
      == (is_reached(old reached, node)
        or (result == 1 and (node == edge.low or node == edge.high)))
  }

  either = bit_at(reached, edge.low) | bit_at(reached, edge.high)
  reach(edge.low, either, edit reached)
  reach(edge.high, either, edit reached)
  either
}

// Whether the flood has grown, and only along the batch's edges.
pub spec fn has_spread(batch: [Edge], before: [u64], after: [u64]) -> Bool {
  has_grown(before, after) and every colors: List<Int> {
    if is_flooded(before, colors)
        and colors.size <= max_nodes
        and is_coloring(colors.size, batch, colors) {
      is_flooded(after, colors)
    }
  }
}

pub spec fn has_added_from(batch: [Edge], before: [Edge], after: [Edge]) -> Bool {
  before.is_prefix_of(after) and every at in before.size..after.size { batch.has(after[at]) }
}

pub spec fn is_covered(edge: Edge, reached: [u64]) -> Bool {
  is_reached(reached, edge.low) and is_reached(reached, edge.high)
}

pub spec fn is_kept(edge: Edge, reached: [u64], missed: [Edge]) -> Bool {
  is_covered(edge, reached) or missed.has(edge)
}
