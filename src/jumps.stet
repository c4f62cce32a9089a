// Makes a sweep's jumps eight at a time. Floats work out where they land, and nothing is proved
// about those. But a landing is only used once it's known to be in the sweep, and past the last.

import masks
import ./edge { NodeCount, low_end }
import ./forecast { halvings_error, two_to_52 }
import ./pairs { Layout, Pairs, cell_has_its_pair }

// With longer gaps, too many would be in doubt. This also keeps a block's jumps far below 2^50 in
// all, so that floats count pairs exactly.
pub const most_per_halving = 5e7

// Turns each of `halvings` into a gap, and stores the pair that it leads to in `ends`. It starts at
// the pair numbered `at`, and stops before a gap that's in doubt or that reaches `end`, or when
// fewer than eight are left. Returns the number of pairs, and where the sweep goes on from.
pub simd fn jump_along(
  pairs: Pairs,
  at: Int,
  end: Int,
  per_halving: F64,
  halvings: [F64],
  edit ends: [u64],
) -> (Size, Int) {
  require 1 <= at < end <= pairs.size(), halvings.size <= ends.size
  claim result.0 <= halvings.size and at <= result.1 <= end
  claim pairs.rise(ends[..result.0], at, result.1)

  layout = pairs.layout()
  size = land(layout.width, at - 1, end, per_halving, halvings, edit ends)
  start = layout.cell_at(at - 1)
  spec landed = ends
  var last = start, done: Size = 0, faults: u64 = 0
  while done + 8 <= size {
    invariant done % 8 == 0 and done <= size and last == cell_before(start, landed, done)
    invariant every i in 0..ends.size {
      ends[i] == if i < done { layout.ends_in(landed[i]) } else { landed[i] }
    }

    invariant if faults == 0 { are_in_order(layout, start, landed, done) }

    cells = look_up(layout, done, edit ends)
    faults |= strays(cells, last, layout)
    last = cells[7]
    done += 8
  }

  if done < size {
    cells = look_up(layout, done, edit ends)
    found = strays(cells, last, layout)
    spec earlier = faults
    faults |= found & ((u64(1) << (size - done)) - 1)
    prove faults != 0 or earlier == 0

    prove every i in done..size {
      if faults == 0 {
        low_end(landed[i]) < layout.width and landed[i] > cell_before(start, landed, i)
      }
    }

    last = cells[size - done - 1]
  }

  // If the floats went wrong, the run is dropped, and the sweep draws its edges one at a time.
  if faults != 0 or layout.number_of(last) >= end { return (0, at) }
  proof cells_give_rising_pairs(pairs, start, landed, ends[..size])
  (size, layout.number_of(last) + 1)
}

// Replaces eight cells with their pairs, and returns the cells.
inline fn look_up(layout: Layout, start: Size, edit ends: [u64]) -> [u64; 8] {
  require start + 8 <= ends.size
  claim every k in 0..8 { result[k] == (old ends)[start + k] }
  claim every i in 0..ends.size {
    ends[i] == if start <= i < start + 8 { layout.ends_in((old ends)[i]) } else { (old ends)[i] }
  }

  var cells = [u64(0); 8]
  for k in 0..8 { cells[k] = ends[start + k] }
  for k in 0..8 { ends[start + k] = layout.ends_in(cells[k]) }
  cells
}

// Sets a bit for each cell that has no such column, or isn't past the one before it.
inline fn strays(cells: [u64; 8], last: u64, layout: Layout) -> u64 {
  claim every k in 0..8 {
    ((result >> k) & 1) == 1
      or (low_end(cells[k]) < layout.width and cells[k] > if k >= 1 { cells[k - 1] } else { last })
  }

  var before = [u64(0); 8], found: u64 = 0
  for k in 0..8 {
    before[k] = if k >= 1 { cells[k - 1] } else { last }
  }

  for k in 0..8 {
    is_stray = (cells[k] <= before[k]) | ((cells[k] & 0xffff_ffff) >= u64(layout.width))
    found |= if is_stray { u64(1) << k } else { 0 }
  }

  found
}

// A float has room for this many rows above a column's 32 bits.
const most_rows = 1 << 20

// Jumps on from the cell numbered `from`, stores the cells where it lands, and returns how many.
inline fn land(
  columns: NodeCount,
  from: Int,
  end: Int,
  per_halving: F64,
  halvings: [F64],
  edit cells: [u64],
) -> Size {
  require columns >= 1, 0 <= from < end, halvings.size <= cells.size
  claim result <= halvings.size / 8 * 8

  // Cells are counted from the start of the current row, to keep their numbers small.
  room = F64(min(end - (from - from % columns), most_rows * columns))
  width = F64(columns)
  per_column = 1.0 / width
  sure_within = 0.5 - per_halving * halvings_error - 1e-12
  half_column = 0.5 * per_column

  // Adding 2^52 leaves a cell in a float's low bits.
  origin = (u64(from / columns) <<% 32) -% two_to_52.bits()

  var last = F64(from % columns), done: Size = 0
  while done + 8 <= halvings.size {
    var jumps = [0.0; 8], doubts = [0.0; 8]
    for k in 0..8 {
      length = halvings[done + k] * per_halving
      jumps[k] = length.floor() + 1.0
      doubts[k] = (length - jumps[k] + 0.5).abs()
    }

    var places = running_sums(jumps)
    total = places[7]
    for k in 0..8 { places[k] += last }
    for k in 0..8 {
      row = places[k].mul_add(per_column, half_column).floor()
      cells[done + k] = row.mul_add(F64(1 << 32) - width, places[k] + two_to_52).bits() +% origin
    }

    var stops: u64 = 0
    for k in 0..8 {
      stops |= if (doubts[k] >= sure_within) | (places[k] >= room) { u64(1) << k } else { 0 }
    }

    if stops != 0 { return done + masks.first_set_bit(stops) }
    last += total
    done += 8
  }

  done
}

inline fn running_sums(values: [F64; 8]) -> [F64; 8] {
  var twos = [0.0; 8], fours = [0.0; 8], eights = [0.0; 8]
  for k in 0..8 {
    twos[k] = values[k] + if k >= 1 { values[k - 1] } else { 0.0 }
  }

  for k in 0..8 {
    fours[k] = twos[k] + if k >= 2 { twos[k - 2] } else { 0.0 }
  }

  for k in 0..8 {
    eights[k] = fours[k] + if k >= 4 { fours[k - 4] } else { 0.0 }
  }

  eights
}

spec fn cell_before(start: u64, cells: [u64], at: Int) -> u64 {
  require 0 <= at <= cells.size

  if at == 0 { start } else { cells[at - 1] }
}

// Whether the first few cells each have a column of the table, and are past the one before.
spec fn are_in_order(layout: Layout, start: u64, cells: [u64], count: Int) -> Bool {
  require 0 <= count <= cells.size

  every i in 0..count {
    low_end(cells[i]) < layout.width and cells[i] > cell_before(start, cells, i)
  }
}

proof fn later_cell_has_higher_number(layout: Layout, a: u64, b: u64) {
  require low_end(a) < layout.width, low_end(b) < layout.width, a < b
  claim layout.number_of(a) < layout.number_of(b)
}

proof fn cells_give_rising_pairs(pairs: Pairs, start: u64, cells: [u64], ends: [u64]) {
  spec layout = pairs.layout()
  spec last = cell_before(start, cells, ends.size)

  require ends.size <= cells.size, low_end(start) < layout.width
  require are_in_order(layout, start, cells, ends.size), layout.number_of(last) < pairs.size()
  require every i in 0..ends.size { ends[i] == layout.ends_in(cells[i]) }

  claim layout.number_of(start) <= layout.number_of(last)
  claim pairs.rise(ends, layout.number_of(start) + 1, layout.number_of(last) + 1)

  if ends.size > 0 {
    later_cell_has_higher_number(layout, cell_before(start, cells, ends.size - 1), last)
    cells_give_rising_pairs(pairs, start, cells, ends[..ends.size - 1])
    cell_has_its_pair(pairs, last)
  }
}
