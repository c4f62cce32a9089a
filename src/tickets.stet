// Holds the lotteries of a growing network in bulk. Which ticket wins doesn't depend on earlier
// picks, so all the tickets are drawn first, and their holders can be fetched from memory early.
//
// hubs.stet says how tickets are numbered, and makes the few picks that these functions leave.

import ./edge { NodeCount, high_end, low_end, max_nodes }
import ./forecast { two_to_52 }

// A holder is fetched this many picks before it's needed.
pub const lead = 64

// Stands for the place of a ticket that's too close to call in floats.
const in_doubt = u64.max_value()

// Draws a ticket with each number, for the picks from `start` on. A pick's edge is then its item of
// `ends` plus the pick at its item of `places`. If the ticket is one that a node started with, the
// edge is whole already, and the place is the pick's own, which is still 0.
//
// Nothing is proved about the floats, so the newcomers are counted in integers too.
pub simd fn draw_tickets(
  links: NodeCount,
  start: Size,
  numbers: [u64],
  edit ends: [u64],
  edit places: [u64],
) {
  require links >= 1, numbers.size % 8 == 0, ends.size == numbers.size, places.size == numbers.size
  claim are_by_pickers(links, start, ends)

  var newcomers = [u64(0); 8], linked = [u64(0); 8]
  for k in 0..8 {
    (newcomers[k], linked[k]) = (u64(links + 1 + (start + k) / links), u64((start + k) % links))
  }

  per_node = F64(links)
  per_link = 1.0 / per_node
  var positions = [0.0; 8]
  for k in 0..8 { positions[k] = F64(start + k) }
  for row in 0..numbers.size / 8 {
    invariant every k in 0..8 {
      is_progress(links, start + 8 * row + k, newcomers[k], linked[k])
    }

    var shares = [0.0; 8]
    for k in 0..8 {
      shares[k] = F64.from_bits(1.0.bits() | (numbers[8 * row + k] >> 12)) - 1.0
    }

    var edges = [u64(0); 8], found = [u64(0); 8]
    for k in 0..8 {
      earlier_newcomers = ((positions[k] + 0.5) * per_link).floor()
      newest = earlier_newcomers + (per_node + 1.0)
      starting = newest * per_node
      tickets = earlier_newcomers.mul_add(per_node, starting)
      point = shares[k] * tickets
      ticket = point.floor()

      // A share lacks its number's last 12 bits, and the product is rounded.
      is_sure = (point - ticket - 0.5).abs() < tickets.mul_add(-4.0 * F64.epsilon(), 0.5)
      node = if ticket < starting { ((ticket + 0.5) * per_link).floor() } else { 0.0 }
      place = if ticket < starting { positions[k] } else { ticket - starting }
      edges[k] = (node + two_to_52).bits()
      found[k] = if is_sure { (place + two_to_52).bits() ^ two_to_52.bits() } else { in_doubt }
      positions[k] += 8.0
    }

    for k in 0..8 {
      ends[8 * row + k] = (edges[k] & 0xffff_ffff) | (newcomers[k] <<% 32)
    }

    for k in 0..8 { places[8 * row + k] = found[k] }
    prove every k in 0..8 { is_by_picker(links, start + 8 * row + k, ends[8 * row + k]) } by {
      picker_at(links, start + 8 * row + k, newcomers[k], linked[k])
    }

    step_by_eight(links, edit newcomers, edit linked, proof_only(start + 8 * row))
  }
}

// Moves each lane on by eight picks.
inline fn step_by_eight(
  links: NodeCount,
  edit newcomers: [u64; 8],
  edit linked: [u64; 8],
  first: ProofOnly<Int>,
) {
  require links >= 1
  proved require first < 1 << 60
    and every k in 0..8 { is_progress(links, first + k, newcomers[k], linked[k]) }
  claim every k in 0..8 { is_progress(links, first + 8 + k, newcomers[k], linked[k]) }

  (whole, part) = (u64(8 / links), u64(8 % links))
  for k in 0..8 {
    sum = linked[k] +% part
    newcomers[k] = newcomers[k] +% if sum >= u64(links) { whole + 1 } else { whole }
    linked[k] = if sum >= u64(links) { sum -% u64(links) } else { sum }
  }
}

// Completes the edges in `ends`, and makes them the picks from `start` on. It stops at a ticket
// that's in doubt, or whose holder may have been picked already, and returns how many are done.
// `picked_by` is as in hubs.stet.
pub fn redeem_tickets(
  links: ProofOnly<Int>,
  start: Size,
  places: [u64],
  edit ends: [u64],
  edit picks: [u32],
  edit picked_by: [u32],
) -> Size {
  require places.size >= ends.size + lead, start + ends.size <= picks.size, picked_by.size >= 1
  proved require picker(links, start + ends.size) <= max_nodes
    and are_by_pickers(links, start, ends)
  proved require are_valid(links, picks, start) and are_marked(links, picks, start, picked_by)
  claim result <= ends.size
    and picks[..start] == (old picks)[..start]
    and are_by_pickers(links, start, ends)
  claim are_valid(links, picks, start + result)
    and are_marked(links, picks, start + result, picked_by)
  claim every i in 0..result { is_edge_of_pick(links, picks, start + i, ends[i]) }

  for i in 0..ends.size {
    invariant are_valid(links, picks, start + i) and are_marked(links, picks, start + i, picked_by)

    picks.prefetch(Int.wrap(places[i + lead]))
    if places[i] >= u64(picks.size) { return i }
    edge = ends[i] | u64(picks[Int(places[i])])
    (low, newest) = (low_end(edge), high_end(edge))
    prove newest == high_end(ends[i])
    if low >= newest { return i }
    if replace(edit picked_by[slot_of(low, picked_by.size)], newest) == newest { return i }
    picks[start + i] = low
    ends[i] = edge
  }

  ends.size
}

// Returns the newcomer that makes the pick with this number, and how many it has made before that.
pub inline fn progress(links: NodeCount, pick: Size) -> (Int, Int) {
  require links >= 1
  claim result.0 == picker(links, pick) > links and 0 <= result.1 < links
  claim pick == (result.0 - links - 1) * links + result.1

  (links + 1 + pick / links, pick % links)
}

// The number of slots is a power of two.
pub inline fn slot_of(node: u32, slot_count: Int) -> Int {
  require slot_count >= 1
  claim 0 <= result < slot_count

  Int(node) & (slot_count - 1)
}

// The newcomer that makes the pick with this number.
pub spec fn picker(links: Int, pick: Int) -> Int {
  opaque
  if links >= 1 { links + 1 + pick / links } else { 0 }
}

proof fn pickers_rise(links: Int, a: Int, b: Int) {
  about picker(links, a), picker(links, b)
  claim if 0 <= a <= b { picker(links, a) <= picker(links, b) }
}

pub proof fn picker_at(links: Int, pick: Int, newest: Int, linked: Int) {
  require 0 <= linked < links < newest, pick == (newest - links - 1) * links + linked
  claim picker(links, pick) == newest
  claim every earlier in 0..pick {
    (picker(links, earlier) == newest) == (earlier >= pick - linked)
  }
}

// Whether each of the first few picks is an earlier node, and no newcomer has picked one twice.
pub spec fn are_valid(links: Int, picks: [u32], count: Int) -> Bool {
  0 <= count <= picks.size and every j in 0..count {
    picks[j] < picker(links, j)
      and every i in 0..j { picks[i] != picks[j] or picker(links, i) != picker(links, j) }
  }
}

// Whether the newcomer that makes the next pick is in the slot of each node that it has picked.
pub spec fn are_marked(links: Int, picks: [u32], count: Int, picked_by: [u32]) -> Bool {
  0 <= count <= picks.size and picked_by.size >= 1 and every i in 0..count {
    if picker(links, i) == picker(links, count) {
      picked_by[slot_of(picks[i], picked_by.size)] == picker(links, count)
    }
  }
}

pub spec fn is_edge_of_pick(links: Int, picks: [u32], pick: Int, ends: u64) -> Bool {
  0 <= pick < picks.size and low_end(ends) == picks[pick] and high_end(ends) == picker(links, pick)
}

spec fn is_progress(links: Int, pick: Int, newest: Int, linked: Int) -> Bool {
  0 <= linked < links < newest and pick == (newest - links - 1) * links + linked
}

pub spec fn is_by_picker(links: Int, pick: Int, ends: u64) -> Bool {
  picker(links, pick) > max_nodes or high_end(ends) == picker(links, pick)
}

// Whether each edge's high end is the newcomer whose pick it is, if there's such a node.
pub spec fn are_by_pickers(links: Int, start: Int, ends: [u64]) -> Bool {
  every i in 0..ends.size { is_by_picker(links, start + i, ends[i]) }
}
