// Holds the lotteries of a growing network in bulk. Which ticket wins doesn't depend on earlier
// picks, so all the tickets are drawn first, and their holders can be fetched from memory early.
//
// hubs.stet says how tickets are numbered, and makes the few picks that these functions leave.

import ./edge { NodeCount, high_end, low_end, max_nodes, pack }
import ./forecast { two_to_52 }

// A holder is fetched this many picks before it's needed.
pub const lead = 64

// Stands for the place of a ticket that's too close to call in floats.
const in_doubt = u64.max_value()

// Draws a ticket with each number, for the picks from `start` on. A ticket's holder is then its
// item of `nodes` plus the pick at its item of `places`. If the ticket is one that a node started
// with, the place is the pick's own, which is still 0. Nothing is proved about these floats.
pub simd fn draw_tickets(
  links: Int,
  start: Size,
  numbers: [u64],
  edit nodes: [u64],
  edit places: [u64],
) {
  require links >= 1, numbers.size % 8 == 0, nodes.size == numbers.size, places.size == numbers.size

  per_node = F64(links)
  per_link = 1.0 / per_node
  var positions = [0.0; 8]
  for k in 0..8 { positions[k] = F64(start + k) }
  for row in 0..numbers.size / 8 {
    var shares = [0.0; 8]
    for k in 0..8 {
      shares[k] = F64.from_bits(1.0.bits() | (numbers[8 * row + k] >> 12)) - 1.0
    }

    var holders = [u64(0); 8], found = [u64(0); 8]
    for k in 0..8 {
      earlier_newcomers = ((positions[k] + 0.5) * per_link).floor()
      newest = earlier_newcomers + (per_node + 1.0)
      starting = newest * per_node
      tickets = earlier_newcomers.mul_add(per_node, starting)
      point = shares[k] * tickets
      ticket = point.floor()

      // A share lacks its number's last 12 bits, and the product is rounded.
      is_sure = (point - ticket - 0.5).abs() < tickets.mul_add(-4.0 * F64.epsilon(), 0.5)
      node = if ticket < starting { ((ticket + 0.5) * per_link).floor() } else { 0.0 }
      place = if ticket < starting { positions[k] } else { ticket - starting }
      holders[k] = (node + two_to_52).bits() & 0xffff_ffff
      found[k] = if is_sure { (place + two_to_52).bits() ^ two_to_52.bits() } else { in_doubt }
      positions[k] += 8.0
    }

    for k in 0..8 { nodes[8 * row + k] = holders[k] }
    for k in 0..8 { places[8 * row + k] = found[k] }
  }
}

// Turns the nodes in `ends` into edges, and makes them the picks from `start` on. It stops at a
// ticket that's in doubt, or whose holder may have been picked already, and returns how many are
// done. `picked_by` is as in hubs.stet.
pub fn redeem_tickets(
  links: NodeCount,
  start: Size,
  places: [u64],
  edit ends: [u64],
  edit picks: [u32],
  edit picked_by: [u32],
) -> Size {
  require places.size >= ends.size + lead, start + ends.size <= picks.size, picked_by.size >= 1
  require links >= 1
  proved require picker(links, start + ends.size) <= max_nodes
  proved require are_valid(links, picks, start) and are_marked(links, picks, start, picked_by)
  claim result <= ends.size and picks[..start] == (old picks)[..start]
  claim are_valid(links, picks, start + result)
    and are_marked(links, picks, start + result, picked_by)
  claim every i in 0..result { is_edge_of_pick(links, picks, start + i, ends[i]) }

  var (newest, linked) = progress(links, start)
  for i in 0..ends.size {
    invariant newest == picker(links, start + i) and 0 <= linked < links
    invariant start + i == (newest - links - 1) * links + linked
    invariant are_valid(links, picks, start + i) and are_marked(links, picks, start + i, picked_by)
    invariant picks[..start] == (old picks)[..start]
    invariant every j in 0..i { is_edge_of_pick(links, picks, start + j, ends[j]) }

    picks.prefetch(Int.wrap(places[i + lead]))
    if places[i] >= u64(picks.size) { return i }
    low = low_end(ends[i]) | picks[Int(places[i])]
    if low >= newest { return i }
    high = u32.wrap(newest)
    if replace(edit picked_by[slot_of(low, picked_by.size)], high) == high { return i }
    picks[start + i] = low
    ends[i] = pack(low, high)
    (newest, linked) = if linked + 1 == links { (newest + 1, 0) } else { (newest, linked + 1) }
    proof picker_at(links, start + i + 1, newest, linked)
  }

  ends.size
}

// Returns the newcomer that makes the pick with this number, and how many it has made before that.
pub inline fn progress(links: NodeCount, pick: Size) -> (Int, Int) {
  require links >= 1
  claim result.0 == picker(links, pick) > links and 0 <= result.1 < links
  claim pick == (result.0 - links - 1) * links + result.1

  (links + 1 + pick / links, pick % links)
}

// The number of slots is a power of two.
pub inline fn slot_of(node: u32, slot_count: Int) -> Int {
  require slot_count >= 1
  claim 0 <= result < slot_count

  Int(node) & (slot_count - 1)
}

// The newcomer that makes the pick with this number.
pub spec fn picker(links: Int, pick: Int) -> Int {
  opaque
  if links >= 1 { links + 1 + pick / links } else { 0 }
}

proof fn pickers_rise(links: Int, a: Int, b: Int) {
  about picker(links, a), picker(links, b)
  claim if 0 <= a <= b { picker(links, a) <= picker(links, b) }
}

pub proof fn picker_at(links: Int, pick: Int, newest: Int, linked: Int) {
  require 0 <= linked < links < newest, pick == (newest - links - 1) * links + linked
  claim picker(links, pick) == newest
  claim every earlier in 0..pick {
    (picker(links, earlier) == newest) == (earlier >= pick - linked)
  }
}

// Whether each of the first few picks is an earlier node, and no newcomer has picked one twice.
pub spec fn are_valid(links: Int, picks: [u32], count: Int) -> Bool {
  0 <= count <= picks.size and every j in 0..count {
    picks[j] < picker(links, j)
      and every i in 0..j { picks[i] != picks[j] or picker(links, i) != picker(links, j) }
  }
}

// Whether the newcomer that makes the next pick is in the slot of each node that it has picked.
pub spec fn are_marked(links: Int, picks: [u32], count: Int, picked_by: [u32]) -> Bool {
  0 <= count <= picks.size and picked_by.size >= 1 and every i in 0..count {
    if picker(links, i) == picker(links, count) {
      picked_by[slot_of(picks[i], picked_by.size)] == picker(links, count)
    }
  }
}

pub spec fn is_edge_of_pick(links: Int, picks: [u32], pick: Int, ends: u64) -> Bool {
  0 <= pick < picks.size and low_end(ends) == picks[pick] and high_end(ends) == picker(links, pick)
}
