// Holds the lotteries of a growing network in bulk. Which ticket wins doesn't depend on earlier
// picks, so all the tickets are drawn first, and their holders can be fetched from memory early.
//
// hubs.stet says how tickets are numbered, and makes the few picks that these functions leave.

import ./forecast { two_to_52 }

// A holder is fetched this many picks before it's needed.
pub const lead = 64

// Stands for the place of a ticket that's too close to call in floats.
const in_doubt = u64.max_value()

// Draws a ticket with each number, for the picks from `start` on. A pick's edge is then its item of
// `ends` plus the pick at its item of `places`. If the ticket is one that a node started with, the
// edge is whole already, and the place is the pick's own, which is still 0.
pub simd fn draw_tickets(
  links: Int,
  start: Size,
  numbers: [u64],
  edit ends: [u64],
  edit places: [u64],
) {
  require links >= 1, numbers.size % 8 == 0, ends.size == numbers.size, places.size == numbers.size

  per_node = F64(links)
  per_link = 1.0 / per_node
  var positions = [0.0; 8]
  for k in 0..8 { positions[k] = F64(start + k) }
  for row in 0..numbers.size / 8 {
    var shares = [0.0; 8]
    for k in 0..8 {
      shares[k] = F64.from_bits(1.0.bits() | (numbers[8 * row + k] >> 12)) - 1.0
    }

    var edges = [u64(0); 8], found = [u64(0); 8]
    for k in 0..8 {
      earlier_newcomers = ((positions[k] + 0.5) * per_link).floor()
      newest = earlier_newcomers + (per_node + 1.0)
      starting = newest * per_node
      tickets = earlier_newcomers.mul_add(per_node, starting)
      point = shares[k] * tickets
      ticket = point.floor()

      // A share lacks its number's last 12 bits, and the product is rounded.
      is_sure = (point - ticket - 0.5).abs() < tickets.mul_add(-4.0 * F64.epsilon(), 0.5)
      node = if ticket < starting { ((ticket + 0.5) * per_link).floor() } else { 0.0 }
      place = if ticket < starting { positions[k] } else { ticket - starting }
      edges[k] = ((node + two_to_52).bits() & 0xffff_ffff) | ((newest + two_to_52).bits() <<% 32)
      found[k] = if is_sure { (place + two_to_52).bits() ^ two_to_52.bits() } else { in_doubt }
      positions[k] += 8.0
    }

    for k in 0..8 { ends[8 * row + k] = edges[k] }
    for k in 0..8 { places[8 * row + k] = found[k] }
  }
}

// Completes the edges in `ends`, and makes them the picks from `start` on. It stops at a ticket
// that's in doubt, or whose holder may have been picked already, and returns how many are done.
// `picked_by` is as in hubs.stet.
pub fn redeem_tickets(
  start: Size,
  places: [u64],
  edit ends: [u64],
  edit picks: [u32],
  edit picked_by: [u32],
) -> Size {
  require places.size >= ends.size + lead, start + ends.size <= picks.size, picked_by.size >= 1

  for i in 0..ends.size {
    picks.prefetch(Int.wrap(places[i + lead]))
    if places[i] >= u64(picks.size) { return i }
    edge = ends[i] | u64(picks[Int(places[i])])
    (low, newest) = (u32.wrap(edge), u32(edge >> 32))
    if replace(edit picked_by[slot_of(low, picked_by)], newest) == newest { return i }
    picks[start + i] = low
    ends[i] = edge
  }

  ends.size
}

// The number of slots is a power of two.
pub inline fn slot_of(node: u32, picked_by: [u32]) -> Int { Int(node) & (picked_by.size - 1) }
