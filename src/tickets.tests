import random
import sim
import ./edge { pack }
import ./source { below }

test "a ticket is the exact one or in doubt, even where it's about to change" (seed: u32) {
  var rng = random.new(seed)
  links = sim.one_of([1, 3, 5, 49, 1000, 1_000_000])
  start = rng.below(links * sim.one_of([10, 10_000_000, 2_000_000_000]))
  tickets_at = List.filled_by(8, i => links * (links + 1 + 2 * ((start + i) / links)))
  numbers = tickets_at.map(tickets => {
    change = u64((i128(rng.below(tickets)) << 64) / tickets)
    distance = rng.next() >> rng.below(64)
    sim.one_of([change +% distance, change -% distance, change, u64.max_value()])
  })

  var ends = [u64(0); 8], places = [u64(0); 8]
  draw_tickets(links, start, numbers, edit ends, edit places)
  for i, bits in numbers {
    newest = links + 1 + (start + i) / links
    ticket = below(bits, tickets_at[i])
    expect ends[i] >> 32 == newest
    if places[i] == in_doubt { continue }
    expect (Int(u32.wrap(ends[i])), Int(places[i]))
      == if ticket < newest * links {
        (ticket / links, start + i)
      } else {
        (0, ticket - newest * links)
      }
  }
}

test "a ticket isn't redeemed unless its holder is an earlier node" {
  var ends: [u64; 3] = [pack(0, 3), pack(1, 3), pack(each(4, 5, 1 << 31), 4)]
  var picks = [u32(0); 3]
  var picked_by = [u32(0); 8]
  places = List.filled_by(3 + lead, i => u64(i))
  expect redeem_tickets(proof_only(2), 0, places, edit ends, edit picks, edit picked_by) == 2
  expect picks == [0, 1, 0]
}
