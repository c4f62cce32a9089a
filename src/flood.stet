// Finds the pieces of a whole network, on several cores.
//
// Threads can't share a `Pieces`, but they can each flood a batch of edges: an edge with one end
// that's known to be in node 0's piece puts its other end there too. After each round of batches
// they pool the nodes that they've reached, and the few edges that the flood missed go to a
// `Pieces`.

import ./edge { Edge, NodeCount }
import ./pieces { Pieces }

const shares = 4

// With fewer edges than this in a batch, threads don't pay.
const least_batch_size = 1 << 14

// Returns the lowest node of each piece, in order.
pub fn firsts_of(node_count: NodeCount, edges: [Edge]) -> List<u32> {
  // Pooling takes time for each node, so a larger network needs larger batches.
  batch_size = max(node_count / 32, least_batch_size)
  if edges.size >= shares * batch_size { return flood(node_count, edges, batch_size) }

  var pieces = Pieces.new(node_count)
  for edge in edges { pieces.add(edge) }
  var firsts = List<u32>()
  firsts.reserve_exact(pieces.count)
  for node in 0..node_count {
    if pieces.is_first(node) { firsts.push(u32(node)) }
  }

  firsts
}

// `reached` has a bit for each node, and `missed` has edges with neither end reached, oldest first.
data Share { reached: List<u64>, missed: List<Edge> = [] }

fn flood(node_count: NodeCount, edges: [Edge], batch_size: Size) -> List<u32> {
  require node_count >= 1, batch_size >= 1

  var pieces = Pieces.new(node_count), reached = List.filled(node_count.ceil_div(64), u64(0))
  reached[0] = 1
  var all_shares = List.filled(shares, Share { reached })
  var is_flooding = false
  for round in edges.chunks(shares * batch_size) {
    // A flood would spread too slowly from node 0 alone, and some networks have no large piece.
    if not is_flooding {
      is_flooding = 8 * add_all(round, edit pieces, edit reached) > round.size
      continue
    }

    all_shares.parallel_each((k, edit share) => {
      share.reached.copy_from(reached)
      batch = round[min(k * batch_size, round.size)..].first_items(batch_size)
      flood_batch(batch, edit share.reached, edit share.missed)

      // The flood may have got to an edge since it was missed.
      waiting = share.missed.take()
      flood_batch(waiting, edit share.reached, edit share.missed)
    })

    pool(all_shares, edit reached)

    // A missed edge is tried again in later rounds, unless too many are waiting.
    is_flooding = all_shares.sum(share => share.missed.size) < 7 * round.size / 4
    for edit share in all_shares {
      overdue = max(share.missed.size - batch_size, 0)
      _ = add_all(share.missed[..overdue], edit pieces, edit reached)
      share.missed.remove_range(0, overdue)
    }
  }

  for share in all_shares { _ = add_all(share.missed, edit pieces, edit reached) }
  firsts_left(edit pieces, reached)
}

// Returns node 0, and the first node of each piece that the flood hasn't touched.
fn firsts_left(edit pieces: Pieces, reached: [u64]) -> List<u32> {
  pieces.join_linked_to_main(node => bit_at(reached, node) == 1)
  var firsts: List<u32> = [0]
  for number, word in reached {
    if word == u64.max_value() { continue }
    for node in number * 64..min(number * 64 + 64, pieces.node_count()) {
      if bit_at(reached, node) == 0 and pieces.is_first(node) { firsts.push(u32(node)) }
    }
  }

  firsts
}

// Returns how many of the edges were found to be in node 0's piece.
fn add_all(edges: [Edge], edit pieces: Pieces, edit reached: [u64]) -> Int {
  for edge in edges { pieces.add(edge) }
  var found = 0
  for edge in edges {
    is_main = pieces.is_known_to_be_main(edge.high)
    reached[edge.high / 64] |= u64(is_main) << (edge.high % 64)
    found += Int(is_main)
  }

  found
}

fn pool(all_shares: [Share], edit reached: [u64]) {
  reached.parallel_chunks(1 << 12, (start, edit words) => {
    for share in all_shares {
      for i, word in share.reached[start..start + words.size] { words[i] |= word }
    }
  })
}

// Floods the batch, and adds the edges that have neither end reached to `missed`.
simd fn flood_batch(batch: [Edge], edit reached: [u64], edit missed: List<Edge>) {
  // Edges that are close together often share a word of `reached`, and would wait for each other.
  // So this goes through several stretches of the batch side by side.
  stretch = batch.size / (4 * 16) * 16
  for start in 0..stretch by 16 {
    // Which edges are missed can't be predicted, so they're noted in a mask, with no branch.
    var hits: u64 = 0
    for at in start..start + 16 {
      for k in 0..4 {
        hits = (hits <<% 1) | spread(batch[k * stretch + at], edit reached)
      }
    }

    var misses = ~hits
    while misses != 0 {
      turn = 63 - misses.trailing_zeros()
      missed.push(batch[turn % 4 * stretch + start + turn / 4])
      misses &= misses - 1
    }
  }

  for edge in batch[4 * stretch..] {
    if spread(edge, edit reached) == 0 { missed.push(edge) }
  }
}

// Returns 1 if the flood has got to this edge, and otherwise 0.
inline fn spread(edge: Edge, edit reached: [u64]) -> u64 {
  either = bit_at(reached, edge.low) | bit_at(reached, edge.high)
  reached[edge.low / 64] |= either << (edge.low % 64)
  reached[edge.high / 64] |= either << (edge.high % 64)
  either
}

inline fn bit_at(reached: [u64], node: Size) -> u64 { (reached[node / 64] >> (node % 64)) & 1 }
