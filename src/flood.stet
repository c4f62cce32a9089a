// Finds the pieces of a whole network, on several cores.
//
// Threads can't share a `Forest`, but they can each flood a batch of edges: an edge with one end
// that's known to be in node 0's piece puts its other end there too. After each round of batches
// they pool the nodes that they've reached, and the few edges that the flood missed go to a
// `Forest`.

import ./connectivity { are_firsts, are_within, is_coloring, no_new_firsts }
import ./edge { Edge, NodeCount }
import ./forest { Forest, firsts_are_right_but_for }
import ./reached { has_bit, has_grown, is_flooded, is_reached, reach }
import ./spreading { flood_batch }

const shares = 4

// With fewer edges than this in a batch, threads don't pay. The first round never uses them.
const least_batch_size = 1 << 14

// An edge's memory is asked for this many edges before it's linked.
const prefetch_distance = 24

// A flood only starts once more than one in this many of a round's edges are in node 0's piece.
const start_one_in = 8

// A flood is given up once the missed edges that are waiting would fill this many batches. At most
// eight can be waiting: the round's four, and one that each share kept from earlier rounds.
const most_missed_batches = 7

// Returns the lowest node of each piece, in order.
pub fn firsts_of(node_count: NodeCount, edges: [Edge]) -> List<u32> {
  proved require are_within(node_count, edges)
  claim are_firsts(node_count, edges, node_count, result)

  if node_count == 0 { return [] }
  var state = flood(node_count, edges, batch_size_for(node_count))
  firsts_left(edit state.forest, state.reached, proof_only(edges))
}

// Returns the pieces themselves, which takes a little longer.
pub fn forest_of(node_count: NodeCount, edges: [Edge]) -> Forest {
  proved require are_within(node_count, edges)
  claim result.node_count() == node_count
  claim every colors: List<Int> {
    result.fits(colors) == is_coloring(node_count, edges, colors)
  }

  if node_count == 0 { return Forest.new(0) }
  Flood { forest, reached, .. } = flood(node_count, edges, batch_size_for(node_count))
  with_all_joined(forest, reached)
}

// Pooling takes time for each node, so a larger network needs larger batches.
fn batch_size_for(node_count: NodeCount) -> NodeCount { max(node_count / 32, least_batch_size) }

// `reached` has a bit for each node, and `missed` has edges with neither end reached, oldest first.
data Share { reached: List<u64>, missed: List<Edge> = [] }

// What's known of the pieces so far: those in `forest`, the nodes that have been reached, and the
// edges that the shares have missed.
type Flood { node_count: NodeCount, forest: Forest, reached: List<u64>, all_shares: List<Share> }
  claim @node_count >= 1 and @forest.node_count() == @node_count and @all_shares.size == shares
  claim @reached.size == @node_count.ceil_div(64)
  claim every share in @all_shares {
    share.reached.size == @reached.size and are_within(@node_count, share.missed)
  }

// Goes through all the edges, and leaves none missed.
fn flood(node_count: NodeCount, edges: [Edge], batch_size: NodeCount) -> Flood {
  require node_count >= 1, batch_size >= 1
  proved require are_within(node_count, edges)
  claim result.node_count == node_count and every colors: List<Int> {
    (result.forest.fits(colors) and is_flooded(result.reached, colors))
      == is_coloring(node_count, edges, colors)
  }

  var state = Flood(node_count), is_flooding = false, done: Size = 0
  while done < edges.size {
    invariant every colors: List<Int> {
      state.fits(colors) == is_coloring(node_count, edges[..done], colors)
    }

    round = edges[done..min(done + shares * batch_size, edges.size)]
    done += round.size

    // A flood would spread too slowly from node 0 alone, and some networks have no large piece.
    if not is_flooding {
      found = add_all(round, edit state.forest, edit state.reached)
      is_flooding = start_one_in * found > round.size
      continue
    }

    state.flood_round(round, batch_size)

    // A missed edge is tried again in later rounds, unless too many are waiting.
    waiting = state.all_shares.sum(share => share.missed.size)
    is_flooding = waiting < most_missed_batches * round.size / shares
    state.add_missed(batch_size)
  }

  state.add_missed(0)
  state
}

fn Flood.new(node_count: NodeCount) -> Flood {
  require node_count >= 1
  claim result.node_count == node_count
  claim every colors: List<Int> { result.fits(colors) == (colors.size == node_count) }

  var reached = List.filled(node_count.ceil_div(64), u64(0))
  reach(0, 1, edit reached)
  all_shares = List.filled(shares, Share { reached })
  Flood { node_count, forest: Forest.new(node_count), reached, all_shares }
}

fn Flood.flood_round(edit self, round: [Edge], batch_size: NodeCount) {
  proved require are_within(@node_count, round) and round.size <= shares * batch_size
  claim @node_count == old @node_count
  claim every colors: List<Int> {
    @fits(colors) == ((old self).fits(colors) and is_coloring(@node_count, round, colors))
  }

  flood_batches(round, batch_size, @reached, @node_count, edit @all_shares)
  prove round
    == batch_of(round, 0, batch_size)
      + batch_of(round, 1, batch_size)
      + batch_of(round, 2, batch_size)
      + batch_of(round, 3, batch_size)
  pool(@all_shares, edit @reached)
}

// Has each share flood its own batch of the round, on a thread of its own.
fn flood_batches(
  round: [Edge],
  batch_size: NodeCount,
  reached: [u64],
  node_count: NodeCount,
  edit all_shares: [Share],
) {
  proved require all_shares.size == shares
    and node_count <= 64 * reached.size
    and are_within(node_count, round)
  proved require every share in all_shares {
    share.reached.size == reached.size and are_within(node_count, share.missed)
  }

  claim every k in 0..shares {
    all_shares[k].has_flooded(
      (old all_shares)[k],
      batch_of(round, k, batch_size),
      reached,
      node_count,
    )
  }

  all_shares.parallel_each((k, edit share) => {
    share.flood(batch_of(round, k, batch_size), reached, node_count)
  })
}

inline fn batch_of(round: [Edge], share: Int, batch_size: NodeCount) -> [Edge] {
  require 0 <= share < shares

  round[min(share * batch_size, round.size)..].first_items(batch_size)
}

fn Share.flood(edit self, batch: [Edge], reached: [u64], node_count: NodeCount) {
  proved require @reached.size == reached.size and node_count <= 64 * reached.size
  proved require are_within(node_count, batch) and are_within(node_count, @missed)
  claim @has_flooded(old self, batch, reached, node_count)

  @reached.copy_from(reached)
  flood_batch(batch, edit @reached, edit @missed)

  // The flood may have got to an edge since it was missed.
  waiting = @missed.take()
  flood_batch(waiting, edit @reached, edit @missed)
}

// Gives each share's missed edges to the `Forest`, but for the newest few.
fn Flood.add_missed(edit self, kept: Size) {
  claim @node_count == old @node_count and every share in @all_shares { share.missed.size <= kept }
  claim every colors: List<Int> { @fits(colors) == (old self).fits(colors) }

  for k in 0..shares {
    // Moving an edge from a share to the `Forest` changes nothing that's known.
    invariant every colors: List<Int> { @fits(colors) == (old self).fits(colors) }

    edit missed = @all_shares[k].missed
    overdue = max(missed.size - kept, 0)
    _ = add_all(missed[..overdue], edit @forest, edit @reached)
    missed.remove_range(0, overdue)
  }
}

// Returns node 0, and the first node of each piece that the flood hasn't touched.
fn firsts_left(edit forest: Forest, reached: [u64], edges: ProofOnly<[Edge]>) -> List<u32> {
  spec size = (old forest).node_count()
  proved require forest.node_count() >= 1 and reached.size == forest.node_count().ceil_div(64)
  proved require every colors: List<Int> {
    (forest.fits(colors) and is_flooded(reached, colors))
      == is_coloring(forest.node_count(), edges, colors)
  }

  claim are_firsts(size, edges, size, result)

  join_later_nodes(edit forest, reached)
  proof firsts_are_right_but_for(forest, edges, node => is_reached(reached, node))
  var firsts: List<u32> = [0]
  firsts.reserve_exact(forest.count + 64)
  for number, word in reached {
    // The list is complete for the nodes of the earlier words.
    invariant are_firsts(size, edges, max(min(number * 64, size), 1), firsts)

    (start, end) = (max(number * 64, 1), min(number * 64 + 64, forest.node_count()))
    if word == u64.max_value() {
      prove every node in start..end { is_reached(reached, node) }
      proof no_new_firsts(size, edges, start, end, firsts)
      continue
    }

    // Which nodes are first can't be predicted, so each is stored, and only a first one is kept.
    var found = firsts.size
    firsts.grow_by(64, 0)
    for node in start..end {
      invariant found + end - node <= firsts.size and are_firsts(size, edges, node, firsts[..found])

      firsts[found] = u32(node)
      found += Int(forest.is_first(node) & (not has_bit(word, node % 64)))
    }

    firsts.truncate(found)
  }

  firsts
}

// Joins each node that has been reached to node 0, unless it's the first of its piece.
fn join_later_nodes(edit forest: Forest, reached: [u64]) {
  spec size = (old forest).node_count()
  proved require reached.size == forest.node_count().ceil_div(64)
  claim forest.node_count() == size and forest.has_joined(node => is_reached(reached, node), size)
  claim has_same_floods(old forest, forest, reached)

  for number, word in reached {
    invariant forest.node_count() == size and has_same_floods(old forest, forest, reached)

    if word == 0 { continue }
    for node in number * 64..min(number * 64 + 64, forest.node_count()) {
      invariant forest.has_joined(other => is_reached(reached, other), node)

      if not forest.is_first(node) and is_reached(reached, node) { _ = forest.link(0, u32(node)) }
    }
  }
}

// Joins each node that has been reached to node 0.
fn with_all_joined(take forest: Forest, reached: [u64]) -> Forest {
  spec size = (old forest).node_count()
  claim result.node_count() == size and every colors: List<Int> {
    result.fits(colors) == ((old forest).fits(colors) and is_flooded(reached, colors))
  }

  for node in 0..forest.node_count() {
    if is_reached(reached, node) { _ = forest.link(0, u32(node)) }
  }

  forest
}

// Returns how many of the edges were found to be in node 0's piece.
fn add_all(edges: [Edge], edit forest: Forest, edit reached: [u64]) -> Int {
  spec size = (old forest).node_count()
  proved require are_within(forest.node_count(), edges) and forest.node_count() <= 64 * reached.size
  claim forest.node_count() == size and 0 <= result <= edges.size
  claim every colors: List<Int> {
    (forest.fits(colors) and is_flooded(reached, colors))
      == ((old forest).fits(colors)
        and is_flooded(old reached, colors)
        and is_coloring(size, edges, colors))
  }

  var found = 0
  for at, edge in edges {
    if edges.get(at + prefetch_distance) is some(later) { forest.prefetch(later) }
    if forest.link(edge.low, edge.high) == 0 {
      reach(edge.high, 1, edit reached)
      found += 1
    }
  }

  found
}

fn pool(all_shares: [Share], edit reached: [u64]) {
  proved require every share in all_shares { share.reached.size == reached.size }
  claim every node in 0..64 * reached.size {
    is_reached(reached, node)
      == (is_reached(old reached, node)
        or any share in all_shares { is_reached(share.reached, node) })
  }

  reached.parallel_chunks(1 << 12, (start, edit words) => {
    invariant every i in 0..reached.size {
      reached[i]
        == if i < start { pooled(all_shares, i, (old reached)[i]) } else { (old reached)[i] }
    }

    pool_chunk(all_shares, start, edit words)
  })

  prove every node in 0..64 * reached.size {
    is_reached(reached, node)
      == (is_reached(old reached, node)
        or any share in all_shares { is_reached(share.reached, node) })
  } by {
    pooling_keeps_each_bit(all_shares, node, (old reached)[node / 64])
  }
}

inline fn pool_chunk(all_shares: [Share], start: Size, edit words: [u64]) {
  proved require every share in all_shares { start + words.size <= share.reached.size }
  claim every i in 0..words.size { words[i] == pooled(all_shares, start + i, (old words)[i]) }

  for share in all_shares {
    for i, word in share.reached[start..start + words.size] { words[i] |= word }
  }
}

// The proof follows the colorings that fit what's known, which stay just those of the edges so far.

spec fn Flood.fits(self, colors: [Int]) -> Bool {
  @forest.fits(colors)
    and is_flooded(@reached, colors)
    and every share in @all_shares { is_coloring(@node_count, share.missed, colors) }
}

// Whether the two forests make the same pieces, once the nodes that were reached are joined.
spec fn has_same_floods(before: Forest, after: Forest, reached: [u64]) -> Bool {
  every colors: List<Int> {
    if is_flooded(reached, colors) { after.fits(colors) == before.fits(colors) }
  }
}

// Whether the share now knows just what it had missed, the batch, and the nodes that were reached.
spec fn Share.has_flooded(
  self,
  before: Share,
  batch: [Edge],
  reached: [u64],
  node_count: Int,
) -> Bool {
  @reached.size == reached.size and are_within(node_count, @missed) and every colors: List<Int> {
    (is_flooded(@reached, colors) and is_coloring(node_count, @missed, colors))
      == (is_flooded(reached, colors)
        and is_coloring(node_count, before.missed, colors)
        and is_coloring(node_count, batch, colors))
  }
}

// A word with the bits of each share's word at this position added to it.
spec fn pooled(all_shares: [Share], at: Int, word: u64) -> u64 {
  last = all_shares.last() else return word
  pooled(all_shares[..all_shares.size - 1], at, word) | (last.reached.get(at) else 0)
}

proof fn pooling_keeps_each_bit(all_shares: [Share], node: Size, word: u64) {
  claim has_bit(pooled(all_shares, node / 64, word), node % 64)
    == (has_bit(word, node % 64) or any share in all_shares { is_reached(share.reached, node) })

  if all_shares.size > 0 {
    pooling_keeps_each_bit(all_shares[..all_shares.size - 1], node, word)
  }
}
