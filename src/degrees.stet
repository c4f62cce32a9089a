// Counts each node's edges.

import parallel
import ./connectivity { are_within }
import ./edge { Edge, NodeCount, degree_in, max_nodes }

// Each of this many threads counts a share of the edges, in a table of its own.
const shares = 4

// The shares take batches in turn, since some stretches of a network are slower to count.
const batch_size = 1 << 15

// The count for an edge's low node is asked for this many edges early, so that it's in the cache in
// time. High nodes are mostly drawn in order, so theirs already are.
const prefetch_distance = 48

// Returns each node's number of these edges, plus `others`.
pub fn degrees_of(node_count: NodeCount, edges: [Edge], others: NodeCount = 0) -> List<Int> {
  proved require are_within(node_count, edges)
  claim result.size == node_count
  claim every node, degree in result { degree == others + degree_in(edges, node) }

  // The tables only pay if there are many edges, and not far fewer of them than nodes.
  if edges.size < max(shares * batch_size, node_count / 4) {
    return count_directly(node_count, edges, others)
  }

  var tables = List.filled(shares * node_count, u8(0)), carries = List.filled(shares, List<u32>())
  parallel.each_index(shares, share => {
    invariant every done in 0..shares {
      done >= share
        or is_tally(edges, done, tables[done * node_count..][..node_count], carries[done])
    }

    carries[share] = tally(edges, share, edit tables.chunk(share, node_count))
  })

  prove every node in 0..node_count {
    tables[node] + rest_of(tables[node_count..], node_count, node) + 256 * carried(carries, node)
      == degree_in(edges, node)
  } by {
    shares_add_up(edges, rounds_in(edges), node)
    prove carried(carries, node)
      == count_in(carries[0], node)
        + count_in(carries[1], node)
        + count_in(carries[2], node)
        + count_in(carries[3], node)
  }

  // The tables are added into one, and the rest are freed before the result takes its memory.
  carries.append(merge(edit tables[..node_count], tables[node_count..]))
  tables.truncate(node_count)
  tables.shrink_to_fit()

  widen(tables, carries, others)
}

fn count_directly(node_count: NodeCount, edges: [Edge], others: NodeCount) -> List<Int> {
  proved require are_within(node_count, edges)
  claim result.size == node_count
  claim every node, degree in result { degree == others + degree_in(edges, node) }

  var degrees = List.filled(node_count, Int(others))
  for edge in edges {
    degrees[edge.low] += 1
    degrees[edge.high] += 1
  }

  degrees
}

// A count is one byte, so that more of them stay in the cache. Each time that it passes 255, it
// starts again from 0, and its node is added to the list that's returned.
fn tally(edges: [Edge], share: Int, edit counts: [u8]) -> List<u32> {
  proved require are_within(counts.size, edges) and 0 <= share < shares
  claim is_tally(edges, share, counts, result)

  // A fresh page that's read before it's written would be mapped twice.
  counts.fill(0)
  var carries = List<u32>()
  for round in 0..edges.size.ceil_div(shares * batch_size) {
    // The counts and their carries cover this share's batches from the earlier rounds.
    invariant every node in 0..counts.size {
      total(counts, carries, node) == dealt(edges, share, round, node)
    }

    start = min((round * shares + share) * batch_size, edges.size)
    for at in start..min(start + batch_size, edges.size) {
      invariant every node in 0..counts.size {
        total(counts, carries, node)
          == dealt(edges, share, round, node) + degree_in(edges[start..at], node)
      }

      if edges.get(at + prefetch_distance) is some(later) { counts.prefetch(later.low) }
      count_end(edges[at].low, edit counts, edit carries)
      count_end(edges[at].high, edit counts, edit carries)
    }
  }

  carries
}

inline fn count_end(node: u32, edit counts: [u8], edit carries: List<u32>) {
  proved require node < counts.size and are_below(counts.size, carries)
  claim are_below(counts.size, carries)
  claim every other in 0..counts.size {
    total(counts, carries, other) == total(old counts, old carries, other) + Int(other == node)
  }

  counts[node] = counts[node] +% 1
  if counts[node] == 0 { carries.push(node) }
}

// Adds the other tables to the first, and returns lists of carries.
fn merge(edit first: [u8], rest: [u8]) -> List<List<u32>> {
  proved require first.size <= max_nodes and rest.size == (shares - 1) * first.size
  claim every nodes in result { are_below(first.size, nodes) }
  claim every node in 0..first.size {
    first[node] + 256 * carried(result, node) == (old first)[node] + rest_of(rest, first.size, node)
  }

  node_count = first.size
  var carries = List.filled(node_count.ceil_div(batch_size), List<u32>())
  parallel.each_index(carries.size, k => {
    invariant every node in 0..node_count {
      if node < k * batch_size {
        first[node] + 256 * carried(carries, node)
          == (old first)[node] + rest_of(rest, node_count, node)
      } else {
        first[node] == (old first)[node] and carried(carries, node) == 0
      }
    }

    spec before = carries
    prove before[k].is_empty()
    carries[k] =
      merge_chunk(edit first.chunk_up_to(k, batch_size), k * batch_size, rest, node_count)

    // The chunk's carries replace none, so they just add to those of the earlier chunks.
    prove every node in 0..node_count {
      carried(carries, node) == carried(before, node) + count_in(carries[k], node)
    }
  })

  carries
}

// Merges the counts of the nodes from `start` on.
inline fn merge_chunk(edit counts: [u8], start: Size, rest: [u8], node_count: Size) -> List<u32> {
  proved require start + counts.size <= node_count <= max_nodes
    and rest.size == (shares - 1) * node_count
  claim are_below(node_count, result)
  claim every node in 0..node_count {
    if start <= node < start + counts.size {
      counts[node - start] + 256 * count_in(result, node)
        == (old counts)[node - start] + rest_of(rest, node_count, node)
    } else {
      count_in(result, node) == 0
    }
  }

  var sums = counts.map(count => u16(count)), carries = List<u32>()
  add_counts(rest[start..][..sums.size], edit sums)
  add_counts(rest[node_count + start..][..sums.size], edit sums)
  add_counts(rest[2 * node_count + start..][..sums.size], edit sums)
  for i, sum in sums { counts[i] = u8.wrap(sum) }
  if sums.all(sum => sum < 256) { return carries }
  for i, sum in sums {
    invariant are_below(node_count, carries) and every node in 0..node_count {
      count_in(carries, node)
        == if start <= node < start + i { sums[node - start] / 256 } else { 0 }
    }

    carries.grow_by(sum / 256, u32(start + i))
  }

  carries
}

inline fn add_counts(counts: [u8], edit sums: [u16]) {
  proved require counts.size == sums.size and every sum in sums { sum < 1024 }
  claim every i, sum in sums { sum == (old sums)[i] + counts[i] }

  for i, count in counts { sums[i] += count }
}

// Returns each node's count, with its carries and `others` added.
fn widen(counts: [u8], carries: [List<u32>], others: NodeCount) -> List<Int> {
  proved require every nodes in carries { are_below(counts.size, nodes) }
  proved require every node in 0..counts.size { carried(carries, node) <= 1 << 48 }
  claim result.size == counts.size
  claim every node, degree in result {
    degree == others + counts[node] + 256 * carried(carries, node)
  }

  var degrees = List.filled(counts.size, 0)
  degrees.parallel_chunks(1 << 19, (start, edit chunk) => {
    for i, count in counts[start..start + chunk.size] { chunk[i] = others + count }
  })

  for k, nodes in carries {
    invariant every node, degree in degrees {
      degree == others + counts[node] + 256 * carried(carries[..k], node)
    }

    for i, carry in nodes {
      invariant every node, degree in degrees {
        degree
          == others
            + counts[node]
            + 256 * (carried(carries[..k], node) + count_in(nodes[..i], node))
      }

      degrees[carry] += 256
    }
  }

  degrees
}

spec fn are_below(node_count: Int, nodes: [u32]) -> Bool {
  every node in nodes { node < node_count }
}

spec fn count_in(nodes: [u32], node: Int) -> Int { nodes.count(each => each == node) }

spec fn carried(carries: [List<u32>], node: Int) -> Int {
  carries.sum(nodes => count_in(nodes, node))
}

spec fn total(counts: [u8], carries: [u32], node: Int) -> Int {
  require 0 <= node < counts.size

  counts[node] + 256 * count_in(carries, node)
}

// The sum of a node's counts in the tables that follow the first.
spec fn rest_of(rest: [u8], node_count: Int, node: Int) -> Int {
  require 0 <= node < node_count, rest.size == (shares - 1) * node_count

  rest[node] + rest[node_count + node] + rest[2 * node_count + node]
}

spec fn rounds_in(edges: [Edge]) -> Int { edges.size.ceil_div(shares * batch_size) }

// The node's degree in the batches that a share takes in the first few rounds.
spec fn dealt(edges: [Edge], share: Int, rounds: Int, node: Int) -> Int {
  if rounds <= 0 or share < 0 { return 0 }
  start = min(((rounds - 1) * shares + share) * batch_size, edges.size)
  dealt(edges, share, rounds - 1, node)
    + degree_in(edges[start..min(start + batch_size, edges.size)], node)
}

spec fn is_tally(edges: [Edge], share: Int, counts: [u8], carries: [u32]) -> Bool {
  are_below(counts.size, carries) and every node in 0..counts.size {
    total(counts, carries, node) == dealt(edges, share, rounds_in(edges), node)
  }
}

// Each edge is in just one share's batches.
proof fn shares_add_up(edges: [Edge], rounds: Int, node: Int) {
  require rounds >= 0
  claim dealt(edges, 0, rounds, node)
      + dealt(edges, 1, rounds, node)
      + dealt(edges, 2, rounds, node)
      + dealt(edges, 3, rounds, node)
    == degree_in(edges[..min(rounds * shares * batch_size, edges.size)], node)

  if rounds > 0 { shares_add_up(edges, rounds - 1, node) }
}
