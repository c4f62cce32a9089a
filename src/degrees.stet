// Counts each node's edges.

import parallel
import ./edge { Edge, NodeCount }

// Each of this many threads counts a share of the edges, in a table of its own.
const shares = 4

// The shares take batches in turn, since some stretches of a network are slower to count.
const batch_size = 1 << 15

// Returns each node's number of these edges, plus `others`.
pub fn degrees_of(node_count: NodeCount, edges: [Edge], others: NodeCount = 0) -> List<Int> {
  // The tables only pay if there are many edges, and not far fewer of them than nodes.
  if edges.size < max(shares * batch_size, node_count / 4) {
    return count_directly(node_count, edges, others)
  }

  var tables = List.filled(shares * node_count, u8(0)), carries = List.filled(shares, List<u32>())
  parallel.each_index(shares, share => {
    carries[share] = tally(edges, share, edit tables.chunk(share, node_count))
  })

  // The tables are added into one, and the rest are freed before the result takes its memory.
  carries.append(merge(edit tables[..node_count], tables[node_count..]))
  tables.truncate(node_count)
  tables.shrink_to_fit()
  var degrees = List.filled(node_count, 0)
  degrees.parallel_chunks(1 << 19, (start, edit chunk) => {
    for i, count in tables[start..start + chunk.size] { chunk[i] = others + count }
  })

  for nodes in carries {
    for node in nodes { degrees[node] += 256 }
  }

  degrees
}

fn count_directly(node_count: NodeCount, edges: [Edge], others: Int) -> List<Int> {
  var degrees = List.filled(node_count, others)
  for edge in edges {
    degrees[edge.low] += 1
    degrees[edge.high] += 1
  }

  degrees
}

// A count is one byte, so that more of them stay in the cache. Each time that it passes 255, it
// starts again from 0, and its node is added to the list that's returned.
fn tally(edges: [Edge], share: Int, edit counts: [u8]) -> List<u32> {
  // A fresh page that's read before it's written would be mapped twice.
  counts.fill(0)
  var carries = List<u32>()
  for start in share * batch_size..edges.size by shares * batch_size {
    for at in start..min(start + batch_size, edges.size) {
      if edges.get(at + 48) is some(later) { counts.prefetch(later.low) }
      count_end(edges[at].low, edit counts, edit carries)
      count_end(edges[at].high, edit counts, edit carries)
    }
  }

  carries
}

inline fn count_end(node: u32, edit counts: [u8], edit carries: List<u32>) {
  counts[node] = counts[node] +% 1
  if counts[node] == 0 { carries.push(node) }
}

// Adds the other tables to the first, and returns lists of carries.
fn merge(edit first: [u8], rest: [u8]) -> List<List<u32>> {
  node_count = first.size
  var carries = List.filled(node_count.ceil_div(batch_size), List<u32>())
  parallel.each_index(carries.size, k => {
    edit counts = first.chunk_up_to(k, batch_size)
    var sums = counts.map(count => u16(count))
    for share in 0..shares - 1 {
      for i, count in rest[share * node_count + k * batch_size..][..sums.size] { sums[i] += count }
    }

    for i, sum in sums { counts[i] = u8.wrap(sum) }
    if sums.all(sum => sum < 256) { return }
    for i, sum in sums { carries[k].grow_by(sum / 256, u32(k * batch_size + i)) }
  })

  carries
}
