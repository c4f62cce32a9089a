// Where communities start and end. Community c has the nodes from bounds[c] up to bounds[c + 1].

import ./edge { NodeCount }
import ./problem { Problem, checked_node_count }

pub fn bounds_of(sizes: [Int]) -> List<NodeCount> fails Problem {
  claim if succeeds {
    result.size == sizes.size + 1
      and is_rising(result)
      and every at, bound in result { bound == sizes[..at].sum() }
  }

  var bounds: List<NodeCount> = [0], total: NodeCount = 0
  for done, size in sizes {
    invariant bounds.size == done + 1 and bounds[done] == total and is_rising(bounds)

    total = checked_node_count(total + checked_node_count(size))
    bounds.push(total)
  }

  bounds
}

pub spec fn is_rising(bounds: [NodeCount]) -> Bool {
  every j in 0..bounds.size {
    every i in 0..j { bounds[i] <= bounds[j] }
  }
}
