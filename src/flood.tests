import sim
import ./pieces { as_forest }
import ../tests/helpers { pieces_of }
import ../tests/plain

test "a flood finds the plain pieces, whatever the batches" (size: u8, edge_count: u16) {
  node_count = Int(size) + 2
  edges = List.filled_by(edge_count % 1200, _ => {
    high = 1 + Sim.below(node_count - 1)
    Edge { low: u32(sim.one_of([high - 1, Sim.below(high)])), high: u32(high), kind: :within }
  })

  for batch_size in [1, 3, 20, 70, 300] {
    expected = plain.firsts(node_count, edges)
    var state = flood(node_count, edges, batch_size)
    expect_pieces(with_all_joined(state.forest, state.reached), edges, expected)

    firsts = firsts_left(edit state.forest, state.reached, proof_only(edges[..]))
    expect firsts.map(node => Int(node)) == expected
  }

  expect_pieces(as_forest(pieces_of(node_count, edges)), edges, plain.firsts(node_count, edges))
}

fn expect_pieces(take forest: Forest, edges: [Edge], firsts: [Int]) {
  nodes = List.filled_by(forest.node_count(), node => node)
  expect nodes.filter(node => forest.is_first(node)) == firsts

  // No edge joins two of its pieces.
  for edge in edges { _ = forest.link(edge.low, edge.high) }
  expect forest.count == firsts.size
}
