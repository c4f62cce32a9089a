import sim
import ../tests/plain

test "a flood finds the plain pieces, whatever the batches" (size: u8, edge_count: u16) {
  node_count = Int(size) + 2
  edges = List.filled_by(edge_count % 1200, _ => {
    high = 1 + Sim.below(node_count - 1)
    Edge { low: u32(sim.one_of([high - 1, Sim.below(high)])), high: u32(high), kind: :within }
  })

  for batch_size in [1, 3, 20, 70, 300] {
    firsts = flood(node_count, edges, batch_size)
    expect firsts.map(node => Int(node)) == plain.firsts(node_count, edges)
  }
}
