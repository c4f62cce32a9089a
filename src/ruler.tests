fn span(start: Int, end: Int) -> Span { Span { start, end } }

test "a distance finds the node that a walk from the start does" (eighths: List<u8>, skipped: u8) {
  // About half of these have no length, and a few are long.
  weights =
    eighths.map(count => F64(if count > 240 { count } else { count % 2 * count % 16 }) / 8.0)
  ruler = Ruler(weights)
  start = min(Int(skipped % 4), weights.size)
  end = max(weights.size - skipped / 4 % 4, start)

  var expected = List<Int>()
  for node in start..end {
    expected.grow_by((weights[node] * 8.0).to_int() else 0, node)
  }

  expect ruler.length_of(span(start, end)) == F64(expected.size) / 8.0
  for step in 0..expected.size + 3 {
    found = ruler.node_at(span(start, end), F64(step) / 8.0)
    expect found.map(node => Int(node)) == expected.get(step)
  }
}

test "a light node keeps its length after a great deal of weight" {
  ruler = Ruler([1e6, 1e-12, 3e-12, 1.0])
  expect ruler.length_of(span(1, 2)).is_near(1e-12, 1e-18)
  expect ruler.node_at(span(1, 4), 0.99999e-12) == 1 and ruler.node_at(span(1, 4), 1.00001e-12) == 2
  expect ruler.node_at(span(1, 3), 4.00001e-12) is none
}

test "no node is at a distance that's huge or isn't a number" {
  expect Ruler([0.5, 1.5]).node_at(span(0, 2), each(2.0, 1e30, F64.infinity(), F64.nan())) is none
}
