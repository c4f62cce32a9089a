import ./edge { max_nodes }

fn listed(pairs: Pairs) -> List<(u32, u32)> {
  List.filled_by(pairs.size(), i => (pairs.at(i).low, pairs.at(i).high))
}

test "a span's pairs are each numbered once" {
  span = Span { start: 3, end: 3 + each(0..12) }
  var expected = List<(u32, u32)>()
  for low in span.start..span.end {
    for high in low + 1..span.end { expected.push((u32(low), u32(high))) }
  }

  expect listed(:among(span)).sorted() == expected
}

test "a grid's pairs are each numbered once" {
  lows = Span { start: 1, end: 1 + each(0..4) }
  highs = Span { start: 4, end: 4 + each(0..4) }
  var expected = List<(u32, u32)>()
  for low in lows.start..lows.end {
    for high in highs.start..highs.end { expected.push((u32(low), u32(high))) }
  }

  expect listed(:across(Grid { lows, highs })).sorted() == expected
}

test "the nearest pairs of a circle come first" {
  expect listed(:among(Span { start: 0, end: 4 }))
    == [(0, 1), (1, 2), (2, 3), (0, 3), (0, 2), (1, 3)]
}

test "the last pair of the largest network is found exactly" {
  pairs = Pairs.among(Span { start: 0, end: max_nodes })
  expect pairs.size() == 2_305_843_005_992_468_481
  expect pairs.at(pairs.size() - 1) == Pair { low: 1_073_741_822, high: 2_147_483_646 }
}
