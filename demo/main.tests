import system { FakeStdout }

test "the demo scores each algorithm against the planted truth" {
  var stdout = FakeStdout.new()
  expect (with Console = edit stdout, Log = system.FakeLog.new() { main() }) == 0
  expect stdout.out.utf8_lossy().lines() == [
    "Communities: 3297 edges, 3153 expected",
    "  2 edges were added to connect 3 pieces",
    "  label propagation got 850 of 1000 labels right",
    "Hubs: 2994 edges, and node 2 has 82 of them",
    "  6 of the 10 best-linked nodes were among the first 10",
    "Ring: 3497 edges, of which 497 are shortcuts",
    "  looking for edges in no triangle found 488 of those",
  ]
}
