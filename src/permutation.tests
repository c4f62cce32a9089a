import random
import ../tests/helpers { Repeating, is_likely }

test "shuffling keeps every item, and takes one number for each but one" (
  items: List<u8>,
  numbers: List<u64>,
) {
  var shuffled = copy items, source = Repeating { numbers }
  shuffle_items(edit shuffled, edit source)
  expect shuffled.sorted() == items.sorted() and source.used == max(items.size - 1, 0)
}

test "each order of five items is as likely" {
  var rng = random.new(1), seen = Map<List<Int>, Int>()
  for _ in 0..60_000 {
    var items: List<Int> = [0, 1, 2, 3, 4]
    shuffle_items(edit items, edit rng)
    seen.increment(items)
  }

  expect seen.size == 120 and seen.all((_, count) => is_likely(count, 60_000, 1.0 / 120.0))
}

test "a permutation leads there and back" (node_count: u8, numbers: List<u64>) {
  var source = Repeating { numbers }
  permutation = Permutation.random(node_count, edit source)
  nodes = List.filled_by(node_count, node => u32(node))
  expect permutation.to_new.map(number => permutation.to_drawn[number]) == nodes
  expect permutation.to_drawn.map(number => permutation.to_new[number]) == nodes
}

test "a renumbered edge keeps its kind, and has its lower end first" {
  var edges = [Edge { low: 0, high: 1, kind: :within }, Edge { low: 1, high: 2, kind: :added }]
  renumber(edit edges, [2, 0, 1])
  expect edges == [Edge { low: 0, high: 2, kind: :within }, Edge { low: 0, high: 1, kind: :added }]
}
