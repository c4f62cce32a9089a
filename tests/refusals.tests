// The words that a refused call fails with, and the calls that panic.

import planted { Edge, Model, Pieces, Problem }
import random
import sim
import tasks

fn refusal_of(make_model: fn() -> Model fails Problem) -> Text? {
  _ = make_model() catch problem { return "{problem}" }
  none
}

test "a refused model says why" {
  expect refusal_of(() => planted.communities([3, -1], 0.5, 0.5))
    == "a count can't be negative, but one is -1"
  expect refusal_of(() => planted.communities([3, 2], within: 1.5, between: 0.5))
    == "a chance has to be from 0 to 1, but one is 1.5"
  expect refusal_of(() => planted.hubs(5, links: 5))
    == "links has to be from 1 to one fewer than the nodes, not 5"
}

test "refused weights say why" {
  model = planted.communities([2, 1], 0.5, 0.5)
  expect refusal_of(() => model.with_weights([1.0, 1.0]))
    == "there has to be one weight for each node, so 3 and not 2"
  expect refusal_of(() => model.with_weights([1.0, -2.5, 1.0]))
    == "a weight has to be finite and above 0, but node 1's is -2.5"
}

test "a matrix is refused even if two chances differ only by rounding" {
  chances: List<List<F64>> = [[0.5, 0.3], [0.30000000000000004, 0.5]]
  expect refusal_of(() => planted.communities_by_matrix([2, 2], chances))
    == "chances[0][1] has to equal chances[1][0]"
}

test "hubs and rings refuse even an empty list of weights" {
  model = each(planted.ring(0, reach: 1, shortcut_chance: 0.0), planted.hubs(5, links: 2))
  expect refusal_of(() => model.with_weights([]))
    == "only communities can have weights, and not hubs or a ring"
}

type Call = community | weight | expected_edges | connecting_edges | drawn_number | add | edge

// Makes the call for communities of the sizes [3, 2], with a number that the compiler can't know.
fn Call.make(self, number: Int) {
  model = planted.communities([3, 2], within: 1.0, between: 0.0) catch _ { return }
  var rng = random.new(1), pieces = Pieces.new(5)
  match self {
    :community => _ = model.community_of(number)
    :weight => _ = model.scaled_weight_of(number)
    :expected_edges => _ = model.expected_edges_between(0, number)
    :connecting_edges => _ = model.connecting_edges(Pieces.new(number), edit rng)
    :drawn_number => _ = model.generate(edit rng).drawn_number_of(number)
    :add => pieces.add(Edge { low: 0, high: u32(number), kind: :within })
    :edge => _ = Edge { low: 2, high: u32(number), kind: :within }
  }
}

test "a missing node or community, pieces of another size and a node's edge to itself all panic" {
  sim.allow_panics(1)
  (call, right, wrong) = each(
    (Call.community, 4, 5),
    (Call.weight, 0, -1),
    (Call.expected_edges, 1, 2),
    (Call.connecting_edges, 5, 4),
    (Call.drawn_number, 4, 5),
    (Call.add, 4, 5),
    (Call.edge, 3, 2),
  )

  call.make(right)
  expect tasks.isolated(() => call.make(wrong)) fails _
}
