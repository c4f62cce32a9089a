// These calls try the claims in proved.stet that are only tested.

import random
import sim
import ./tests/helpers { Repeating }

fn any_chance() -> F64 { sim.one_of([0.0, 0.3, 1.0]) }

test "the claims about drawn edges hold for small networks" (numbers: List<u64>) {
  var source = Repeating { numbers }
  sizes = List.filled_by(2, _ => Sim.below(4))
  expect two_chances(sizes, any_chance(), any_chance(), edit source).size <= 15

  between = any_chance()
  chances: List<List<F64>> = [[any_chance(), between], [between, any_chance()]]
  expect matrix(sizes, chances, edit source).size <= 15
  expect ring(Sim.below(7), Sim.below(4), any_chance(), edit source).size <= 15
  expect hubs(6, 1 + Sim.below(5), edit source).size <= 15
}
