// The models that the tests of several files are run on.

import planted { Model }
import sim
import ./plain { Recipe }

pub fn model_of(recipe: Recipe) -> Model {
  match recipe {
    :two_chances(sizes, within, between) => planted.communities(sizes, within, between)
    :matrix(sizes, chances) => planted.communities_by_matrix(sizes, chances)
    :hubs(node_count, links) => planted.hubs(node_count, links)
    :ring(node_count, reach, chance) => planted.ring(node_count, reach, chance)
  }
}

// One model of each kind. Each has so many networks that none is ever drawn twice.
pub fn varied_models() -> List<Model> {
  [
    planted.communities([30, 20], within: 0.3, between: 0.02),
    planted.hubs(50, links: 3),
    planted.ring(50, reach: 2, shortcut_chance: 0.05),
  ]
}

pub fn small_models() -> List<Model> {
  varied_models() + [
    planted.communities([1], within: 0.5, between: 0.5),
    planted.communities([9, 0, 12, 1, 8], within: 0.15, between: 0.01),
    planted.communities([4, 4, 4], within: 1.0, between: 0.0),
    planted.communities([8, 8], within: 0.0, between: 0.1),
    planted.communities([3, 2], within: 0.5, between: 0.2).with_weights([1.0, 5.0, 1.0, 2.0, 9.0]),
    planted.communities_by_matrix([4, 5], [[0.0, 0.2], [0.2, 1.0]]),
    planted.hubs(12, links: 1),
    planted.hubs(12, links: 2),
    planted.ring(30, reach: 0, shortcut_chance: 0.04),
    planted.ring(12, reach: 1, shortcut_chance: 0.0),
    planted.ring(20, reach: 2, shortcut_chance: 0.1),
  ]
}

// Asks `chance_of` once for each two communities, with the lower first.
pub fn symmetric(count: Int, chance_of: fn(Int, Int) -> F64) -> List<List<F64>> {
  lower = List.filled_by(count, b => List.filled_by(b + 1, a => chance_of(a, b)))
  List.filled_by(count, a => List.filled_by(count, b => lower[max(a, b)][min(a, b)]))
}

// A matrix with chances of many sizes, including 0 and 1.
pub fn mixed_chances(count: Int) -> List<List<F64>> {
  mixed = [0.0, 0.002, 0.03, 1.0, 1e-9, 0.01, 0.005]
  symmetric(count, (a, b) => mixed[(a * b + a + b) % 7])
}

// Returns 0, or a chance that's at least `least`.
pub fn any_chance(least: F64 = 0.0) -> F64 {
  chances = [0.0, 1.0, 0.5, 0.999, 0.3, 0.1, 0.02, 1e-4, 1e-13, 1e-300]
  sim.one_of(chances.filter(chance => chance == 0.0 or chance >= least))
}

fn communities_of(sizes: [Int], has_matrix: Bool, next_chance: fn() -> F64) -> Recipe {
  if has_matrix {
    :matrix(sizes, symmetric(sizes.size, (_, _) => next_chance()))
  } else {
    :two_chances(sizes, next_chance(), next_chance())
  }
}

// Returns a small model of any kind.
pub fn any_recipe() -> Recipe {
  sizes = List.filled_by(Sim.below(6), _ => sim.one_of([0, 1, 2, Sim.below(8), Sim.below(40)]))
  match Sim.below(4) {
    0 | 1 => communities_of(sizes, has_matrix: Sim.below(2) == 1, () => any_chance())
    2 => {
      links = 1 + Sim.below(sim.one_of([3, 40]))
      :hubs(links + 1 + Sim.below(60), links)
    }
    else => :ring(Sim.below(70), Sim.below(sim.one_of([3, 40])), any_chance())
  }
}

// Returns small communities to give weights to. The last has two nodes or more, so that their
// weights can differ, and no chance is so small that a light pair's would underflow.
pub fn any_weighted_recipe() -> Recipe {
  var sizes = List.filled_by(Sim.below(5), _ => sim.one_of([0, 1, 2, Sim.below(30)]))
  sizes.push(2 + Sim.below(30))
  communities_of(sizes, has_matrix: Sim.below(2) == 1, () => any_chance(least: 1e-13))
}

// This is above zero, but draws nothing in a small network.
pub const tiny = 1e-15

// Returns small communities, many of whose chances may be zero.
pub fn any_communities() -> Recipe {
  sizes = List.filled_by(Sim.below(8), _ => sim.one_of([0, 1, 1, 2, 3, Sim.below(12)]))
  has_matrix = Sim.below(12) != 0
  zeros = List.filled(if has_matrix { Sim.below(11) } else { 2 }, 0.0)
  communities_of(sizes, has_matrix, () => sim.one_of(zeros + [tiny, tiny, 0.1, 1.0]))
}
