// Why a model or its weights were refused.

import ./edge { Chance, NodeCount, max_nodes }

pub type Problem =
  | negative_count(Int)
  | too_many_nodes
  | not_a_chance(F64)
  | wrong_matrix_size
  | not_symmetric(Int, Int)  // It holds the two communities that disagree.
  | links_out_of_range(Int)
  | weights_need_communities
  | wrong_weight_count(Int, Int)  // It holds the number of weights, and the number of nodes.
  | not_a_weight(Int, F64)        // It holds the node, and what it was given.
  | exponent_out_of_range(F64)
  | top_out_of_range(F64)

pub Problem is Shown {
  fn text(self) -> Text {
    match self {
      :negative_count(count) => "a count can't be negative, but one is {count}"
      :too_many_nodes => "a network can have at most {max_nodes} nodes"
      :not_a_chance(number) => "a chance has to be from 0 to 1, but one is {number}"
      :wrong_matrix_size => "the chances need a row and a column for each community"
      :not_symmetric(a, b) => "chances[{a}][{b}] has to equal chances[{b}][{a}]"
      :links_out_of_range(links) =>
        "links has to be from 1 to one fewer than the nodes, not {links}"
      :weights_need_communities => "only communities can have weights, and not hubs or a ring"
      :wrong_weight_count(count, node_count) =>
        "there has to be one weight for each node, so {node_count} and not {count}"
      :not_a_weight(node, number) =>
        "a weight has to be finite and above 0, but node {node}'s is {number}"
      :exponent_out_of_range(exponent) =>
        "a power law's exponent has to be finite and above 1, not {exponent}"
      :top_out_of_range(top) => "a power law's top has to be finite and at least 1, not {top}"
    }
  }
}

pub fn checked_node_count(count: Int) -> NodeCount fails Problem {
  if count < 0 { fail :negative_count(count) }
  NodeCount.of(count) else fail :too_many_nodes
}

pub fn checked_chance(number: F64) -> Chance fails Problem {
  Chance.of(number) else fail :not_a_chance(number)
}
