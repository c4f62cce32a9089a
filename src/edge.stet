// Nodes and edges. A network's nodes are numbered from 0.

// Node numbers fit in 32 signed bits, as most graph tools expect, and so a count of pairs of nodes
// fits in an Int.
pub const max_nodes = 2_147_483_647

pub type NodeCount = Int where 0 <= it <= max_nodes

// How likely a pair of nodes is to be linked.
pub type Chance = F64 where 0.0 <= it <= 1.0

// Says why an edge is there.
pub type Kind =
  | within    // It was drawn between two members of one community.
  | between   // It was drawn between members of different communities.
  | neighbor  // It joins two nodes that are within reach of each other on a ring.
  | shortcut  // It was drawn between two nodes of a ring that aren't.
  | founding  // It joins two of the nodes that a growing network starts with.
  | attached  // One of its nodes picked the other on arriving in a growing network.
  | added     // It wasn't drawn from the model, but was added to connect the network.

// An edge has no direction, so its smaller node always comes first.
pub data Edge { low: u32, high: u32, kind: Kind } where low < high

// Two different nodes, whether or not they're linked.
pub data Pair { low: u32, high: u32 } where low < high

// Edges of one kind that were worked out together. Each used one number, unless they're certain.
pub data Run { size: Size = 0, kind: Kind = :within, is_certain: Bool = false }

// A run keeps each edge's two ends in one word.
pub inline fn pack(low: u32, high: u32) -> u64 {
  claim result == low + (Int(high) << 32)

  u64(low) | (u64(high) << 32)
}

pub inline fn low_end(ends: u64) -> u32 { u32.wrap(ends) }

pub inline fn high_end(ends: u64) -> u32 { u32(ends >> 32) }

pub inline fn unpack(ends: u64, kind: Kind) -> Edge {
  proved require is_packed_pair(ends)

  // This can't happen. But an importer's release would refuse the guard that `Edge` puts here.
  if low_end(ends) >= high_end(ends) { panic("a run's ends are in order") }
  Edge { low: low_end(ends), high: high_end(ends), kind }
}

// Whether a word has two different nodes, with the smaller in its low half.
pub spec fn is_packed_pair(ends: u64) -> Bool { low_end(ends) < high_end(ends) }

pub spec fn pair_in(ends: u64) -> Pair {
  if is_packed_pair(ends) {
    Pair { low: low_end(ends), high: high_end(ends) }
  } else {
    Pair { low: 0, high: 1 }
  }
}

pub spec fn edge_in(ends: u64, kind: Kind) -> Edge {
  Edge { low: pair_in(ends).low, high: pair_in(ends).high, kind }
}

// Whether this word has the edge's ends.
pub spec fn Edge.is_packed_in(self, ends: u64) -> Bool {
  @low == low_end(ends) and @high == high_end(ends)
}

// Whether `after` is `before` and then the run, whose edges are at the start of `ends`.
pub spec fn Run.extends(self, before: [Edge], after: [Edge], ends: [u64]) -> Bool {
  @size <= ends.size
    and after.size == before.size + @size
    and before.is_prefix_of(after)
    and every i in before.size..after.size {
      after[i].is_packed_in(ends[i - before.size]) and after[i].kind == @kind
    }
}

pub spec fn Edge.pair(self) -> Pair { Pair { low: @low, high: @high } }

pub spec fn has_edge(edges: [Edge], pair: Pair) -> Bool {
  any edge in edges { edge.pair() == pair }
}

pub spec fn has_no_repeats(edges: [Edge]) -> Bool {
  every j in 0..edges.size {
    every i in 0..j { edges[i].pair() != edges[j].pair() }
  }
}

pub spec fn without_additions(edges: [Edge]) -> [Edge] { edges.filter(edge => edge.kind != :added) }

pub spec fn degree_in(edges: [Edge], node: Int) -> Int {
  edges.count(edge => edge.low == node or edge.high == node)
}
