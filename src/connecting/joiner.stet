// Adds edges to a network one at a time, and only ever between two different pieces.

import ../communities { Communities }
import ../connectivity { is_coloring }
import ../edge { Edge, NodeCount, has_no_repeats }
import ../forest { Forest, node_0_is_counted }
import ../pairs { Span }
import ../source { below }

// `numbers` has a random number for each edge that it takes to make one piece of `start`.
pub type Joiner {
  pub readonly forest: Forest,
  numbers: List<u64>,
  pub readonly added: List<Edge>,
  pub readonly start: ProofOnly<Forest>,
}
  claim @forest.node_count() == @start.node_count()
  claim @forest.count + @added.size == @start.count == @numbers.size + 1
  claim has_no_repeats(@added) and every edge in @added {
    edge.high < @start.node_count()
      and edge.kind == :added
      and not @start.are_joined(edge.low, edge.high)
  }
  claim every colors: List<Int> {
    @forest.fits(colors)
      == (@start.fits(colors) and is_coloring(@start.node_count(), @added, colors))
  }

pub fn Joiner.new(take forest: Forest, take numbers: List<u64>) -> Joiner {
  proved require numbers.size == forest.count - 1
  claim identical(result.start, old forest) and result.added.is_empty()

  var added = List<Edge>()
  added.reserve_exact(numbers.size)
  spec start = forest
  Joiner { forest, numbers, added, start: proof_only(start) }
}

// Adds an edge from the node to a random one of the hosts, unless it's in their piece already.
// `anchor` is any node of that piece. It's likelier to be in the cache than a random host is.
pub inline fn Joiner.join(edit self, node: u32, hosts: Span, anchor: u32) {
  proved require node < @forest.node_count() and hosts.size() > 0 and @forest.holds(hosts, anchor)
  claim @extends(old self) and @forest.are_joined(anchor, node)
  claim every at in (old @added).size..@added.size { joins(@added[at], node, hosts) }

  pieces_before = @forest.count
  _ = @forest.link(anchor, node)
  if @forest.count == pieces_before { return }

  proof node_0_is_counted(@forest)
  host = u32(hosts.start + below(@numbers[@added.size], hosts.size()))
  prove not (old @forest).are_joined(host, node) and not (old @forest).are_joined(node, host)
  prove every edge in @added { (old @forest).are_joined(edge.low, edge.high) }
  @added.push(Edge { low: min(host, node), high: max(host, node), kind: :added })
}

// Returns the first of these nodes that isn't in the anchor's piece, or else their end.
pub inline fn Joiner.first_apart(edit self, nodes: Span, anchor: u32) -> NodeCount {
  proved require nodes.end <= @forest.node_count() and anchor < @forest.node_count()
  claim @extends(old self) and @added == old @added
  claim nodes.start <= result <= nodes.end
    and (result > anchor or result == nodes.end or nodes.start != anchor)
  claim @forest.holds(Span { start: nodes.start, end: result }, anchor)

  @forest.first_apart(nodes, anchor)
}

// Makes one piece of these nodes, by joining each that needs it to a random earlier one.
pub fn Joiner.join_all(edit self, nodes: Span) {
  proved require nodes.start < nodes.end <= @forest.node_count()
  claim @extends(old self) and @forest.holds(nodes, nodes.start)
  claim every at in (old @added).size..@added.size { is_among(@added[at], nodes) }

  anchor = u32(nodes.start)
  var done = nodes.start + 1
  while done < nodes.end {
    invariant nodes.start < done <= nodes.end and @extends(old self)

    // The nodes that are done make one piece, so any of them can be the next one's host.
    invariant @forest.holds(Span { start: nodes.start, end: done }, anchor)

    node = @first_apart(Span { start: done, end: nodes.end }, anchor)
    if node == nodes.end { return }
    @join(u32(node), Span { start: nodes.start, end: node }, anchor)
    done = node + 1
  }
}

// Whether this has only added edges since `before`.
pub spec fn Joiner.extends(self, before: Joiner) -> Bool {
  identical(@start, before.start)
    and before.added.is_prefix_of(@added)
    and every colors: List<Int> {
      if @forest.fits(colors) { before.forest.fits(colors) }
    }
}

// Whether the edge joins the node to one of the hosts.
pub spec fn joins(edge: Edge, node: Int, hosts: Span) -> Bool {
  (edge.high == node and hosts.start <= edge.low < hosts.end)
    or (edge.low == node and hosts.start <= edge.high < hosts.end)
}

pub spec fn is_among(edge: Edge, nodes: Span) -> Bool {
  nodes.start <= edge.low and edge.high < nodes.end
}

// Whether the joiner is for this model's nodes, and has added no pair whose chance is zero.
pub spec fn Joiner.adds_only_links(self, model: Communities) -> Bool {
  @forest.node_count() == model.node_count()
    and every edge in @added { model.can_link(edge.low, edge.high) }
}
