# planted

A Stet package that generates large sparse random graphs whose structure you already know: communities, hubs or ring neighborhoods. Use it to test a graph algorithm against the truth. It jumps over absent edges, so you pay only for those that are there.

Add it to a project with `stet add PATH/TO/THIS/FOLDER graphs/planted`, and then:

```stet
import graphs/planted
import random

fn main() {
  model = planted.communities([600, 400], within: 0.01, between: 0.0005)
  var rng = random.new(7)
  var network = model.generate(edit rng)
  Console.print("{network.edges.size} edges drawn, {model.expected_edges().round()} expected")

  network.connect(edit rng)  // This is optional.
  labels = model.labels()
  for edge in network.edges {
    if edge.kind == :added { Console.print("added {edge.low}-{edge.high} in {labels[edge.high]}") }
  }
}
```

demo/main.stet scores three small algorithms against the planted truth.

## Models

Nodes are numbered from 0, and there can be up to 2^31 - 1. Edges have no direction, and are an `Edge { low, high, kind }`. A call whose numbers make no model fails with a `Problem` that says why.

| Call | What it plants | Edge kinds |
|-|-|-|
| `communities(sizes, within, between)` | Communities, with one link chance inside them and another between them | `:within`, `:between` |
| `communities_by_matrix(sizes, chances)` | The same, with a chance for each two communities, in a symmetric matrix | `:within`, `:between` |
| `hubs(node_count, links)` | Nodes 0 to `links` all linked, and then each later node linking to `links` earlier ones, picked in proportion to their degrees | `:founding`, `:attached` |
| `ring(node_count, reach, shortcut_chance)` | A circle with each node linked to the `reach` nearest on either side. Each other *pair* gets a shortcut with that chance, so `2.0 / F64(node_count)` gives about one for each node | `:neighbor`, `:shortcut` |

| For | Call |
|-|-|
| Labels | `model.labels()`, `model.community_of(node)`, `model.community_count()`. Hubs and rings are one community |
| Expected counts of drawn edges | `model.expected_edges()`, `model.expected_edges_of(kind)`, `model.expected_edges_between(a, b)` |
| What was drawn | `network.edges`, `network.count_of(kind)`, `network.degrees()`, `network.piece_count()` |
| One connected piece | `network.connect(edit rng)`, which appends edges of the kind `:added` |

Node numbers follow the structure: communities are runs of numbers, a ring is in order, and hubs tend to be low. If your algorithm could profit from that, rename the nodes and shuffle the edges first.

## Streaming, and your own random numbers

A stream gives one edge at a time. Wherever a `random.Rng` goes, so can any `Source` of 64 random bits.

```stet
import graphs/planted { Pieces, Source }

type SystemRandom {}

SystemRandom is Source {
  fn bits(edit self) -> u64 { Random.bytes(8).load_le64(0) }
}

fn main() {
  model = planted.communities(List.filled(100, 1000), within: 0.003, between: 1e-6)
  var source = SystemRandom {}, stream = model.stream(), pieces = Pieces.new(model.node_count())
  while stream.next(edit source) is some(edge) {
    Console.print("{edge.low} {edge.high} {edge.kind}")
    pieces.add(edge)  // This is only needed for connecting.
  }

  for edge in model.connecting_edges(pieces, edit source) {
    Console.print("{edge.low} {edge.high} {edge.kind}")
  }
}
```

A stream of communities or a ring keeps nothing for each node or edge. One of hubs keeps 4 bytes for each of both, `Pieces` keeps 4 bytes a node, and a `Network` 12 bytes an edge. With ten million nodes, one core streamed 50 million edges in 1 s for a ring, 2 s for communities and 4 s for hubs (test/large.stet).

## What's proved

These hold whatever numbers the source supplies. The first four are in proved.stet, and the last two in planted.stet.

- No drawn edge is repeated, joins a node to itself or names a node that isn't there.
- Communities with a link chance of zero get no drawn edges between them, and a chance of one gives them all. That goes for the inside of a community and for a ring's shortcuts too. A ring has all of its neighbor edges, and the founders of a hub network are all linked.
- The labels of communities follow the sizes that you gave, and each drawn edge has the right kind.
- A model is refused exactly when its numbers are invalid.
- `connect` keeps the drawn edges, leaves one piece, repeats no edge, and adds exactly one fewer edge than there were pieces, each marked `:added`. `piece_count` is right.
- No index or sum in the package can panic. Passing it a node or a community that isn't there, or the `Pieces` of another size of network, is checked on every call, and panics.

## What's only tested

- That edges come with the right probabilities, by comparing frequencies with chances that are worked out the slow way.
- The expected counts, `degrees` and `count_of`, and that each newcomer to a hub network makes exactly `links` edges.
- That the same numbers give the same network, streamed or whole, and that additions stay in their community where they can.
- That generating ends, even on a source that's stuck on one number, and how few random numbers it takes.
