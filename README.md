# planted

A Stet package that generates large sparse random graphs whose structure you already know: communities, hubs or ring neighborhoods. Use it to test a graph algorithm against the truth. It jumps over absent edges, so you pay only for those that are there.

Add it to a project with `stet add PATH/TO/THIS/FOLDER graphs/planted`, and then:

```stet
import graphs/planted
import random

fn main() {
  model = planted.communities([600, 400], within: 0.01, between: 0.0005)
  var rng = random.new(7)
  var network = model.generate(edit rng)
  Console.print("{network.edges.size} edges drawn, {model.expected_edges().round()} expected")

  network.connect(edit rng)  // This is optional.
  labels = model.labels()
  for edge in network.edges {
    if edge.kind == :added { Console.print("added {edge.low}-{edge.high} in {labels[edge.high]}") }
  }
}
```

demo/main.stet scores three small algorithms against the planted truth.

## Models

Nodes are numbered from 0, and there can be up to 2^31 - 1. Edges have no direction, and are an `Edge { low, high, kind }`. A call whose numbers make no model fails with a `Problem` that says why.

| Call | What it plants | Edge kinds |
|-|-|-|
| `communities(sizes, within, between)` | Communities, with one link chance inside them and another between them | `:within`, `:between` |
| `communities_by_matrix(sizes, chances)` | The same, with a chance for each two communities, in a symmetric matrix | `:within`, `:between` |
| `hubs(node_count, links)` | Nodes 0 to `links` all linked, and then each later node linking to `links` earlier ones, picked in proportion to their degrees | `:founding`, `:attached` |
| `ring(node_count, reach, shortcut_chance)` | A circle with each node linked to the `reach` nearest on either side. Each other *pair* gets a shortcut with that chance, so `2.0 / F64(node_count)` gives about one for each node | `:neighbor`, `:shortcut` |

| For | Call |
|-|-|
| Labels | `model.labels()`, `model.community_of(node)`, `model.community_count()`. Hubs and rings are one community |
| Expected counts of drawn edges | `model.expected_edges()`, `model.expected_edges_of(kind)`, `model.expected_edges_between(a, b)` |
| What was drawn | `network.edges`, `network.count_of(kind)`, `network.degrees()`, `network.piece_count()` |
| One connected piece | `network.connect(edit rng)`, which appends edges of the kind `:added` |

Node numbers follow the structure: communities are runs of numbers, a ring is in order, and hubs tend to be low. If your algorithm could profit from that, rename the nodes and shuffle the edges first.

## Streaming, and your own random numbers

A stream gives one edge at a time. Wherever a `random.Rng` goes, so can any `Source` of 64 random bits.

```stet
import graphs/planted { Pieces, Source }

type SystemRandom {}

SystemRandom is Source {
  fn bits(edit self) -> u64 { Random.bytes(8).load_le64(0) }
}

fn main() {
  model = planted.communities(List.filled(100, 1000), within: 0.003, between: 1e-6)
  var source = SystemRandom {}, stream = model.stream(), pieces = Pieces.new(model.node_count())
  while stream.next(edit source) is some(edge) {
    Console.print("{edge.low} {edge.high} {edge.kind}")
    pieces.add(edge)  // This is only needed for connecting.
  }

  for edge in model.connecting_edges(pieces, edit source) {
    Console.print("{edge.low} {edge.high} {edge.kind}")
  }
}
```

A stream takes each number from the source as it gives that number's edge, so you can use the same source for other things in between.

## Speed and memory

A `random.Rng` is the fastest source by far, since the package can work out its numbers ahead, in vectors. A stream only gains from that while nothing else takes numbers from the generator, so give your own work a second one.

bench/main.stet draws five networks of 10 million nodes and 50 million edges. On four cores of a shared machine, it took under 6 s and 632 MiB in all:

| In seconds | Streamed, with `Pieces` | `generate` | `connect` | `degrees` |
|-|-|-|-|-|
| Communities | 0.7 to 0.8 | 0.2 | 0.1 to 0.2 | 0.07 |
| Hubs | 0.6 | 0.5 | 0 | 0.08 |
| Ring | 0.2 | 0.13 | 0 | 0.04 |

A stream uses one core. For a large network, `generate`, `connect`, `piece_count`, `degrees` and `labels` use several, and give the same answers on any number of them.

A long stream keeps about 130 KB, and one of hubs also keeps 4 bytes an edge. `Pieces` keeps up to 5 bytes a node, and a `Network` 9 bytes an edge.

## What's proved

These hold whatever numbers the source supplies. The first three are in proved.stet, and the last in planted.stet.

- The labels of communities follow the sizes that you gave.
- A model is refused exactly when its numbers are invalid.
- If you give a network's edges to a `Pieces`, then `connecting_edges` leaves it in one piece, repeats no edge, and returns exactly one fewer edge than there were pieces, each marked `:added`.
- `connect` keeps the drawn edges, and only appends edges that are marked `:added`. Which ones it appends is only tested.

Drawing communities or a ring one edge at a time is also proved to repeat no pair, to give each edge the right kind, and to be exact for chances of 0 and 1. But a large network's edges are mostly drawn in runs, which aren't proved, so for a stream or a whole network those rules are only tested.

## What's only tested

- That every edge, label, degree and piece count is the same as in a plain version of the package (tests/plain.tests), and that the same numbers are taken from the source. So the same numbers give the same network, streamed or whole.
- That no drawn edge is repeated, joins a node to itself or names a node that isn't there, and that each has the right kind.
- That communities with a link chance of zero get no drawn edges between them, and a chance of one gives them all. That goes for the inside of a community and for a ring's shortcuts too. A ring has all of its neighbor edges, and the founders of a hub network are all linked.
- That `connect` leaves one piece, repeats no edge and adds exactly one fewer edge than there were pieces, and that `piece_count` is right.
- That edges come with the right probabilities, by comparing frequencies with chances that are worked out the slow way.
- The expected counts and `count_of`, that each newcomer to a hub network makes exactly `links` edges, and that additions stay in their community where they can.
- That generating ends, even on a source that's stuck on one number, and how few random numbers it takes.
- That nothing panics. Indexes and sums that aren't proved safe are checked as the code runs. Passing the package a node or a community that isn't there, or the `Pieces` of another size of network, is checked on every call, and panics.
