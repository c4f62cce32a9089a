# planted

planted is a Stet package for testing graph algorithms. It generates large sparse random networks whose structure you already know, such as communities, hubs or ring neighborhoods, and gives you that truth to score an algorithm against. It jumps over absent edges, so you pay only for those that are there.

Start with the example below, and read the [warnings](#warnings) before you trust a score. The [limits](#limits), and [what's proved](#whats-proved) and [only tested](#whats-only-tested), are at the end.

## Plant, shuffle and score

Make a project, and add the package to it:

```sh
stet new trial tool empty
cd trial
stet add PATH/TO/THIS/FOLDER graphs/planted
```

Put this in src/main.stet. It plants four communities, shuffles the network so that its numbers don't give them away, and scores an algorithm that tries to find them.

```stet
import graphs/planted { Edge }
import random

fn main() {
  model = planted.communities([250, 250, 250, 250], within: 0.03, between: 0.002)
  var rng = random.new(7), network = model.generate(edit rng)
  network.connect(edit rng)  // This is optional.
  network.shuffle(edit rng)
  Console.print("{network.edges.size} edges, and {model.expected_edges().round()} expected")

  // The algorithm is told the communities of the first 100 nodes, and has to find the rest.
  truth = network.labels()
  guesses = follow_neighbors(truth.size, network.edges, known: truth[..100])
  var right = 0
  for node in 100..truth.size {
    if guesses[node] == truth[node] { right += 1 }
  }

  Console.print("{right} of {truth.size - 100} guesses are right")
}

// In each of ten rounds, each node takes the commonest guess among its neighbors.
fn follow_neighbors(node_count: Size, edges: [Edge], known: [Size]) -> List<Size?> {
  var guesses: List<Size?> = List.filled_by(node_count, node => known.get(node))
  for _ in 0..10 {
    var heard = List.filled(node_count, List<Size>())
    for edge in edges {
      if guesses[edge.low] is some(guess) { heard[edge.high].push(guess) }
      if guesses[edge.high] is some(guess) { heard[edge.low].push(guess) }
    }

    for node in known.size..node_count {
      guesses[node] = heard[node].max_by(guess => heard[node].count(other => other == guess))
    }
  }

  guesses
}
```

`stet run` then prints:

```text
4542 edges, and 4485 expected
893 of 900 guesses are right
```

demo/main.stet scores three more algorithms. The demo's networks aren't shuffled.

## Models and calls

Nodes are numbered from 0. An edge has no direction, and is an `Edge { low, high, kind }`. A call whose numbers make no model fails with a `Problem` that says why.

| Model | What it plants | Edge kinds |
|-|-|-|
| `communities(sizes, within, between)` | Communities, with one link chance inside them and another between them | `:within`, `:between` |
| `communities_by_matrix(sizes, chances)` | The same, with a symmetric matrix of chances | `:within`, `:between` |
| `hubs(node_count, links)` | Nodes 0 to `links` all linked, and then each later node linking to `links` earlier ones, picked in proportion to their degrees | `:founding`, `:attached` |
| `ring(node_count, reach, shortcut_chance)` | A circle with each node linked to the `reach` nearest on either side. Each other *pair* gets a shortcut with that chance, so `2.0 / F64(node_count)` gives about one for each node | `:neighbor`, `:shortcut` |

| For | Call |
|-|-|
| A network | `model.generate(edit rng)`, `network.connect(edit rng)`, `network.shuffle(edit rng)` |
| What it has | `network.edges`, `network.count_of(kind)`, `network.degrees()`, `network.piece_count()` |
| Its truth | `network.labels()`, `network.drawn_number_of(node)`, `network.model` |
| The model's communities, of which hubs and rings have one | `model.labels()`, `model.community_of(node)`, `model.community_count()` |
| Expected counts, which leave out additions | `model.expected_edges()`, `model.expected_edges_of(kind)`, `model.expected_edges_between(a, b)` |

**Shuffling** gives the nodes new numbers, and puts the edges in a random order. Every numbering and every order is equally likely. `drawn_number_of` gives the number that a node was drawn with, such as its place on a ring, however often you've shuffled.

**Connecting** leaves one piece, by appending edges of the kind `:added`. It joins a pair whose chance is zero only where there's no other way, and any chance above zero will do, whatever the weights. It adds few edges between communities, and then spreads the additions over random nodes.

### Communities with hubs

Give communities one weight for each node, and the heavy nodes become hubs.

```stet
import graphs/planted
import random

fn main() {
  var rng = random.new(7)
  weights = planted.power_law_weights(100_000, exponent: 2.5, top: 1000.0, edit rng)
  even = planted.communities(List.filled(10, 10_000), within: 0.0016, between: 0.00004)
  model = even.with_weights(weights)
  network = model.generate(edit rng)
  Console.print("{network.edges.size} edges drawn, {model.expected_edges().round()} expected")

  for node, degree in network.degrees() {
    if degree > 2000 {
      weight = model.scaled_weight_of(node).round()
      Console.print("{node} in {model.community_of(node)}: weight {weight}, {degree} edges")
    }
  }
}
```

A weight is any finite number above zero. `with_weights` returns a new model, in which they replace any old ones and each community's are scaled to average 1. Two nodes whose scaled weights are a and b, and whose communities have the chance p, are linked with the chance 1 − (1 − p)^(a × b). `power_law_weights` draws weights from 1 to `top`, with a density in proportion to weight^−exponent. The exponent has to be above 1 and the top at least 1, both finite.

### Streams, and your own random numbers

A stream gives one edge at a time, and is never shuffled. Wherever a `random.Rng` goes, so can any `Source` of 64 random bits, and you can use it for other things between two edges.

```stet
import graphs/planted { Pieces, Source }

type SystemRandom {}

SystemRandom is Source {
  fn bits(edit self) -> u64 { Random.bytes(8).load_le64(0) }
}

fn main() {
  model = planted.communities(List.filled(100, 1000), within: 0.003, between: 1e-6)
  var source = SystemRandom {}, stream = model.stream(), pieces = Pieces.new(model.node_count())
  while stream.next(edit source) is some(edge) {
    Console.print("{edge.low} {edge.high} {edge.kind}")
    pieces.add(edge)  // This is only for connecting, which needs every edge.
  }

  for edge in model.connecting_edges(pieces, edit source) {
    Console.print("{edge.low} {edge.high} {edge.kind}")
  }
}
```

To make a source from a 32-bit generator, join two of its numbers:

```stet
import graphs/planted { Source }
import random

// This stands for your own 32-bit generator.
data Generator32 { rng: random.Rng }

fn Generator32.next(edit self) -> u32 { u32(@rng.next() >> 32) }

data Wide { generator: Generator32 }

Wide is Source {
  fn bits(edit self) -> u64 {
    high = u64(@generator.next())
    low = u64(@generator.next())
    (high << 32) | low
  }
}

fn main() {
  model = planted.communities([600, 400], within: 0.01, between: 0.0005)
  var source = Wide { generator: Generator32 { rng: random.new(7) } }
  network = model.generate(edit source)
  Console.print("{network.edges.size} edges drawn, {model.expected_edges().round()} expected")
}
```

## Warnings

- **Shuffle before you score.** As they're drawn, the nodes' numbers and the edges' order give the truth away. Shuffle last, since later additions stay at the end of the list. Each edge keeps its `kind`, so don't let your algorithm read that.
- **A model always goes by the drawn numbers.** After a shuffle, use `network.labels()` and `network.connect`, and pass a node through `drawn_number_of` before you ask a model about it. `network.model` then panics on `labels` and `connecting_edges`. But the model that you first made, and any that `with_weights` returns, still answer, and those answers don't fit the shuffled edges.
- **A `Pieces` needs every edge.** If you leave some out, you can get too many additions, and they can repeat drawn edges. Nothing warns you.
- **All 64 bits of a source have to be random.** With only the low 32, the last example's model draws 117 edges where 2,715 are expected, additions pile up, and a shuffle just moves the numbers along by one. Nothing warns you.

## Limits

- **Size.** A network can have up to 2^31 - 1 nodes. One that's too large for memory stops the program.
- **Tiny chances.** Below about 1e-15, the counts of edges are right, but some pairs are favored.
- **Extreme weights.** Weights up to 1e12 times apart are drawn fairly. A node whose scaled weight is below about 2e-19 gets no drawn edges, except at a chance of one.
- **The spread of additions** isn't the best possible:
  - The chances can force a hub, as the sizes `[1, 1000]` with `within: 0.0` do, or a long path, as a chain of communities does.
  - Where a few nodes are the only short way round, you get a little of both. Beside a forced hub, a small community can get more edges than it had to.
  - Communities whose own chance is above zero get no addition between them just to shorten a path. So if drawn edges link them into a chain, paths can be hundreds or thousands of steps. If no chance is zero, that can happen even where one community has drawn edges all along the chain.
- **Time.** On four cores, 10 million nodes and 50 million edges take under a second to draw and connect (bench/main.stet), a few seconds to shuffle, and about 16 s to draw with weights.
  - A `random.Rng` is the fastest source by far, so long as nothing else takes its numbers during a stream.
  - `connect` and `piece_count` take up to six times as long unless most nodes are in node 0's piece. Connecting after a shuffle also takes about as long again as the shuffle did.
  - With weights, each call for an expected count can take seconds if the matrix is large.
- **Memory.** A network takes 9 bytes an edge, and 8 more a node once it's shuffled. A stream takes about 130 KB, and for hubs 4 bytes an edge. Each also copies the model's sizes and matrix. Weights take 28 bytes a node, and a `Pieces` or connecting about 5, or more with many small communities or additions.

## What's proved

These rules hold for networks of any size, whatever weights and random numbers you supply, for each call that returns. The claims are in proved.stet and planted.stet.

- **Models.** A model is refused exactly when a size or a reach is negative, there are too many nodes, a chance isn't from 0 to 1, a matrix is the wrong size or isn't symmetric, or `links` isn't from 1 to one fewer than the nodes. Otherwise it has the nodes, communities and labels that you asked for.
- **Weights.** They're refused exactly when one isn't finite and above zero, there isn't one for each node, or the model is hubs or a ring. They leave the labels, and which chances are zero, as they were. If they're equal inside each community, you get the model without weights. `power_law_weights` gives as many as you ask for, unless its count, exponent or top is out of range.
- **Drawn edges,** whole or streamed. None is repeated, joins a node to itself or names a missing node, and each has the right kind. A chance of zero gives no edges, and a chance of one gives them all. A ring has all of its neighbor edges. In hubs, the founders are all linked, and each newcomer makes exactly `links` edges.
- **A network's answers.** `piece_count`, `degrees` and `count_of` are right. Any labels from a network or its `model` give each node the community that it was drawn in, and so fit its edges.
- **Shuffling** loses no node or edge, and gains or repeats none. It keeps each edge's kind, each node's degree and the number of pieces.
- **Connecting** keeps the edges that were there, repeats none, leaves one piece, and adds exactly one fewer edge than there were pieces, each marked `:added`. With no nodes, it adds none.
- **Connecting communities** joins as few pairs whose chance is zero as any way could. Communities also stay sharp: among those that have nodes and whose own chance is above zero, if there are any, fewer additions go from one to another than there are such communities. `connecting_edges` keeps all of connecting's rules for the edges that its `Pieces` was given, in the drawn numbers.
- **No index, sum or conversion** in the package can panic.

The proofs assume Stet's own libraries, and that work on several cores gives a plain loop's result.

## What's checked as it runs

- Passing a node or a community that isn't there, or the `Pieces` of another size of network, panics. So does making an `Edge` whose `low` isn't below its `high`.
- A large network's edges are worked out in floats, which aren't proved. Proved code checks each result, so a slip there could skew the chances, but couldn't break a rule above.
- The package would panic if a scaled weight came out larger than any network, or if a `random.Rng`'s state became all zeros. Neither should ever happen.

## What's only tested

Nothing is proved about how likely anything is, or how long it takes. Tests check that:

- Edges come with the right probabilities, independently, and the expected counts, scaled weights and power laws are right.
- A shuffle is fair. The proofs don't say that it moves anything at all.
- Additions make no hub and no long path, within the limits above.
- A seed goes on giving the same network (tests/recorded.tests), with the edges and the shuffle of a slow, plain version (tests/plain.tests).
- The same numbers give the same edges and additions, whether they're streamed or whole, on one core or several. A shuffled network gets the additions that it would have got unshuffled.
- Only a shuffled network's model refuses labels and connecting edges.
- Generating, connecting and shuffling end, even on a stuck source, take few random numbers, and stay cheap for a million nodes (test/).
- A program that imports the package can be released (test/importer.sh and slow/importers.sh). Its first release proves many of the claims again, which can take a minute.
