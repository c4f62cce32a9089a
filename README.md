# planted

A Stet package that generates large sparse random graphs whose structure you already know: communities, hubs, both at once, or ring neighborhoods. Use it to test a graph algorithm against the truth. It jumps over absent edges, so you pay only for those that are there.

Add it to a project with `stet add PATH/TO/THIS/FOLDER graphs/planted`, and then:

```stet
import graphs/planted
import random

fn main() {
  model = planted.communities([600, 400], within: 0.01, between: 0.0005)
  var rng = random.new(7)
  var network = model.generate(edit rng)
  Console.print("{network.edges.size} edges drawn, {model.expected_edges().round()} expected")

  network.connect(edit rng)  // This is optional.
  labels = model.labels()
  for edge in network.edges {
    if edge.kind == :added { Console.print("added {edge.low}-{edge.high} in {labels[edge.high]}") }
  }
}
```

demo/main.stet scores three small algorithms against the planted truth.

## Models

Nodes are numbered from 0, and there can be up to 2^31 - 1. Edges have no direction, and are an `Edge { low, high, kind }`. A call whose numbers make no model fails with a `Problem` that says why.

| Call | What it plants | Edge kinds |
|-|-|-|
| `communities(sizes, within, between)` | Communities, with one link chance inside them and another between them | `:within`, `:between` |
| `communities_by_matrix(sizes, chances)` | The same, with a chance for each two communities, in a symmetric matrix | `:within`, `:between` |
| `hubs(node_count, links)` | Nodes 0 to `links` all linked, and then each later node linking to `links` earlier ones, picked in proportion to their degrees | `:founding`, `:attached` |
| `ring(node_count, reach, shortcut_chance)` | A circle with each node linked to the `reach` nearest on either side. Each other *pair* gets a shortcut with that chance, so `2.0 / F64(node_count)` gives about one for each node | `:neighbor`, `:shortcut` |

| For | Call |
|-|-|
| Labels | `model.labels()`, `model.community_of(node)`, `model.community_count()`. Hubs and rings are one community |
| Weights | `model.with_weights(weights)`, `model.scaled_weight_of(node)`, `power_law_weights(count, exponent, top, edit rng)` |
| Expected counts of drawn edges | `model.expected_edges()`, `model.expected_edges_of(kind)`, `model.expected_edges_between(a, b)` |
| What was drawn | `network.edges`, `network.count_of(kind)`, `network.degrees()`, `network.piece_count()` |
| One connected piece | `network.connect(edit rng)`, which appends edges of the kind `:added` |
| A fair test | `network.shuffle(edit rng)`, and then `network.labels()`, `network.drawn_number_of(node)` |

Chances below about 1e-15 aren't fair to each pair. The counts of edges are still right, but a jump is worked out from 52 random bits, so some pairs are favored.

## Shuffling

As they're drawn, node numbers give the truth away: communities are runs of numbers, a ring is in order, and hubs tend to be low. The order of the edges tells too. So shuffle a network before you give it to an algorithm.

```stet
import graphs/planted
import random

fn main() {
  model = planted.communities(List.filled(10, 1000), within: 0.016, between: 0.0004)
  var rng = random.new(7), network = model.generate(edit rng)
  network.connect(edit rng)  // This is optional.
  network.shuffle(edit rng)

  labels = network.labels()  // These go by the new numbers, and model.labels() doesn't.
  inside = network.edges.count(edge => labels[edge.low] == labels[edge.high])
  Console.print("{inside} of {network.edges.size} edges are inside a community")
  Console.print("node 0 is in {labels[0]}, and was drawn as {network.drawn_number_of(0)}")
}
```

- The nodes get new numbers, still from 0, and the edges are put in a random order. Every numbering is equally likely, and so is every order, as far as your numbers are random. Each edge joins the same two nodes, with the lower first, and keeps its kind, so don't let your algorithm read that.
- `drawn_number_of(node)` gives a node's place on a ring, or when it arrived, however often you've shuffled. Until you do, it's the node's own number.
- **A model keeps to the numbers that nodes are drawn with,** and so does `network.model`. To ask it about a shuffled node, write `model.scaled_weight_of(network.drawn_number_of(node))`, and likewise for `community_of`.
- **Ask a shuffled network itself for labels and additions,** by `network.labels()` and `network.connect`. Its `network.model` panics if it's asked for `labels` or `connecting_edges`. The model that you first made knows nothing of the shuffle, so it still answers, in the old numbers.
- Degrees, pieces, counts by kind, connecting and shuffling again all work in the new numbers. If you connect after shuffling, the additions come last, in a random order. Shuffle last to mix them in with the rest.
- Streams aren't shuffled.

## Communities with hubs

Give a model of communities one weight for each node, and its heavy nodes become hubs. Here the busiest node has 3,621 edges, where without weights it would have about 40.

```stet
import graphs/planted
import random

fn main() {
  var rng = random.new(7)
  weights = planted.power_law_weights(100_000, exponent: 2.5, top: 1000.0, edit rng)
  even = planted.communities(List.filled(10, 10_000), within: 0.0016, between: 0.00004)
  model = even.with_weights(weights)
  network = model.generate(edit rng)
  Console.print("{network.edges.size} edges drawn, {model.expected_edges().round()} expected")

  for node, degree in network.degrees() {
    if degree > 2000 {
      weight = model.scaled_weight_of(node).round()
      Console.print("{node} in {model.community_of(node)}: weight {weight}, {degree} edges")
    }
  }
}
```

- A weight is any finite number above zero. `with_weights` returns a new model, in which they replace any old ones. Hubs and rings refuse weights.
- Only proportions matter, since each community's weights are scaled to average 1. If they're all equal inside each community, you get the very network that you'd get without them.
- Two nodes whose scaled weights are a and b, and whose communities have the chance p, are linked with the chance 1 − (1 − p)^(a × b), independently of every other pair. So in a sparse network, twice the weight brings about twice the edges.
- The expected counts follow the weights, to one part in a million. Labels, edge kinds and connecting are as without weights.
- `power_law_weights` draws weights from 1 to `top`, with a density in proportion to weight^−exponent. The exponent has to be above 1 and the top at least 1, both finite.

Weights that are up to a million million (1e12) times apart are drawn fairly. Beyond that, it starts to matter that drawing rounds each scaled weight down to a multiple of 2^−62, or about 2e-19. A node that's lighter than that gets no drawn edges, except at a chance of one. The limit on chances below 1e-15 applies too, to each pair's own chance.

## Connecting

Connecting adds one fewer edge than there are pieces, and undoes as little as it can of what you planted:

- It joins a pair whose chance is zero only where there's no other way. So two sides with `within: 0.0` stay two sides, and a chain of communities stays a chain. Any chance above zero will do, however small.
- Communities stay sharp. Among those that have nodes and whose own chance is above zero, fewer additions go from one to another than there are such communities.
- After those two, additions are spread over random nodes, so as to make no hub and no long path, however the communities are numbered.

Take a chain of 1,000 communities of 100, and a core of 100 that may be linked with them all. Once it's connected, the busiest node has about 20 edges, as in any random tree of that size. The spread isn't the best possible, and has these limits:

- The chances can force a hub or a long path. With the sizes `[1, 1000]` and `within: 0.0`, every addition ends at node 0, and a chain with no core is as long as its communities make it.
- Where a few nodes are the only short way round, you get a little of both. If that chain's core is one node, it gets about 60 edges, and some nodes are 60 steps from node 0, or 190 if the communities have chances of their own.
- A node can gain edges for as long as a community that it may be linked with has nodes left to join. So beside a forced hub, which takes long to join all of its nodes, a small community can get more edges than it had to.
- Communities whose own chance is above zero are first joined inside, and no addition between them is spent just to shorten a path. So if drawn edges link such communities into a chain, only the core's drawn edges shorten it. With 100 of those, that chain had paths of 300 to 500 steps, or about 1,000 if the core's own chance was zero. With none, it had paths of thousands.
- If no chance is zero, communities are joined inside in the order of their numbers, so such a chain can get a long path even though its core has drawn edges.

## Streaming, and your own random numbers

A stream gives one edge at a time. Wherever a `random.Rng` goes, so can any `Source` of 64 random bits.

```stet
import graphs/planted { Pieces, Source }

type SystemRandom {}

SystemRandom is Source {
  fn bits(edit self) -> u64 { Random.bytes(8).load_le64(0) }
}

fn main() {
  model = planted.communities(List.filled(100, 1000), within: 0.003, between: 1e-6)
  var source = SystemRandom {}, stream = model.stream(), pieces = Pieces.new(model.node_count())
  while stream.next(edit source) is some(edge) {
    Console.print("{edge.low} {edge.high} {edge.kind}")
    pieces.add(edge)  // This is only for connecting, which needs every edge.
  }

  for edge in model.connecting_edges(pieces, edit source) {
    Console.print("{edge.low} {edge.high} {edge.kind}")
  }
}
```

**The pieces need every edge.** They know only the edges that you add to them, and the package can't tell a forgotten edge from one that was never drawn. If you leave edges out, there's no warning: you can get more additions than were needed, and they can repeat drawn edges. One network of 1,000 nodes needed 2 additions, but pieces that were given no edges got 999, of which 472 were repeats.

A stream takes each number from the source as it gives that number's edge, so you can use the same source for other things in between.

**All 64 bits have to be random,** and the high ones matter most. Any numbers give a valid network, so there's no warning, but with only the low 32 bits random it's a useless one. The model below then draws 117 edges where 2,715 are expected, additions pile up on a few nodes, and a shuffle just moves the numbers along by one. To make a proper source from a 32-bit generator, join two of its numbers:

```stet
import graphs/planted { Source }
import random

// This stands for your own 32-bit generator.
data Generator32 { rng: random.Rng }

fn Generator32.next(edit self) -> u32 { u32(@rng.next() >> 32) }

data Wide { generator: Generator32 }

Wide is Source {
  fn bits(edit self) -> u64 {
    high = u64(@generator.next())
    low = u64(@generator.next())
    (high << 32) | low
  }
}

fn main() {
  model = planted.communities([600, 400], within: 0.01, between: 0.0005)
  var source = Wide { generator: Generator32 { rng: random.new(7) } }
  network = model.generate(edit source)
  Console.print("{network.edges.size} edges drawn, {model.expected_edges().round()} expected")
}
```

## Speed and memory

A `random.Rng` is the fastest source by far, since the package can work out its numbers ahead, in vectors. A stream only gains from that while nothing else takes numbers from the generator, so give your own work a second one.

bench/main.stet draws five networks of 10 million nodes and 50 million edges. On four cores of a shared machine, it took under 6 s and 632 MiB in all:

| In seconds | Streamed, with `Pieces` | `generate` | `connect` | `degrees` |
|-|-|-|-|-|
| Communities | 0.7 to 0.8 | 0.2 | 0.1 to 0.2 | 0.07 |
| Hubs | 0.6 | 0.5 | 0 | 0.08 |
| Ring | 0.2 | 0.13 | 0 | 0.04 |

A stream uses one core. For a large network, `generate`, `connect`, `piece_count`, `degrees` and `labels` use several, and give the same answers on any number of them. `connect` and `piece_count` are only that quick if most nodes are in node 0's piece. Otherwise, as with large communities and `between: 0.0`, they do most of their work on one core, and take two to six times as long.

Additions take more work if communities have both a chance of zero and a chance above zero between two of them. With 10 million nodes, and as many edges or none, `connect` took under 1 s for two sides, for a million communities and for a matrix of 5,000. It may read all of a matrix, which took 0.03 s at that size.

Weights make each edge far dearer, since finding it takes a search, on one core, whatever the source. With a million nodes and 8 million edges, `with_weights` took under 0.1 s and `generate` 1.5 s. With 10 million nodes and 48 million edges, they took 0.8 s and 16 s. The time grows with the nodes and the edges, whatever the weights are and however they're ordered. Expected counts take milliseconds for a few large communities, but about 0.5 s for 200,000 small ones and 1 s for a matrix of 1,000. That matrix takes 3 s if each community's weights are spread a million times apart, and up to 15 s if they're spread as far as can be. The counts are worked out for each call. `generate` only asks for them where they're quick, as for a few large communities, so it takes about as long as collecting a stream's edges. That was about 1.2 s for a million nodes in a matrix of 5,000. Weights take 28 bytes a node, and small communities up to 16 more, and about 40 each. A model's streams and networks share them.

Shuffling uses one core, and its time grows with the nodes and the edges. It took 0.3 s for a million nodes and 9.8 million edges, under 4 s for ten times as many, and 18 s for 200 million nodes and 218 million edges. It moves the edges in place, and the network keeps 8 more bytes a node, or twice that while it's shuffled again. Connecting a shuffled network renumbers its edges there and back, which adds about as long as the shuffle took.

A long stream keeps about 130 KB, and one of hubs also keeps 4 bytes an edge. `Pieces` keeps up to 5 bytes a node, and a `Network` 9 bytes an edge. Each stream and each network also has its own copy of the model, which takes 4 bytes a community, and 8 bytes for each chance in a matrix. While it runs, `connect` takes about 5 bytes a node. Where additions take more work, it and `connecting_edges` take about 4 bytes a node, 30 a community and 17 for each addition. A matrix that's mostly zeros adds 8 for each chance above zero.

## What's proved

These rules hold for networks of any size, whatever random numbers you supply, for each call that returns. The claims are in proved.stet and planted.stet.

Of a model:

- It's refused exactly when a size or a reach is negative, there are too many nodes, a chance isn't from 0 to 1, a matrix is the wrong size or isn't symmetric, or `links` isn't from 1 to one fewer than the nodes.
- It has as many nodes and communities as you asked for. Hubs and rings have one community.
- The labels of communities follow the sizes that you gave.

Of weights:

- They're refused exactly when one isn't finite and above zero, there isn't one for each node, or the model is hubs or a ring.
- They leave the counts of nodes and communities, the labels, and which chances are zero as they were. All that's proved below holds with any weights too.
- If they're equal inside each community, the model is the very one that you had before you gave it any weights.
- `power_law_weights` is refused exactly when its count, exponent or top is out of range. Otherwise it gives as many weights as you asked for.

Of the edges that are drawn, whether by `generate` or by a stream, and even if you use the source between a stream's edges:

- None is repeated, joins a node to itself or names a node that isn't there, and each has the right kind.
- Communities with a link chance of zero get no drawn edges between them, and a chance of one gives them all. That goes for the inside of a community and for a ring's shortcuts too.
- A ring has all of its neighbor edges. The founders of a hub network are all linked, and each newcomer makes exactly `links` edges.

Of a whole network, before or after it's connected or shuffled:

- `piece_count` is the number of pieces, `degrees` has each node's number of edges, and `count_of` is the number of that kind.
- `labels` has, for each node, the community of the number that it was drawn with. Until the network is shuffled, that's the node's own number.
- Any labels that you get from the network, or from `network.model`, fit its edges. An edge of the kind `:within` has one label at both ends, one of the kind `:between` has two, and the chance for those labels is above zero.

Of shuffling, even if the network has been connected or shuffled already:

- There are as many nodes as before, and `drawn_number_of` leads each to a different one of the model's nodes.
- Put back into the numbers that they were drawn with, the edges are the same as before, each once and with the same kind. None is repeated or joins a node to itself.
- Each node has the degree that it had, and there are as many pieces.

Of connecting:

- `connect` keeps the drawn edges, leaves one piece, repeats no edge, and appends exactly one fewer edge than there were pieces, each marked `:added`. With no nodes, it appends none. That goes for a shuffled network too.
- `connecting_edges` returns such additions too, if you gave the network's edges to its `Pieces`.

Of connecting communities, by either call:

- The additions join as few pairs whose chance is zero as any way of connecting could.
- Communities stay sharp. Take the communities that have nodes and whose own chance is above zero. If there are ten of them, at most nine additions go from one of them to another, and likewise for any other number.
- If no chance is zero, or every chance between communities is, an addition stays inside one community, unless its higher node is that community's first. This is for a drawn network that isn't shuffled.

With `connect`, the first two hold for a shuffled network too. With `connecting_edges`, they hold even for edges of your own, but **only in the numbers that nodes are drawn with**. So they hold for any additions that `network.model` gives for that network's edges. If you give a shuffled network's edges to the model that you first made, it still makes one piece, but may join many pairs whose chance is zero and blur the communities.

No index, sum or conversion in the package can panic. A network that's too large for memory still stops the program.

### Where the proofs stop

- Nothing is proved about how likely anything is. That leaves out how many edges a chance between 0 and 1 gives and which ones, how weights change that, which earlier nodes a newcomer picks, and which of the allowed nodes an addition goes to.
- The proofs don't say that a shuffle is fair, or that it moves anything at all.
- They don't say that `connect` and `connecting_edges` pick the same additions.
- A large network's edges are worked out in floats, which aren't proved. Proved code checks each result as it runs, and draws that edge the slow way if the result could break a rule. So a slip there could skew the chances, change a seed's network or cost time, but couldn't break a rule above.
- They assume Stet's own libraries, and that work on several cores gives a plain loop's result.

## What's checked as it runs

- Passing the package a node or a community that isn't there, or the `Pieces` of another size of network, panics. So does making an `Edge` whose `low` isn't below its `high`.
- Asking a shuffled network's model for `labels` or `connecting_edges` panics, and says to ask the network. That no other model refuses them is only tested.
- `with_weights` would panic if a scaled weight came out larger than any network, which scaling never gives.
- Working out a `random.Rng`'s numbers ahead would panic if its state became all zeros, which that generator never does.

## What's only tested

- That a seed goes on giving the same network. tests/recorded.tests has the edges that some seeds gave before the package was tuned, for each kind of model: written out for small networks, and hashed for large ones. Weights have been recorded since they were added.
- That every edge is the same as in a plain version of the package (tests/plain.tests), and that the same numbers are taken from the source. Additions that have to avoid a chance of zero are checked against the rules instead, and have a record of their own.
- That the same numbers give the same network and the same additions, streamed or whole.
- That additions don't pile up on a node or form a long path, even among communities of very different sizes, or in chains, bands, grids and trees of communities with a core, wherever that's numbered.
- That a stream from a `random.Rng` works most of its edges out ahead.
- That edges come with the right probabilities, by comparing frequencies with chances that are worked out the slow way.
- The expected counts.
- With weights, that each pair has the chance that they give it, independently. Frequencies are compared with those chances, and edges with a plain version that visits every pair.
- The scaled weights, that new weights replace old ones, and that the expected counts follow them, which is checked against sums over every pair.
- That drawn weights are from 1 to the top, and follow their power law.
- That sparse networks with weights stay cheap. test/weighted.stet tries ten of a million nodes or more, with weights in different orders, a few huge hubs, and many small communities. For 32 more, it checks that a whole network takes at most twice as long as its stream.
- That each numbering and each order of a shuffle is equally likely, independently, and so is the order of a shuffled network's additions. Frequencies are compared on small networks, and guessing by number or order is scored on a large one.
- That the same network and numbers give the same shuffle, which is also compared with the plain version and has a record. A shuffled network gets the additions that it would have got unshuffled.
- That shuffling stays cheap. test/shuffled.stet tries five networks of a million nodes.
- That generating, connecting and shuffling end, even on a source that's stuck on one number, and how few random numbers they take.
- That real threads and vector instructions give the same answers as a stream that uses neither. test/large.stet tries thirteen networks of a million nodes, including matrices, one with weights, and some with many separate pieces. It also connects two of ten million.
- That a program which imports the package can be released on a new machine (test/importer.sh, and slow/importers.sh for the examples above). Its first release proves many of the package's claims again, which can take most of a minute.
