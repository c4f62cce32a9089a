# Notes

## Open questions about the spec
None.

## Rules that must always hold
1. No edge is repeated or joins a node to itself, whatever weights and random numbers I supply, and however I connect or shuffle.
2. Communities with a link chance of zero get no drawn edges between them, and a chance of one gives them all, however extreme the weights.
3. Connecting a network leaves it in one piece, keeps what was drawn, and adds exactly one fewer edge than there were pieces, each marked as an addition. It joins a pair whose chance is zero only as often as it has to, whatever random numbers I supply, and even if I give a `Pieces` edges of my own.
4. The truth that I'm given is the truth that was planted. Labels, edge kinds and expected counts describe how the edges were really drawn, and any labels that I get from a network, or from its model, fit that network's edges.
5. The same model, weights and random numbers give me the same edges, additions and shuffle, and a stream agrees with a whole network. A seed goes on giving the same drawn edges and the same shuffle as the package changes.
6. A sparse network is cheap: I pay for the edges that are there, and not for those that are absent.
7. Two nodes whose scaled weights are a and b, and whose communities have the chance p, are linked with the chance 1 − (1 − p)^(a × b), independently of every other pair. The expected counts describe those chances to one part in a million. If the weights inside each community are all equal, I get the very network that I'd get without them.
8. Shuffling changes only numbers and order. Whatever random numbers I supply, no node or edge is lost or gained.

## Other rules that a user would notice
Models:
- A community may be empty, and communities or a ring may have no nodes.
- A matrix has to be exactly symmetric. Two chances that differ only by rounding, as `c * w[a] * w[b]` and `c * w[b] * w[a]` can, are refused.
- A ring's reach may be 0, which leaves only shortcuts. One that reaches halfway around or further gives the complete graph.
- Hubs and rings refuse even an empty list of weights.
- A scaled weight that's too small for an F64 is given as 0.
- `generate` takes the memory for a large network's expected edges at the start if its source is a `random.Rng`, so a network that's far too large for the machine may fail at once. With weights, it only does so where the expected counts are quick, and otherwise takes memory as the edges come.

Connecting:
- For hubs, rings, communities with no chance of zero, and communities whose chances between them are all zero, an addition goes from a piece's lowest node to a random earlier node of the same community. From a community's first node, it goes to any earlier node. Rule 3 comes first if an edge of my own joins communities that are never linked.
- For other communities, pieces are first joined inside each community whose own chance is above zero, then between communities that may be linked, and only then on pairs whose chance is zero. Additions come in that order. An empty community is no bridge.
- Avoiding a chance of zero and keeping communities sharp both come before spreading the additions, which has to work however the communities are numbered.
- A shuffled network is connected by those rules, in the numbers that its nodes were drawn with, and its additions then get the new numbers. They come last, in a random order, since their usual order would give the truth away.

Shuffling:
- A shuffle's numbering depends only on the random numbers and the count of nodes, and not on any earlier shuffle.
- A shuffled network's model refuses labels and connecting edges even where they would be right, as for hubs, a ring, a network that's already one piece, or a shuffle that moved nothing.
- What's drawn from a shuffled network's model isn't shuffled. The model that its `with_weights` returns belongs to no network, so it refuses nothing, and answers in the drawn numbers.

Random numbers:
- Chances of 0 and 1, and the edges that a model always has, use none. Any other drawn or added edge uses one, and one more may end each run of pairs that share a chance. With weights, each node's pairs with the earlier nodes of its own community are such a run.
- Each weight that's drawn by a power law uses one, even if the top is 1. A refused call uses none.
- Shuffling uses one for each node but one, and then one for each edge but one. Connecting a shuffled network uses one more than usual for each addition but one.
- If a newcomer to a hub network picks a node twice, its further tries come from a generator that's seeded by the supplied number, so that a poor source can't make it loop forever. Likewise, the order in which communities are joined inside, and the communities that additions go between, are picked by a generator that's seeded by the last addition's number.
