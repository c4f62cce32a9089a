# Notes

## Open questions about the spec
None.

## Rules that must always hold
1. No edge is repeated or joins a node to itself, whatever weights and random numbers I supply.
2. Communities with a link chance of zero get no drawn edges between them, and a chance of one gives them all, however extreme the weights.
3. Connecting a network leaves it in one piece, keeps what was drawn, repeats no edge, and adds exactly one fewer edge than there were pieces, each marked as an addition.
4. The truth that I'm given is the truth that was planted: labels, edge kinds and expected counts describe how the edges were really drawn.
5. The same model, weights and random numbers give me the same network and the same additions, streamed or whole.
6. A sparse network is cheap: I pay for the edges that are there, and not for those that are absent.
7. Connecting joins a pair whose chance is zero only as often as it has to, whatever random numbers I supply. That wins over keeping the usual additions when I give a `Pieces` edges of my own.
8. With weights, each pair is linked with just the chance that its weights give it, and the expected counts describe those chances to one part in a million. Two nodes whose scaled weights are a and b, and whose communities have the chance p, are linked with the chance 1 − (1 − p)^(a × b), independently of every other pair.
9. If the weights inside each community are all equal, I get the very network that I'd get without them.
10. Shuffling changes only numbers and order. Whatever random numbers I supply, no node or edge is lost, gained or repeated.
11. The same network and random numbers give me the same shuffled network.
12. A list of labels that I get from a network, or from its model, fits that network's edges.
13. A seed goes on drawing the same edges, and giving the same shuffle, as the package changes.

## Other rules that a user would notice
- For connecting, any chance above zero counts as allowed, however small, and an empty community is no bridge. Where the chances leave no other way, a pair whose chance is zero is still joined, so connecting never fails.
- Connecting pays no heed to weights: a pair's chance counts as zero only if its communities' chance is zero.
- Communities stay sharp. Of the communities that have nodes and whose own chance is above zero, if there are any, fewer additions go from one to another than there are such communities.
- Additions go to random nodes, and don't pile up on one or form a long path, however the communities are numbered. Avoiding a chance of zero and keeping communities sharp come first, and the spread needn't be the best possible. README.md gives its limits.
- For hubs, rings, communities with no chance of zero, and communities whose chances between them are all zero, a connecting edge goes from a piece's lowest node to a random earlier node of the same community. From a community's first node, it goes to any earlier node.
- For other communities, pieces are first joined inside each community whose own chance is above zero, then between communities that may be linked, and only then on pairs whose chance is zero. Additions come in that order.
- A shuffled network is connected by the two rules above, in the numbers that its nodes were drawn with. Its additions then get the new numbers, and come last in a random order, since their usual order would give the truth away.
- Connecting a network with no nodes adds nothing.
- A ring's shortcuts come on top of its neighbor edges.
- Chances below about 1e-15 needn't be fair to each pair.
- A weight is any finite number above zero, and each community's are scaled to average 1. A scaled weight that's too small for an F64 is given as 0.
- Giving weights returns a new model, in which they replace any old ones. Hubs and rings refuse them, even an empty list.
- Each weight that's drawn by a power law uses one random number, even if the top is 1. A refused call uses none.
- A model always goes by the numbers that nodes are drawn with, even if it's a shuffled network's `model`. What's drawn from that model isn't shuffled, and the new model that giving it weights returns belongs to no network, so it refuses nothing.
- A shuffled network's model refuses labels and connecting edges even where they would be right, as for hubs, a ring or a network that's already one piece.
- Shuffling uses one random number for each node but one, and then one for each edge but one. Connecting a shuffled network uses one more than usual for each addition but one.
- A shuffle's numbering depends only on the random numbers and the count of nodes, and not on any earlier shuffle.
- Expected counts leave out connecting edges.
- A community may be empty, and communities or a ring may have no nodes. Hubs need `1 <= links < node_count`.
- A matrix has to be exactly symmetric. Two chances that differ only by rounding, as `c * w[a] * w[b]` and `c * w[b] * w[a]` can, are refused.
- A ring's reach may be 0, which leaves only shortcuts. One that reaches halfway around or further gives the complete graph.
- Chances of 0 and 1, and the edges that a model always has, use no random numbers. Any other drawn or added edge uses one, and one more may end each run of pairs that share a chance. With weights, each node's pairs with the earlier nodes of its own community are such a run.
- If a newcomer to a hub network picks a node twice, its further tries come from a generator that's seeded by the supplied number, so that a poor source can't make it loop forever. Likewise, the order in which communities are joined inside, and the communities that additions go between, are picked by a generator that's seeded by the last addition's number.
- `generate` takes the memory for a large network's expected edges at the start if its source is a `random.Rng`, so a network that's far too large for the machine may fail at once. With weights, it only does so where the expected counts are quick, and otherwise takes memory as the edges come.
