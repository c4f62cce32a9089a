# Notes

## Open questions about the spec
- Does a network with no nodes count as connected? It has no pieces, and "one fewer" would be -1, so connecting it adds nothing.
- Do a ring's shortcuts replace ring edges, or come on top of them? They come on top, so that the planted neighborhoods stay whole.
- May a connecting edge go where the link chance is zero, even if the network could be connected another way? The spec forbids only *drawn* edges there, so it may. With `within: 0.0`, additions go inside the communities, so a bipartite network is no longer bipartite once it's connected. And a community's first node may be joined to any earlier community, whatever their chance. Preferring pairs whose chance isn't zero would change the additions that a seed gives.
- Do chances below about 1e-15 have to be fair to each pair? A jump is worked out from 52 random bits, so counts are still right there, but some pairs are favored. At 1e-18, between two communities of about 2^30 nodes, 69% of edges have an even lower node. Mending that would take a second number for each such edge, and change the networks that those seeds give.

## Rules that must always hold
1. No edge is repeated or joins a node to itself, whatever random numbers I supply.
2. Communities with a link chance of zero get no drawn edges between them, and a chance of one gives them all.
3. Connecting a network leaves it in one piece, keeps what was drawn, and adds exactly one fewer edge than there were pieces, each marked as an addition.
4. The truth that I'm given is the truth that was planted: labels, edge kinds and expected counts describe how the edges were really drawn.
5. The same model and the same random numbers give me the same network.
6. A sparse network is cheap: I pay for the edges that are there, and not for those that are absent.

## Other rules that a user would notice
- A connecting edge goes from a piece's lowest node to a random earlier node of the same community, even if that community's own chance is zero. From a community's first node, it goes to any earlier node.
- Expected counts leave out connecting edges.
- A community may be empty, and communities or a ring may have no nodes. Hubs need `1 <= links < node_count`.
- A matrix has to be exactly symmetric. Two chances that differ only by rounding, as `c * w[a] * w[b]` and `c * w[b] * w[a]` can, are refused.
- A ring's reach may be 0, which leaves only shortcuts. One that reaches halfway around or further gives the complete graph.
- Chances of 0 and 1, and the edges that a model always has, use no random numbers. Any other drawn or added edge uses one, and one more may end each run of pairs that share a chance.
- If a newcomer to a hub network picks a node twice, its further tries come from a generator that's seeded by the supplied number, so that a poor source can't make it loop forever.
- `generate` takes the memory for a large network's expected edges at the start if its source is a `random.Rng`, so a network that's far too large for the machine may fail at once.
