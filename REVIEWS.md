# Reviews

## 2027-01-07, at db36e4e

No bug was found.

### For the owner to decide

README.md or NOTES.md names each of these, but the program gives no warning.

1. **A shuffled network's `model` still answers in the old numbers.** Take `communities([500, 500], within: 0.0, between: 0.001)` and seed 7, then generate and shuffle.
   - `network.model.labels()` differs from `network.labels()` for 482 of the 1,000 nodes. A caller who adds a shuffle to working code, and forgets this, scores an algorithm against the wrong truth.
   - Given the shuffled edges in a `Pieces`, `network.model.connecting_edges` puts 369 of its 756 additions on pairs whose chance is zero. `network.connect` puts none there.

   Should that model follow the new numbers, or refuse these calls?
2. **A source with only 32 random bits, in the low half, gives valid but useless networks.** `communities([600, 400], within: 0.01, between: 0.0005)` drew 117 edges where 2,715 were expected. A shuffle of 1,000 nodes just moved the numbers along by one, so they still gave the truth away. README.md asks for 64 bits, but wrapping a 32-bit generator is an easy slip. Should it say what happens then?
3. **Chances below about 1e-15 are accepted, and favor some pairs.** Between two communities of about 2^30 nodes, the low end was even for 52% of 115,000 edges at the chance 1e-17, and for 69% at 1e-18. At 1e-14 it was 50%. The counts of edges were right. Only huge networks have edges at such chances.

### What was tried

All of it went through programs that import the package.

- 5,480 random models of every kind, with empty communities, chances of 0, -0, 5e-324, just under 1 and 1, and weights from 5e-324 to 1.7e308, with many ties. Each was shuffled and connected in a random sequence, and a separate Python program checked the edges, labels, degrees, pieces and the fewest pairs of chance zero. Whole networks, streams and a source of one's own agreed.
- Expected counts for 1,800 weighted models, against sums over every pair. The worst was off by about 1 part in 10^8. For 600 of them, each pair's frequency in 20,000 draws matched its chance.
- 31 large or lopsided models, such as 5 million communities of one or of none, a matrix of 3,000, nearly complete hubs, and sorted or heavy-tailed weights. No step took over about 4 s, and additions piled up only where the chances forced it.
- Streams of 2^31 - 1 nodes. Streams that were interrupted, copied or given another source midway. Sixteen networks drawn at once on threads, against the same drawn in turn, and on one core.
- The other named limits. A node that's 1e20 times lighter than another got no edges, and a network far too large for memory stopped the program at once.
- Fresh releases of two new importers, and slow/importers.sh.

### Noticed

The comment on the kind `attached` in src/edge.stet says that the edge's high node picked its low one. After a shuffle, that's only true in the drawn numbers. It was the other way around for 1,365 of the 2,988 attached edges of `hubs(1000, links: 3)`, seed 7.
