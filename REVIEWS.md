# Reviews

## 2027-01-07, at db36e4e

No bug was found.

### For the owner to decide

README.md or NOTES.md names each of these, but the program gives no warning.

1. **A shuffled network's `model` still answers in the old numbers.** Take `communities([500, 500], within: 0.0, between: 0.001)` and seed 7, then generate and shuffle.
   - `network.model.labels()` differs from `network.labels()` for 482 of the 1,000 nodes. A caller who adds a shuffle to working code, and forgets this, scores an algorithm against the wrong truth.
   - Given the shuffled edges in a `Pieces`, `network.model.connecting_edges` puts 369 of its 756 additions on pairs whose chance is zero. `network.connect` puts none there.

   Should that model follow the new numbers, or refuse these calls?
2. **A source with only 32 random bits, in the low half, gives valid but useless networks.** `communities([600, 400], within: 0.01, between: 0.0005)` drew 117 edges where 2,715 were expected. A shuffle of 1,000 nodes just moved the numbers along by one, so they still gave the truth away. README.md asks for 64 bits, but wrapping a 32-bit generator is an easy slip. Should it say what happens then?
3. **Chances below about 1e-15 are accepted, and favor some pairs.** Between two communities of about 2^30 nodes, the low end was even for 52% of 115,000 edges at the chance 1e-17, and for 69% at 1e-18. At 1e-14 it was 50%. The counts of edges were right. Only huge networks have edges at such chances.

### What was tried

All of it went through programs that import the package.

- 5,480 random models of every kind, with empty communities, chances of 0, -0, 5e-324, just under 1 and 1, and weights from 5e-324 to 1.7e308, with many ties. Each was shuffled and connected in a random sequence, and a separate Python program checked the edges, labels, degrees, pieces and the fewest pairs of chance zero. Whole networks, streams and a source of one's own agreed.
- Expected counts for 1,800 weighted models, against sums over every pair. The worst was off by about 1 part in 10^8. For 600 of them, each pair's frequency in 20,000 draws matched its chance.
- 31 large or lopsided models, such as 5 million communities of one or of none, a matrix of 3,000, nearly complete hubs, and sorted or heavy-tailed weights. No step took over about 4 s, and additions piled up only where the chances forced it.
- Streams of 2^31 - 1 nodes. Streams that were interrupted, copied or given another source midway. Sixteen networks drawn at once on threads, against the same drawn in turn, and on one core.
- The other named limits. A node that's 1e20 times lighter than another got no edges, and a network far too large for memory stopped the program at once.
- Fresh releases of two new importers, and slow/importers.sh.

### Noticed

The comment on the kind `attached` in src/edge.stet says that the edge's high node picked its low one. After a shuffle, that's only true in the drawn numbers. It was the other way around for 1,365 of the 2,988 attached edges of `hubs(1000, links: 3)`, seed 7.

## 2027-01-07, a second review, at 8229bab

One bug was found.

### Bug: connecting makes hubs and long paths that the chances don't force

**Input.** A chain of communities, and then one more, the core, that may be linked with all of them.

```stet
sizes = List.filled(k, size) + [core_size]
chances = List.filled_by(k + 1, a => List.filled_by(k + 1, b => {
  if a == b { return 0.0 }
  if a == k or b == k { return to_core }
  if (a - b).abs() == 1 { to_next } else { 0.0 }
}))

var rng = random.new(1), network = planted.communities_by_matrix(sizes, chances).generate(edit rng)
network.connect(edit rng)
```

**The right answer** has no hub and no long path. README.md says that additions make neither "unless the chances force one", and NOTES.md says the same. These chances don't force one. A separate Python program joined the same pieces with as many additions, none on a pair of chance zero, and got the numbers under "Possible".

**What the program did:**

| k | size | core_size | to_next | to_core | Most edges at a node | Possible | Most steps from node 0 | Possible |
|-|-|-|-|-|-|-|-|-|
| 1,000 | 100 | 100 | 0.005 | 0.00001 | **229** | 10 | 90 | 105 |
| 400 | 1,000 | 10 | 1e-15 | 1e-15 | **245** | 32 | **410** | 35 |
| 400 | 100 | 100 | 1e-15 | 1e-15 | **184** | 19 | 36 | 23 |

The first row draws 49,896 edges, and no node has more than 7. Once it's connected, all 100 nodes of the core have over 40, so an algorithm would find hubs that nobody planted. Seeds 2 to 5 give much the same for the first two rows, and `connecting_edges` gives the same additions.

### For the owner to decide

README.md names both of these.

1. **With weights and a large matrix, `generate` is far slower than a stream.** Take 5,000 communities of 200, as a matrix with 0.04 inside and 2e-6 between, and seed 7. With `power_law_weights(1_000_000, 2.1, 10_000.0, …)`, collecting a stream's 3.6 million edges took 1 s, and `generate` took 9 s for the same edges. With the exponent 1.1 and the top 1e6, they took 1 s and 26 s. README.md says that `generate` asks for the expected counts. Should a caller who doesn't want them pay for them?
2. **A `Pieces` that wasn't given the edges leads to repeats, with no warning.** For `communities(List.filled(100, 10), within: 0.5, between: 0.001)` and seed 7, the drawn network has 3 pieces. Given a new `Pieces`, `connecting_edges` returned 999 additions, of which 472 repeat drawn edges. Should README.md say what happens then?

### What was tried

All of it went through programs that import the package.

- 4,000 random models with 400 million edges in all, most of them large enough for vectors and threads. Whole networks, streams and a source of one's own agreed, even from a generator with just one bit set.
- The same seeds in other builds: without AVX-512 (all 4,000), `--min` and WASI (1,000), `--dev` (500), and JavaScript and a Wasm library (200). Edges, additions, shuffles and expected counts were identical. This kit can't build for ARM, a Mac or Windows.
- The same seeds in earlier versions. Drawn edges are as they were before the tuning, and additions as they were before weights and before shuffling.
- The frequency of every possible whole network, in 3 million draws each of six small models (hubs, a ring, and communities with and without weights), against exact chances.
- Expected counts and each node's degree in 40 weighted models with communities of over 1,024, against sums over every pair. Power laws with extreme exponents and tops.
- The shape of the additions for 70 matrices of 400 communities: chains, bands, grids, two sides, nested ones, and a chain with a core, which showed the bug.
- A stream of hubs with over 2^31 edges, and the pieces of a whole network of 2^31 - 1 nodes.
- Fresh releases of eight new importers, with a source that borrows, a generic one, a stream inside an iterator, a network made at build time, and tests of their own.
