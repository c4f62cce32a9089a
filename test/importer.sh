#!/bin/sh
# Adds the package to a new project, and releases a program that uses it. That release proves the
# guards in each generic function again, for the program's own Source, and gets little help from the
# package's claims. So it can refuse a guard that `stet prove` accepts here.
#
# It also proves many of the package's claims again, and on a user's machine it has neither our
# proofs/found/ nor our cache to help it. `--fresh` keeps the cache out of this test.

set -eu
package=$PWD
project=$(mktemp -d)
trap 'rm -rf "$project"' EXIT
cd "$project"

stet new . tool empty
rm -f src/main.tests
stet add "$package" graphs/planted
cat > src/main.stet <<'END'
import graphs/planted { Pieces, Source }
import random

type SystemRandom {}

SystemRandom is Source {
  fn bits(edit self) -> u64 { Random.bytes(8).load_le64(0) }
}

fn draw<S: Source>(edit source: S) {
  weights = planted.power_law_weights(1000, exponent: 2.5, top: 100.0, edit source)
  model = planted.communities([600, 400], within: 1.0, between: 0.0).with_weights(weights)
  var network = model.generate(edit source)
  network.connect(edit source)

  var stream = model.stream(), pieces = Pieces.new(model.node_count())
  while stream.next(edit source) is some(edge) { pieces.add(edge) }
  added = model.connecting_edges(pieces, edit source)
  degree = network.degrees()[999]
  Console.print("{network.edges.size} {network.piece_count()} {degree} {added.size}")

  network.shuffle(edit source)
  network.connect(edit source)
  is_right = network.labels()[0] == model.community_of(network.drawn_number_of(0))
  Console.print("{network.edges.size} {network.piece_count()} {is_right}")
}

fn main() {
  var rng = random.new(7), source = SystemRandom {}
  draw(edit rng)
  draw(edit source)
}
END

stet release --fresh
test "$(out/main)" = "259501 1 399 1
259501 1 true
259501 1 399 1
259501 1 true"

# A search's length varies with the importer's code, so one that's long here may fail for another
# program. A release saves each long one, under its function's name. Give that proof a step.
if [ -d proofs/found ]; then
  echo "These proofs take an importer a long search:" $(ls proofs/found)
  exit 1
fi
