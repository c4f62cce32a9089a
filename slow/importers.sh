#!/bin/sh
# Like test/importer.sh, but for programs that each use a different part of the package, including
# README's examples. It takes some minutes. Run it from the package's folder after changing a proof.

set -eu
package=$PWD
project=$(mktemp -d)
trap 'rm -rf "$project"' EXIT
cd "$project"

stet new . tool empty > /dev/null
rm -f src/main.tests
stet add "$package" graphs/planted > /dev/null 2>&1
status=0

# Releases the program on standard input, which has to need no cache and no long search.
release() {
  cat > src/main.stet
  rm -rf proofs
  if ! stet release --fresh > log 2>&1 || ! out/main > /dev/null; then
    echo "$1: $(tail -n 1 log)"
    return 1
  elif [ -d proofs/found ]; then
    echo "$1: these proofs take a long search:" $(ls proofs/found)
    return 1
  fi

  echo "$1: released"
}

readme_example() {
  awk -v wanted="$1" '/^```/ { inside = /stet/ && ++seen == wanted; next } inside' "$package/README.md"
}

for number in $(seq "$(grep -c '^```stet' "$package/README.md")"); do
  readme_example "$number" | release "README's example $number" || status=1
done

release "a network that isn't shuffled" <<'END' || status=1
import graphs/planted
import random

fn main() {
  model = planted.communities([600, 400], within: 0.01, between: 0.0005)
  var rng = random.new(7)
  var network = model.generate(edit rng)
  Console.print("{network.edges.size} edges drawn, {model.expected_edges().round()} expected")

  network.connect(edit rng)
  labels = model.labels()
  for edge in network.edges {
    if edge.kind == :added { Console.print("added {edge.low}-{edge.high} in {labels[edge.high]}") }
  }
}
END

release "only a stream" <<'END' || status=1
import graphs/planted
import random

fn main() {
  var rng = random.new(7), stream = planted.hubs(100, links: 2).stream()
  while stream.next(edit rng) is some(edge) { Console.print("{edge.low} {edge.high}") }
}
END

release "a program whose guards have to be proved" <<'END' || status=1
must only panic explicitly

import graphs/planted
import random

fn main() {
  var rng = random.new(7)
  matrix = planted.communities_by_matrix([60, 40], [[0.1, 0.0], [0.0, 0.2]])
  weighted = matrix.with_weights(planted.power_law_weights(100, 2.5, 50.0, edit rng))
  for model in [matrix, weighted, planted.ring(100, reach: 2, shortcut_chance: 0.01)] {
    var network = model.generate(edit rng)
    network.connect(edit rng)
    Console.print("{model.labels()} {network.degrees()} {network.count_of(:added)}")
    network.shuffle(edit rng)
    Console.print("{network.labels()} {network.degrees()}")
  }
}
END

exit $status
