// What the programs in this folder share.

import planted { Network }
import random

pub data Wrong { what: Text }

// Returns the program's argument, or a million if it has none.
pub fn wanted_node_count() -> Int {
  args = Env.args()
  argument = args.first() else return 1_000_000
  argument.to_int() else fail Wrong { what: "the argument has to be a number of nodes" }
}

// Connects the network, and checks that one fewer addition than there were pieces left one piece.
// Returns the time that connecting took.
pub fn connect_and_check(name: Str, edit network: Network, edit rng: random.Rng) -> Duration {
  before = network.piece_count()
  start = Clock.monotonic()
  network.connect(edit rng)
  taken = Clock.monotonic() - start

  (added, after) = (network.count_of(:added), network.piece_count())
  if added != before - 1 or after != 1 {
    fail Wrong { what: "{name}: {added} edges left {after} of {before} pieces" }
  }

  taken
}
