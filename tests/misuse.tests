// Two slips that the package can't tell from proper use. README.md says what each leads to.

import planted { Pieces, Source }
import random
import ./helpers { is_simple, pairs_of, pieces_of, streamed }

data Generator32 { rng: random.Rng }

fn Generator32.next(edit self) -> u32 { u32(@rng.next() >> 32) }

data Narrow { generator: Generator32 }

Narrow is Source {
  fn bits(edit self) -> u64 { u64(@generator.next()) }
}

// This is the source that README.md shows.
data Wide { generator: Generator32 }

Wide is Source {
  fn bits(edit self) -> u64 {
    high = u64(@generator.next())
    low = u64(@generator.next())
    (high << 32) | low
  }
}

test "a 32-bit generator draws far too few edges, until it's made into a 64-bit source" {
  model = planted.communities([600, 400], within: 0.01, between: 0.0005)
  generator = Generator32 { rng: random.new(7) }
  var narrow = Narrow { generator }, wide = Wide { generator }
  var network = model.generate(edit narrow)
  expect network.edges.size == 117 and is_simple(1000, network.edges)
  network.shuffle(edit narrow)
  for node in 0..1000 { expect network.drawn_number_of(node) == (node + 1) % 1000 }

  expect 2500 <= model.generate(edit wide).edges.size <= 2930
}

test "additions only avoid the edges that the pieces were given" {
  model = planted.communities(List.filled(100, 10), within: 0.5, between: 0.001)
  var rng = random.new(7)
  drawn = streamed(model, edit rng)
  are_given = each(true, false)
  pieces = if are_given { pieces_of(1000, drawn) } else { Pieces.new(1000) }
  added = model.connecting_edges(pieces, edit rng)
  repeats = pairs_of(added).intersection(pairs_of(drawn)).size
  expect (added.size, repeats) == if are_given { (2, 0) } else { (999, 472) }
}
