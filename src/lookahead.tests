// A stream gives the same edges whether or not it looks ahead, so only its own fields can show that
// it does.

import ./communities { Communities }
import ./hubs { Hubs }
import ./ring { Ring }
import ./shape { Shape }

// Returns how many edges a stream gives, and how many of those it had worked out ahead.
fn count_edges(shape: Shape) -> (Int, Int) {
  var lookahead = Lookahead(shape.walk()), rng = random.new(1), given = 0, ahead = 0
  loop {
    (at, drawn_end) = (lookahead.at, lookahead.drawn_end)
    if lookahead.next(edit rng) is none { return (given, ahead) }
    given += 1

    // An edge that was ready doesn't count if its run was taken back.
    if at < drawn_end and (lookahead.at, lookahead.drawn_end) == (at + 1, drawn_end) { ahead += 1 }
  }
}

test "a stream of hubs works out most of its edges ahead" {
  (given, ahead) = count_edges(:hubs(Hubs(100_000, 5)))
  expect given == 499_985 and ahead > given * 9 / 10
}

test "a stream of communities, or of a ring's shortcuts, works out most of its edges ahead" {
  communities = Shape.communities(Communities.uniform([10_000, 10_000], 1e-3, 1e-4))
  (given, ahead) = count_edges(each(communities, Shape.ring(Ring(20_000, 0, 5e-4))))
  expect ahead > given * 9 / 10
}
