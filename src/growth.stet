// Grows one piece from a community's first node, until it has every node that can be reached over
// pairs whose chance isn't zero.
//
// At each step, a random node of the piece is the host, and takes in the next node of a community
// that it may be linked with. All the nodes that can still be hosts are equally likely, so edges
// only pile up on a node, or form a long path, where the chances leave little choice.

import random
import ./communities { Communities }
import ./edge { NodeCount }
import ./joiner { Joiner }
import ./pairs { Span }
import ./source { below }

type Growth {
  anchor: u32,

  // The nodes of community c that are below ends[c] have been taken in.
  ends: List<NodeCount>,

  // Community c has no more guests in the communities below guests[c].
  guests: List<Size>,

  // No one has any in those below this. Without it, a million communities would each look at all
  // the others.
  first_open: Size = 0,

  // Each node that has been taken in has its community here, until that has no more guests.
  tickets: List<Size> = [],
  misses: Size = 0,
}

// Joins all the pieces that pairs whose chance isn't zero can, if each community whose own chance
// isn't zero is in one piece already.
pub fn grow_all(model: Communities, edit joiner: Joiner, seed: u64) {
  var is_done = List.filled(model.count(), false)
  for root in 0..model.count() {
    if joiner.forest.count == 1 { return }
    if is_done[root] or model.members(root).size() == 0 { continue }

    ends = grow(model, root, edit joiner, seed)
    for community, end in ends {
      if end > model.members(community).start { is_done[community] = true }
    }
  }
}

// Returns where the nodes that were taken in end, for each community.
fn grow(model: Communities, root: Size, edit joiner: Joiner, seed: u64) -> List<NodeCount> {
  var growth = Growth {
    anchor: u32(model.members(root).start),
    ends: List.filled_by(model.count(), community => model.members(community).start),
    guests: List.filled(model.count(), Size(0)),
  }

  // The same numbers, a few steps sooner, say roughly which ticket will be read.
  var rng = random.stream(seed, root), ahead = copy rng
  for _ in 0..3 { _ = ahead.next() }

  growth.take_in(model, root, edit joiner)
  while joiner.forest.count > 1 and not growth.tickets.is_empty() {
    // A ticket only picks the host's community. The addition's own number picks the node.
    host = growth.tickets[below(rng.next(), growth.tickets.size)]
    growth.tickets.prefetch(below(ahead.next(), growth.tickets.size))
    if growth.next_guest(model, host) is some(guest) {
      hosts = Span { start: model.members(host).start, end: growth.ends[host] }
      joiner.join(u32(growth.ends[guest]), hosts, growth.anchor)
      growth.take_in(model, guest, edit joiner)
    } else {
      growth.count_miss()
    }
  }

  growth.ends
}

// Takes in the community's next nodes, for as long as they're in the piece.
fn Growth.take_in(edit self, model: Communities, community: Size, edit joiner: Joiner) {
  waiting = Span { start: @ends[community], end: model.members(community).end }
  @ends[community] = joiner.first_apart(waiting, @anchor)
  @tickets.grow_by(@ends[community] - waiting.start, community)
}

// Returns the first community that may be linked with this one, and has nodes left to take in.
fn Growth.next_guest(edit self, model: Communities, host: Size) -> Size? {
  while @first_open < model.count() and @has_all_of(model, @first_open) { @first_open += 1 }
  for guest in max(@guests[host], @first_open)..model.count() {
    if model.may_link(host, guest) and not @has_all_of(model, guest) {
      @guests[host] = guest
      return guest
    }
  }

  @guests[host] = model.count()
  none
}

// A ticket misses if its community has no more guests. Those are thrown out together, once they've
// cost about as much time as that takes.
fn Growth.count_miss(edit self) {
  @misses += 1
  if @misses > @tickets.size / 32 {
    @tickets.retain(host => @guests[host] < @guests.size)
    @misses = 0
  }
}

fn Growth.has_all_of(self, model: Communities, community: Size) -> Bool {
  @ends[community] == model.members(community).end
}
