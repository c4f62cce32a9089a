// Grows one piece from a community's first node, until it has every node that can be reached over
// pairs whose chance isn't zero.
//
// At each step, a random node of the piece is the host, and takes in the next node of a community
// that it may be linked with. All the nodes that can still be hosts are equally likely, so edges
// only pile up on a node, or form a long path, where the chances leave little choice.

import random
import ./communities { Communities, links_go_both_ways }
import ./edge { NodeCount }
import ./forest { Forest, node_0_is_counted }
import ./joiner { Joiner }
import ./pairs { Span }
import ./source { below }

type Growth {
  anchor: u32,

  // The nodes of community c that are below ends[c] have been taken in.
  ends: List<NodeCount>,

  // Community c has no more guests in the communities below guests[c].
  guests: List<Size>,

  // No one has any in those below this. Without it, a million communities would each look at all
  // the others.
  first_open: Size = 0,

  // Each node that has been taken in has its community here, until that has no more guests.
  tickets: List<Size> = [],
  misses: Size = 0,
}

// Joins all the pieces that pairs whose chance isn't zero can.
pub fn grow_all(model: Communities, edit joiner: Joiner, seed: u64) {
  proved require joiner.adds_only_links(model)
  claim joiner.extends(old joiner) and joiner.adds_only_links(model)
  claim every community in 0..model.count() { has_all_links(model, joiner.forest, community) }

  var is_done = List.filled(model.count(), false)
  for root in 0..model.count() {
    invariant is_done.size == model.count() and every community in 0..model.count() {
      if community < root or is_done[community] { has_all_links(model, joiner.forest, community) }
    }

    proof if model.node_count() > 0 { node_0_is_counted(joiner.forest) }
    if joiner.forest.count == 1 { return }
    if is_done[root] or model.members(root).size() == 0 { continue }
    ends = grow(model, root, edit joiner, seed)
    is_done = List.filled_by(model.count(), community => {
      is_done[community] or ends[community] > model.members(community).start
    })
  }
}

// Returns where the nodes that were taken in end, for each community.
fn grow(model: Communities, root: Size, edit joiner: Joiner, seed: u64) -> List<NodeCount> {
  proved require root < model.count() and model.members(root).size() > 0
  proved require joiner.adds_only_links(model)
  claim joiner.extends(old joiner) and joiner.adds_only_links(model)
  claim result.size == model.count() and every community in 0..model.count() {
    if community == root or result[community] > model.members(community).start {
      has_all_links(model, joiner.forest, community)
    }
  }

  // The same numbers, a few steps sooner, say roughly which ticket will be read.
  var rng = random.stream(seed, root), ahead = copy rng
  for _ in 0..3 { _ = ahead.next() }

  var growth = Growth(model, root)
  growth.take_in(model, root, edit joiner)
  while joiner.forest.count > 1 and not growth.tickets.is_empty() {
    // What has been taken in is one piece, and each community that may still host has a ticket.
    invariant growth.is_sound(model) and growth.is_one_piece(model, joiner.forest)
    invariant growth.has_some_of(model, root)

    // A ticket only picks the host's community. The addition's own number picks the node.
    host = growth.tickets[below(rng.next(), growth.tickets.size)]
    growth.tickets.prefetch(below(ahead.next(), growth.tickets.size))
    growth.step(model, host, edit joiner)
  }

  proof growth_is_complete(model, growth, joiner.forest)
  growth.ends
}

fn Growth.new(model: Communities, root: Size) -> Growth {
  proved require root < model.count()
  claim result.is_sound(model) and result.anchor == model.members(root).start
  claim every community, end in result.ends { end == model.members(community).start }

  Growth {
    anchor: u32(model.members(root).start),
    ends: List.filled_by(model.count(), community => model.members(community).start),
    guests: List.filled(model.count(), Size(0)),
  }
}

// Has a node of this community take in a guest, if it has any left.
inline fn Growth.step(edit self, model: Communities, host: Size, edit joiner: Joiner) {
  proved require @is_sound(model) and @is_one_piece(model, joiner.forest)
  proved require joiner.adds_only_links(model)
    and host < model.count()
    and @has_some_of(model, host)
  claim joiner.extends(old joiner) and joiner.adds_only_links(model)
  claim @is_sound(model) and @is_one_piece(model, joiner.forest)
  claim every community, end in @ends { end >= (old @ends)[community] }

  guest = @next_guest(model, host) else {
    @count_miss(proof_only(model))
    return
  }

  hosts = Span { start: model.members(host).start, end: @ends[host] }
  joiner.join(u32(@ends[guest]), hosts, @anchor)
  @take_in(model, guest, edit joiner)
}

// Takes in the community's next nodes, for as long as they're in the piece.
inline fn Growth.take_in(edit self, model: Communities, community: Size, edit joiner: Joiner) {
  proved require community < model.count()
    and @is_sound(model)
    and @is_one_piece(model, joiner.forest)
  claim joiner.extends(old joiner) and joiner.added == (old joiner).added
  claim @is_sound(model) and @is_one_piece(model, joiner.forest)
  claim every other, end in @ends { end >= (old @ends)[other] }
  claim if (old @ends)[community] == @anchor < model.members(community).end {
    @has_some_of(model, community)
  }

  waiting = Span { start: @ends[community], end: model.members(community).end }
  @ends[community] = joiner.first_apart(waiting, @anchor)
  @tickets.grow_by(@ends[community] - waiting.start, community)
}

// Returns the first community that may be linked with this one, and has nodes left to take in.
fn Growth.next_guest(edit self, model: Communities, host: Size) -> Size? {
  proved require host < model.count() and @is_sound(model)
  claim @is_sound(model) and @ends == old @ends and @anchor == old @anchor
  claim if result is some(guest) {
    guest < model.count() and model.may_link(host, guest) and not @has_all_of(model, guest)
  }

  while @first_open < model.count() and @has_all_of(model, @first_open) { @first_open += 1 }
  for guest in max(@guests[host], @first_open)..model.count() {
    if model.may_link(host, guest) and not @has_all_of(model, guest) {
      @guests[host] = guest
      return guest
    }
  }

  @guests[host] = model.count()
  none
}

// A ticket misses if its community has no more guests. Those are thrown out together, once they've
// cost about as much time as that takes.
fn Growth.count_miss(edit self, model: ProofOnly<Communities>) {
  proved require @is_sound(model)
  claim @is_sound(model) and @ends == old @ends and @anchor == old @anchor

  if @misses < @tickets.size / 32 {
    @misses += 1
  } else {
    @tickets.retain(host => @guests[host] < @guests.size)
    @misses = 0
  }
}

fn Growth.has_all_of(self, model: Communities, community: Size) -> Bool {
  proved require community < model.count() == @ends.size

  @ends[community] == model.members(community).end
}

spec fn Growth.has_some_of(self, model: Communities, community: Int) -> Bool {
  0 <= community < model.count() == @ends.size and @ends[community] > model.members(community).start
}

// Whether the fields are as their comments say.
spec fn Growth.is_sound(self, model: Communities) -> Bool {
  @ends.size == @guests.size == model.count()
    and @first_open <= model.count()
    and (every community in 0..model.count() {
      model.members(community).start <= @ends[community] <= model.members(community).end
        and @guests[community] <= model.count()
    })
    and (every community in 0..@first_open { @has_all_of(model, community) })
    and (every host in 0..model.count() {
      every guest in 0..@guests[host] {
        not model.may_link(host, guest) or @has_all_of(model, guest)
      }
    })
    and (every host in @tickets { @has_some_of(model, host) })
    and every host in 0..model.count() {
      if @has_some_of(model, host) and @guests[host] < model.count() { @tickets.has(host) }
    }
}

// Whether all the nodes that have been taken in are in the anchor's piece.
spec fn Growth.is_one_piece(self, model: Communities, forest: Forest) -> Bool {
  @ends.size == model.count()
    and @anchor < forest.node_count() == model.node_count()
    and every colors: List<Int> {
      if forest.fits(colors) {
        every community in 0..model.count() {
          every node in model.members(community).start..min(@ends[community], model.node_count()) {
            colors[node] == colors[@anchor]
          }
        }
      }
    }
}

// Whether each node of the community is in one piece with all the nodes that it may be linked with.
pub spec fn has_all_links(model: Communities, forest: Forest, community: Int) -> Bool {
  forest.node_count() == model.node_count() and every colors: List<Int> {
    every a in 0..model.node_count() {
      every b in 0..model.node_count() {
        if forest.fits(colors) and model.community_of(a) == community and model.can_link(a, b) {
          colors[a] == colors[b]
        }
      }
    }
  }
}

proof fn growth_is_complete(model: Communities, growth: Growth, forest: Forest) {
  require growth.is_sound(model), growth.is_one_piece(model, forest)
  require forest.count <= 1 or growth.tickets.is_empty()
  claim every community in 0..model.count() {
    if growth.has_some_of(model, community) { has_all_links(model, forest, community) }
  }

  node_0_is_counted(forest)
  links_go_both_ways(model)

  // With no tickets left, a's community has taken in all of b's, which has then taken in all of
  // a's.
  prove every a in 0..model.node_count() {
    every b in 0..model.node_count() {
      if growth.tickets.is_empty()
          and growth.has_some_of(model, model.community_of(a))
          and model.can_link(a, b) {
        growth.has_all_of(model, model.community_of(b))
          and growth.has_all_of(model, model.community_of(a))
      }
    }
  }
}
