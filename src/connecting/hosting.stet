// The second stage of choosing additions. It adds to the piece of a community's first node, until
// that has every node that can be reached over pairs whose chance isn't zero.
//
// The piece's communities take turns as the host. In its turn, a host takes in one guest for each
// node that it has in the piece, each from a random community that it may be linked with. So in a
// round of turns, a node gains about one edge at most, and a path about one community. Edges only
// pile up, or form a long path, if it takes many rounds to reach every node.

import random
import ../communities { Communities, links_go_both_ways }
import ../edge { NodeCount }
import ../forest { Forest, node_0_is_counted }
import ../pairs { Span }
import ../source { below }
import ./joiner { Joiner }

type Hosting {
  anchor: u32,
  rng: random.Rng,

  // The nodes of community c that are below ends[c] have been taken in.
  ends: List<NodeCount>,

  // The communities that are waiting for a turn. Each that has a node in the piece is here, until
  // it has no more guests.
  hosts: Deque<Size> = Deque(),

  // Each community that has nodes left is here. The others are dropped as they're picked.
  open: List<Size>,

  // A host that seldom finds a guest in `open` has its own such list.
  guests: Map<Size, List<Size>> = Map(),
}

// A host only gets its own list after this many misses in a row, since lists for all could take
// memory for every two communities.
const most_misses = 16

// Joins all the pieces that pairs whose chance isn't zero can.
pub fn join_between(model: Communities, edit joiner: Joiner, seed: u64) {
  proved require joiner.adds_only_links(model)
  claim joiner.extends(old joiner) and joiner.adds_only_links(model)
  claim every community in 0..model.count() { has_all_links(model, joiner.forest, community) }

  var is_done = List.filled(model.count(), false)
  for root in 0..model.count() {
    invariant is_done.size == model.count() and every community in 0..model.count() {
      if community < root or is_done[community] { has_all_links(model, joiner.forest, community) }
    }

    proof if model.node_count() > 0 { node_0_is_counted(joiner.forest) }
    if joiner.forest.count == 1 { return }
    if is_done[root] or model.members(root).size() == 0 { continue }
    ends = host_from(model, root, edit joiner, seed)
    is_done = List.filled_by(model.count(), community => {
      is_done[community] or ends[community] > model.members(community).start
    })
  }
}

// Returns where the nodes that were taken in end, for each community.
fn host_from(model: Communities, root: Size, edit joiner: Joiner, seed: u64) -> List<NodeCount> {
  proved require root < model.count() and model.members(root).size() > 0
  proved require joiner.adds_only_links(model)
  claim joiner.extends(old joiner) and joiner.adds_only_links(model)
  claim result.size == model.count() and every community in 0..model.count() {
    if community == root or result[community] > model.members(community).start {
      has_all_links(model, joiner.forest, community)
    }
  }

  var hosting = Hosting(model, root, seed)
  hosting.take_in(model, root, edit joiner)
  while joiner.forest.count > 1 and not hosting.hosts.is_empty() {
    // What has been taken in is one piece, and each community that may still host is waiting to.
    invariant hosting.is_sound(model) and hosting.is_one_piece(model, joiner.forest)
    invariant hosting.has_some_of(model, root)

    hosting.take_turn(model, edit joiner)
  }

  proof hosting_is_complete(model, hosting, joiner.forest)
  hosting.ends
}

fn Hosting.new(model: Communities, root: Size, seed: u64) -> Hosting {
  proved require root < model.count()
  claim result.is_sound(model) and result.anchor == model.members(root).start
  claim every community, end in result.ends { end == model.members(community).start }

  Hosting {
    anchor: u32(model.members(root).start),
    rng: random.stream(seed, root),
    ends: List.filled_by(model.count(), community => model.members(community).start),
    open: List.filled_by(model.count(), community => community),
  }
}

// Has the first host take in its guests, and then wait again unless it ran out of them.
inline fn Hosting.take_turn(edit self, model: Communities, edit joiner: Joiner) {
  proved require @is_sound(model) and @is_one_piece(model, joiner.forest)
  proved require joiner.adds_only_links(model) and not @hosts.is_empty()
  claim joiner.extends(old joiner) and joiner.adds_only_links(model)
  claim @is_sound(model) and @is_one_piece(model, joiner.forest)
  claim every community, end in @ends { end >= (old @ends)[community] }

  host = @hosts[0]
  nodes = Span { start: model.members(host).start, end: @ends[host] }
  for _ in 0..nodes.size() {
    invariant joiner.extends(old joiner) and joiner.adds_only_links(model)
    invariant @is_sound(model) and @is_one_piece(model, joiner.forest) and @hosts.first() == host
    invariant every community, end in @ends { end >= (old @ends)[community] }

    guest = @next_guest(model, host) else {
      @hosts.pop_front()
      return
    }

    // The addition's own number picks one of the host's nodes.
    joiner.join(u32(@ends[guest]), nodes, @anchor)
    @take_in(model, guest, edit joiner)
  }

  @hosts.pop_front()
  @hosts.push_back(host)
}

// Takes in the community's next nodes, for as long as they're in the piece.
inline fn Hosting.take_in(edit self, model: Communities, community: Size, edit joiner: Joiner) {
  proved require community < model.count()
    and @is_sound(model)
    and @is_one_piece(model, joiner.forest)
  claim joiner.extends(old joiner) and joiner.added == (old joiner).added
  claim @is_sound(model) and @is_one_piece(model, joiner.forest)
  claim every other, end in @ends { end >= (old @ends)[other] }
  claim (old @hosts).is_empty() or @hosts.first() == (old @hosts).first()
  claim if (old @ends)[community] == @anchor < model.members(community).end {
    @has_some_of(model, community)
  }

  waiting = Span { start: @ends[community], end: model.members(community).end }
  @ends[community] = joiner.first_apart(waiting, @anchor)
  if model.members(community).start == waiting.start < @ends[community] {
    @hosts.push_back(community)
  }
}

// Returns a random community that may be linked with this one, and has nodes left to take in.
fn Hosting.next_guest(edit self, model: Communities, host: Size) -> Size? {
  proved require host < model.count() == @ends.size and @lists_every_guest(model)
  claim @lists_every_guest(model)
  claim @ends == old @ends and @anchor == old @anchor and identical(@hosts, old @hosts)
  claim if result is some(guest) {
    @can_host(model, host, guest)
  } else {
    every guest in 0..model.count() { not @can_host(model, host, guest) }
  }

  if edit @guests.get(host) is some(guests) { return pick(model, @ends, edit guests, edit @rng) }
  for _ in 0..most_misses {
    invariant @lists_every_guest(model)

    guest = try pick(model, @ends, edit @open, edit @rng)
    if model.may_link(host, guest) { return guest }
  }

  @guests[host] = @open.filter(guest => model.may_link(host, guest))
  pick(model, @ends, edit @guests[host], edit @rng)
}

// Returns a random one of these communities that has nodes left, and drops any others that it
// meets.
inline fn pick(
  model: Communities,
  ends: [NodeCount],
  edit choices: List<Size>,
  edit rng: random.Rng,
) -> Size? {
  proved require ends.size == model.count() and every choice in choices { choice < ends.size }
  claim every choice in choices { (old choices).has(choice) }
  claim every choice in old choices { choices.has(choice) or not is_open(model, ends, choice) }
  claim if result is some(choice) {
    choices.has(choice) and is_open(model, ends, choice)
  } else {
    choices.is_empty()
  }

  while not choices.is_empty() {
    invariant every choice in choices { (old choices).has(choice) }
    invariant every choice in old choices {
      choices.has(choice) or not is_open(model, ends, choice)
    }

    decreases choices.size

    // Without a matrix, any two communities may be linked, so one guest is as good as another.
    // There may be millions, and keeping to the last few spares the cache.
    reach = if model.has_matrix() { choices.size } else { min(choices.size, 256) }
    at = choices.size - 1 - below(rng.next(), reach)
    if is_open(model, ends, choices[at]) { return choices[at] }
    choices.swap_remove(at)
  }

  none
}

// Whether the community has nodes left to take in.
fn is_open(model: Communities, ends: [NodeCount], community: Size) -> Bool {
  proved require community < model.count() == ends.size

  ends[community] < model.members(community).end
}

spec fn Hosting.can_host(self, model: Communities, host: Int, guest: Int) -> Bool {
  0 <= host < model.count() == @ends.size
    and 0 <= guest < model.count()
    and model.may_link(host, guest)
    and is_open(model, @ends, guest)
}

spec fn Hosting.has_some_of(self, model: Communities, community: Int) -> Bool {
  0 <= community < model.count() == @ends.size and @ends[community] > model.members(community).start
}

// Whether the fields are as their comments say.
spec fn Hosting.is_sound(self, model: Communities) -> Bool {
  @lists_every_guest(model)
    and (every community in 0..model.count() {
      model.members(community).start <= @ends[community] <= model.members(community).end
    })
    and (every host in @hosts { @has_some_of(model, host) })
    and every host in 0..model.count() {
      every guest in 0..model.count() {
        if @has_some_of(model, host) and @can_host(model, host, guest) { @hosts.has(host) }
      }
    }
}

// Whether `open` and `guests` leave out no guest, and a host's own list has no chance of zero.
spec fn Hosting.lists_every_guest(self, model: Communities) -> Bool {
  @ends.size == model.count()
    and (every guest in @open { guest < model.count() })
    and (every guest in 0..model.count() { @open.has(guest) or not is_open(model, @ends, guest) })
    and every host, guests in @guests {
      host < model.count()
        and (every guest in guests { guest < model.count() and model.may_link(host, guest) })
        and every guest in 0..model.count() {
          guests.has(guest) or not @can_host(model, host, guest)
        }
    }
}

// Whether all the nodes that have been taken in are in the anchor's piece.
spec fn Hosting.is_one_piece(self, model: Communities, forest: Forest) -> Bool {
  @ends.size == model.count()
    and @anchor < forest.node_count() == model.node_count()
    and every colors: List<Int> {
      if forest.fits(colors) {
        every community in 0..model.count() {
          every node in model.members(community).start..min(@ends[community], model.node_count()) {
            colors[node] == colors[@anchor]
          }
        }
      }
    }
}

// Whether each node of the community is in one piece with all the nodes that it may be linked with.
pub spec fn has_all_links(model: Communities, forest: Forest, community: Int) -> Bool {
  forest.node_count() == model.node_count() and every colors: List<Int> {
    every a in 0..model.node_count() {
      every b in 0..model.node_count() {
        if forest.fits(colors) and model.community_of(a) == community and model.can_link(a, b) {
          colors[a] == colors[b]
        }
      }
    }
  }
}

proof fn hosting_is_complete(model: Communities, hosting: Hosting, forest: Forest) {
  require hosting.is_sound(model), hosting.is_one_piece(model, forest)
  require forest.count <= 1 or hosting.hosts.is_empty()
  claim every community in 0..model.count() {
    if hosting.has_some_of(model, community) { has_all_links(model, forest, community) }
  }

  node_0_is_counted(forest)

  // A guest may host in turn, since the chances are symmetric.
  links_go_both_ways(model)

  // With no hosts left, a's community has taken in all of b's, which has then taken in all of
  // a's.
  prove every a in 0..model.node_count() {
    every b in 0..model.node_count() {
      if hosting.hosts.is_empty()
          and hosting.has_some_of(model, model.community_of(a))
          and model.can_link(a, b) {
        not is_open(model, hosting.ends, model.community_of(b))
          and not is_open(model, hosting.ends, model.community_of(a))
      }
    }
  }
}
