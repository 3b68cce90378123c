// Where the power goes, given which switches are closed.
import ./network { Network, PlaceId, SwitchId }

// How a place gets its power. A Link's `depth` is the number of switches back to the source.
pub type Feed = dead | source | fed(Link)
pub data Link { switch: SwitchId, upstream: PlaceId, depth: Size }

pub fn Feed.is_live(self) -> Bool { self is not :dead }

pub fn Feed.depth(self) -> Size {
  if self is :fed(link) { link.depth } else { 0 }
}

pub fn Feed.is_through(self, switch: SwitchId) -> Bool {
  self is :fed(link) and link.switch == switch
}

pub fn Feed.is_from(self, place: PlaceId) -> Bool { self is :fed(link) and link.upstream == place }

// Each live place is a source, or is fed through a closed switch from a live place that's nearer to
// one. So nothing is live without a path back to a source.
pub spec fn leads_to_sources(network: Network, closed: [Bool], feeds: [Feed]) -> Bool {
  feeds.size == network.places.size
    and closed.size == network.switches.size
    and (every place, feed in feeds { (feed is :source) == network.places[place].is_source })
    and every place, feed in feeds {
      if feed is :fed(link) {
        link.switch < closed.size
          and closed[link.switch]
          and network.switches[link.switch].joins(link.upstream, place)
          and link.upstream < feeds.size
          and feeds[link.upstream].is_live()
          and link.depth == feeds[link.upstream].depth() + 1
      }
    }
}

// Power also crosses every closed switch, so everything with such a path is live.
pub spec fn is_traced(network: Network, closed: [Bool], feeds: [Feed]) -> Bool {
  leads_to_sources(network, closed, feeds) and every id, switch in network.switches {
    if closed[id] { feeds[switch.from].is_live() == feeds[switch.to].is_live() }
  }
}

// Follows the power out from the sources, and returns each place's feed.
pub fn trace_feeds(network: Network, closed: [Bool]) -> List<Feed> {
  require closed.size == network.switches.size
  claim is_traced(network, closed, result)
  claim never panics

  var feeds = network.places.map(place => if place.is_source { Feed.source } else { Feed.dead })
  neighbors = closed_neighbors(network, closed)
  var frontier = network.sources()
  while not frontier.is_empty() {
    invariant leads_to_sources(network, closed, feeds) and is_shallow(feeds)
    invariant every place, feed in feeds {
      feed is :dead or frontier.has(place) or are_live(neighbors[place], feeds)
    }

    upstream = frontier.remove(frontier.size - 1)
    for done, next in neighbors[upstream] {
      invariant every place in frontier { place < feeds.size and feeds[place].is_live() }
      invariant feeds[upstream].is_live() and are_live(neighbors[upstream][..done], feeds)
      invariant every place, feed in feeds {
        feed is :dead
          or frontier.has(place)
          or place == upstream
          or are_live(neighbors[place], feeds)
      }

      if feeds[next.place].is_live() { continue }
      feeds[next.place] =
        :fed(Link { switch: next.switch, upstream, depth: feeds[upstream].depth() + 1 })
      frontier.push(next.place)
    }
  }

  feeds
}

// No place is more switches from its source than there are live places, so no depth overflows.
spec fn is_shallow(feeds: [Feed]) -> Bool {
  every feed in feeds { feed.depth() <= feeds.count(other => other is not :dead) }
}

data Neighbor { place: PlaceId, switch: SwitchId }

spec fn are_live(neighbors: [Neighbor], feeds: [Feed]) -> Bool {
  every next in neighbors { next.place < feeds.size and feeds[next.place].is_live() }
}

// Returns what each place is joined to by a closed switch.
fn closed_neighbors(network: Network, closed: [Bool]) -> List<List<Neighbor>> {
  require closed.size == network.switches.size
  claim lists_closed(network, closed, closed.size, result)

  var neighbors = List.filled(network.places.size, List<Neighbor>())
  for id, switch in network.switches {
    invariant lists_closed(network, closed, id, neighbors)

    if not closed[id] { continue }
    neighbors[switch.from].push(Neighbor { place: switch.to, switch: id })
    neighbors[switch.to].push(Neighbor { place: switch.from, switch: id })
  }

  neighbors
}

// `neighbors` has only closed switches, and has both ends of each of them before `end`.
spec fn lists_closed(
  network: Network,
  closed: [Bool],
  end: Int,
  neighbors: [List<Neighbor>],
) -> Bool {
  require closed.size == network.switches.size

  neighbors.size == network.places.size
    and (every place, joined in neighbors {
      every next in joined {
        next.switch < closed.size
          and closed[next.switch]
          and network.switches[next.switch].joins(place, next.place)
      }
    })
    and every id, switch in network.switches {
      if id < end and closed[id] {
        neighbors[switch.from].has(Neighbor { place: switch.to, switch: id })
          and neighbors[switch.to].has(Neighbor { place: switch.from, switch: id })
      }
    }
}

// Whether power reaches each place by only one path. A live, closed switch that feeds neither of
// its ends would complete a loop, or join two sources.
pub fn is_radial(network: Network, closed: [Bool], feeds: [Feed]) -> Bool {
  require closed.size == network.switches.size, feeds.size == network.places.size

  every id, switch in network.switches {
    not closed[id]
      or not feeds[switch.from].is_live()
      or feeds[switch.from].is_through(id)
      or feeds[switch.to].is_through(id)
  }
}

// A live place carries its own demand, and the loads of the places that it feeds.
pub spec fn is_balanced_at(network: Network, feeds: [Feed], loads: [Size], place: PlaceId) -> Bool {
  require place < feeds.size, feeds.size == network.places.size, loads.size == feeds.size

  loads[place]
    == if feeds[place].is_live() {
      network.places[place].demand_kw + passed_on(feeds, loads, place)
    } else {
      0
    }
}

spec fn passed_on(feeds: [Feed], loads: [Size], place: PlaceId) -> Int {
  require loads.size == feeds.size

  range_list(0, feeds.size).sum(other => if feeds[other].is_from(place) { loads[other] } else { 0 })
}

pub spec fn is_balanced(network: Network, feeds: [Feed], loads: [Size]) -> Bool {
  feeds.size == network.places.size
    and loads.size == feeds.size
    and every place in 0..feeds.size { is_balanced_at(network, feeds, loads, place) }
}

// Returns the kilowatts that each place carries.
pub fn loads_for(network: Network, feeds: [Feed]) -> List<Size> {
  require feeds.size == network.places.size
  proved require every feed in feeds {
    if feed is :fed(link) {
      link.upstream < feeds.size and feeds[link.upstream].depth() < link.depth
    }
  }

  claim is_balanced(network, feeds, result)

  places = List.filled_by(feeds.size, place => place)
  farthest_first = places.sorted_by(place => -feeds[place].depth())
  var loads = List<Size>.filled(feeds.size, 0), beyond = List<Size>.filled(feeds.size, 0)
  for done, place in farthest_first {
    invariant every i in 0..done { is_balanced_at(network, feeds, loads, farthest_first[i]) }
    invariant every i in done..feeds.size { loads[farthest_first[i]] == 0 }
    invariant every other in 0..feeds.size { beyond[other] == passed_on(feeds, loads, other) }

    if not feeds[place].is_live() { continue }
    load = network.places[place].demand_kw + beyond[place]
    spec before = loads
    loads[place] = load
    if feeds[place] is :fed(link) { beyond[link.upstream] += load }
    prove every other in 0..feeds.size {
      passed_on(feeds, loads, other)
        == passed_on(feeds, before, other) + if feeds[place].is_from(other) { load } else { 0 }
    } by {
      one_load_changes(feeds, before, place, load, other)
    }
  }

  loads
}

proof fn one_load_changes(
  feeds: [Feed],
  loads: [Size],
  changed: PlaceId,
  load: Size,
  place: PlaceId,
) {
  require loads.size == feeds.size, changed < feeds.size
  claim passed_on(feeds, loads.with_item_at(changed, load), place)
    == passed_on(feeds, loads, place)
      + if feeds[changed].is_from(place) { load - loads[changed] } else { 0 }

  sum_differs_at(
    range_list(0, feeds.size),
    changed,
    other => if feeds[other].is_from(place) { loads[other] } else { 0 },
    other => if feeds[other].is_from(place) { loads.with_item_at(changed, load)[other] } else { 0 },
  )
}

// A section that's dead really is cut off: no path of closed switches joins it to any source.
pub proof fn every_path_from_a_source_is_live(
  network: Network,
  closed: [Bool],
  feeds: [Feed],
  path: [PlaceId],
) {
  require is_traced(network, closed, feeds), every place in path { place < feeds.size }
  require path.size > 0, network.places[path[0]].is_source
  require every step in 1..path.size {
    any id, switch in network.switches { closed[id] and switch.joins(path[step - 1], path[step]) }
  }

  claim feeds[path[path.size - 1]].is_live()

  if path.size > 1 {
    every_path_from_a_source_is_live(network, closed, feeds, path[..path.size - 1])
  }
}

// This is a record so that `any` and `every` cover paths of any length.
spec data PowerPath { places: List<PlaceId> }

// Whether the path leads from a source to `end`, with each place joined to the next by a closed
// switch.
spec fn is_path(network: Network, closed: [Bool], path: PowerPath, end: PlaceId) -> Bool {
  places = path.places
  places.size > 0
    and (every place in places { place < network.places.size })
    and network.places[places[0]].is_source
    and places[places.size - 1] == end
    and every step in 1..places.size {
      any id, switch in network.switches {
        closed.get(id) == true and switch.joins(places[step - 1], places[step])
      }
    }
}

pub spec fn has_path(network: Network, closed: [Bool], end: PlaceId) -> Bool {
  any path: PowerPath { is_path(network, closed, path, end) }
}

// Tracing finds just the places that have such a path.
pub proof fn live_means_a_path(network: Network, closed: [Bool], feeds: [Feed], place: PlaceId) {
  require is_traced(network, closed, feeds), place < feeds.size
  decreases feeds[place].depth()
  claim feeds[place].is_live() == has_path(network, closed, place)

  prove every path: PowerPath {
    if is_path(network, closed, path, place) { feeds[place].is_live() }
  } by {
    every_path_from_a_source_is_live(network, closed, feeds, path.places)
  }

  if feeds[place] is :source {
    prove is_path(network, closed, PowerPath { places: [place] }, place)
  }

  if feeds[place] is :fed(link) {
    live_means_a_path(network, closed, feeds, link.upstream)
    prove every path: PowerPath {
      if is_path(network, closed, path, link.upstream) {
        is_path(network, closed, PowerPath { places: path.places + [place] }, place)
      }
    }
  }
}

// ## Opening switches

pub spec fn closes_nothing(closed: [Bool], now_closed: [Bool]) -> Bool {
  now_closed.size == closed.size and every id in 0..closed.size { closed[id] or not now_closed[id] }
}

pub proof fn opening_adds_no_path(
  network: Network,
  closed: [Bool],
  now_closed: [Bool],
  end: PlaceId,
) {
  require closes_nothing(closed, now_closed)
  claim if has_path(network, now_closed, end) { has_path(network, closed, end) }
}

// In a radial network, whatever stays live is fed just as it was.
pub proof fn opening_keeps_feed(
  network: Network,
  closed: [Bool],
  feeds: [Feed],
  now_closed: [Bool],
  now_feeds: [Feed],
  place: PlaceId,
) {
  require is_traced(network, closed, feeds), is_radial(network, closed, feeds)
  require is_traced(network, now_closed, now_feeds), closes_nothing(closed, now_closed)
  require place < feeds.size
  decreases now_feeds[place].depth()
  claim now_feeds[place] is :dead or now_feeds[place] == feeds[place]

  if now_feeds[place] is :fed(link) {
    opening_keeps_feed(network, closed, feeds, now_closed, now_feeds, link.upstream)
  }
}

// If some places go dead and the rest keep their feeds, no line's load goes up.
pub proof fn shedding_lowers_load(
  network: Network,
  closed: [Bool],
  feeds: [Feed],
  loads: [Size],
  now_feeds: [Feed],
  now_loads: [Size],
  place: PlaceId,
) {
  require is_traced(network, closed, feeds), place < feeds.size
  require is_balanced(network, feeds, loads), is_balanced(network, now_feeds, now_loads)
  require every other, feed in now_feeds { feed is :dead or feed == feeds[other] }
  decreases feeds.sum(feed => feed.depth()) - feeds[place].depth()
  claim now_loads[place] <= loads[place]

  prove every other in 0..feeds.size {
    if feeds[other].is_from(place) { now_loads[other] <= loads[other] }
  } by {
    shedding_lowers_load(network, closed, feeds, loads, now_feeds, now_loads, other)
  }
}
