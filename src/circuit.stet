// A network with each of its switches open or closed. It never has a parallel path or an overload.
import ./flow { Feed }
import ./network { Network, PlaceId, SwitchId }

// Why some switches can't be closed together. It's `parallel` if power would reach a place by two
// paths.
pub type CircuitError = parallel | overload(PlaceId)

// `closed` has an item for each switch, and `feeds` and `loads` have one for each place.
pub type Circuit {
  pub readonly network: Network,
  pub readonly closed: List<Bool>,
  pub readonly feeds: List<Feed>,
  pub readonly loads: List<Size>,
}
  claim flow.is_traced(@network, @closed, @feeds)
  claim flow.is_radial(@network, @closed, @feeds)
  claim flow.is_balanced(@network, @feeds, @loads)

  // No line or source ever carries more than it can.
  claim every place, load in @loads { load <= @network.places[place].capacity_kw }

// The feeds and loads aren't saved, but worked out again when a circuit is read back.
pub data SavedCircuit { network: Network, closed: List<Bool> }
  where closed.size == network.switches.size

pub Circuit is StandIn {
  fn stand_in(self) -> SavedCircuit { SavedCircuit { network: @network, closed: @closed } }

  fn from_stand_in(take saved: SavedCircuit) -> Circuit? {
    Circuit(saved.network, saved.closed) catch _ { return none }
  }
}

// Whether there's any circuit with those switches closed. Every circuit is radial and within its
// capacities.
pub spec fn is_safe(network: Network, closed: [Bool]) -> Bool {
  any circuit: Circuit { circuit.fits(network, closed) }
}

spec fn Circuit.fits(self, network: Network, closed: [Bool]) -> Bool {
  @network == network and @closed == closed
}

// Fails with a CircuitError if those switches can't be closed together.
pub fn Circuit.new(take network: Network, take closed: List<Bool>) -> Circuit {
  require closed.size == network.switches.size
  claim if succeeds { result.network == network and result.closed == closed }
  claim if is_safe(network, closed) { succeeds }

  feeds = flow.trace_feeds(network, closed)
  prove every safe: Circuit {
    if safe.fits(network, closed) {
      safe.has_all_of(feeds) and flow.is_radial(network, closed, feeds)
    }
  } by {
    traces_alike(safe, feeds)
  }

  if not flow.is_radial(network, closed, feeds) { fail CircuitError.parallel }

  loads = flow.loads_for(network, feeds)
  prove every safe: Circuit {
    if safe.fits(network, closed) {
      every place, load in loads { load <= network.places[place].capacity_kw }
    }
  } by {
    loads_alike(safe, feeds, loads)
  }

  for place, load in loads {
    if load > network.places[place].capacity_kw { fail CircuitError.overload(place) }
  }

  Circuit { network, closed, feeds, loads }
}

// Whether no path of closed switches joins this place to a source.
pub fn Circuit.is_dark(self, place: PlaceId) -> Bool { @feeds.get(place) is some(:dead) }

pub spec fn Circuit.is_closed(self, switch: SwitchId) -> Bool { @closed.get(switch) == true }

// Whether this is the same network as `before`, and all that was dark there still is.
pub spec fn Circuit.switches_nothing_on(self, before: Circuit) -> Bool {
  @network == before.network and every place in 0..before.feeds.size {
    if before.is_dark(place) { @is_dark(place) }
  }
}

pub fn Circuit.close(edit self, switch: SwitchId) {
  claim @network == old @network
  claim if fails { identical(self, old self) }
  claim if succeeds { @closed == (old @closed).with_item_at(switch, true) }
  claim if is_safe(old @network, (old @closed).with_item_at(switch, true)) { succeeds }

  var closed = copy @closed
  closed[switch] = true
  self = Circuit(copy @network, closed)
}

// Opening is never refused, since it can't switch anything on or add to a load.
pub fn Circuit.open(edit self, switch: SwitchId) {
  claim @closed == (old @closed).with_item_at(switch, false)
  claim @switches_nothing_on(old self)

  var closed = copy @closed
  closed[switch] = false
  feeds = flow.trace_feeds(@network, closed)
  loads = flow.loads_for(@network, feeds)
  prove every place, feed in feeds { feed is :dead or feed == @feeds[place] } by {
    flow.opening_keeps_feed(@network, @closed, @feeds, closed, feeds, place)
  }

  prove every place, load in loads { load <= @loads[place] } by {
    flow.shedding_lowers_load(@network, @closed, @feeds, @loads, feeds, loads, place)
  }

  @closed = closed
  @feeds = feeds
  @loads = loads
}

pub spec fn Circuit.customers_without_power(self) -> Int {
  range_list(0, @feeds.size)
    .sum(place => if @is_dark(place) { @network.places[place].customers } else { 0 })
}

pub fn Circuit.dark_customers(self) -> Size {
  claim result == @customers_without_power()

  var dark = 0
  for id, place in @network.places {
    if @is_dark(id) { dark += place.customers }
  }

  dark
}

// The network on an ordinary day, when all but the spare connections are closed.
pub fn normal(take network: Network) -> Circuit {
  closed = network.switches.map(switch => switch.kind is not :spare)
  Circuit(network, closed)
}

// ## Why a safe circuit is never refused

spec fn Circuit.has_all_of(self, feeds: [Feed]) -> Bool {
  feeds.size == @feeds.size
    and every place, feed in feeds { feed is :dead or feed == @feeds[place] }
}

// Tracing a circuit's switches again finds no new feed, and so no parallel path.
proof fn traces_alike(circuit: Circuit, feeds: [Feed]) {
  require flow.is_traced(circuit.network, circuit.closed, feeds)
  claim circuit.has_all_of(feeds) and flow.is_radial(circuit.network, circuit.closed, feeds)

  prove every place, feed in feeds { feed is :dead or feed == circuit.feeds[place] } by {
    flow.opening_keeps_feed(
      circuit.network, circuit.closed, circuit.feeds, circuit.closed, feeds, place,
    )
  }
}

// Nor does adding up the loads of those feeds find an overload.
proof fn loads_alike(circuit: Circuit, feeds: [Feed], loads: [Size]) {
  require circuit.has_all_of(feeds), flow.is_balanced(circuit.network, feeds, loads)
  claim every place, load in loads { load <= circuit.network.places[place].capacity_kw }

  prove every place, load in loads { load <= circuit.loads[place] } by {
    flow.shedding_lowers_load(
      circuit.network, circuit.closed, circuit.feeds, circuit.loads, feeds, loads, place,
    )
  }
}
