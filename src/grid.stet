// A circuit after the storm: where it's broken, and how much of that the patrols have found.
import server/store
import ./circuit { Circuit, CircuitError }
import ./flow
import ./network { PlaceId, SwitchId }

pub type RepairMinutes = Int where 1 <= it <= 1440
pub data Break { section: PlaceId, repair_minutes: RepairMinutes }

// What the players know about a section.
pub type Finding = unknown | clear | broken(RepairMinutes) | repaired

// Why a close is refused. The circuit finds the last two, but only a grid can tell whether a `held`
// section would stay isolated, since that depends on which switches are blown.
pub type Hazard = held(PlaceId) | parallel | overload(PlaceId)

// `breaks` has those that are still to be repaired, and `storm` has all that there were at first.
// They're the drill's secret, so package.stet limits who may call the methods that give them away.
// `storm` is empty if the game began on the first or second of the versions that README.md lists.
pub type Grid {
  pub readonly circuit: Circuit,
  pub readonly blown: Set<SwitchId>,
  breaks: List<Break>,
  patrolled: Set<PlaceId> = Set(),
  repaired: Set<PlaceId> = Set(),
  storm: List<Break> = [],
}
  // A broken section never has power.
  claim every broken in @breaks { @circuit.is_dark(broken.section) }

  // Nothing but a patrol reveals a section.
  claim every method except [patrol] { identical(@patrolled, old @patrolled) }

  // What the storm did is never rewritten.
  claim every method { identical(@storm, old @storm) }

  // Nothing but a repair changes the breaks.
  claim every method except [repair] { identical(@breaks, old @breaks) }

pub Grid is store.Row

// The storm strikes.
pub fn Grid.new(take circuit: Circuit, take breaks: List<Break>) -> Grid {
  claim result.breaks == old breaks and result.storm == old breaks
  claim every section: PlaceId { result.finding(section) is :unknown }
  claim every id: SwitchId {
    result.blown.has(id) == has_opened(old circuit, result.circuit, id)
  }

  blown = blow_fuses(edit circuit, breaks)
  Grid { circuit, blown: Set.of(blown), storm: breaks, breaks }
}

// The same storm strikes the same town again.
pub fn Grid.just_after_the_storm(self) -> Grid {
  claim result.breaks == @storm and result.storm == @storm
  claim every section: PlaceId { result.finding(section) is :unknown }

  normal = circuit.normal(@circuit.network) catch _ { panic("the town worked before the storm") }
  Grid(normal, @storm)
}

spec fn has_opened(before: Circuit, after: Circuit, switch: SwitchId) -> Bool {
  before.is_closed(switch) and not after.is_closed(switch)
}

// Opens fuses until no break is live, and returns them. Those nearest a source go first, so a break
// that's beyond another doesn't give itself away by blowing a fuse of its own.
fn blow_fuses(edit circuit: Circuit, breaks: [Break]) -> List<SwitchId> {
  claim circuit.switches_nothing_on(old circuit)
  claim every broken in breaks { circuit.is_dark(broken.section) }
  claim every id: SwitchId { result.has(id) == has_opened(old circuit, circuit, id) }
  claim flow.closes_nothing(old circuit.closed, circuit.closed)

  // No fuse blows unless the power has reached a break.
  claim result.is_empty() == every broken in breaks { (old circuit).is_dark(broken.section) }

  var blown = List<SwitchId>()
  loop {
    invariant flow.closes_nothing(old circuit.closed, circuit.closed)
    invariant if blown.is_empty() {
      identical(circuit, old circuit)
    } else {
      any broken in breaks { not (old circuit).is_dark(broken.section) }
    }

    live = breaks.filter(broken => not circuit.is_dark(broken.section))
    fuses = live.map(broken => fuse_protecting(circuit, broken.section))
    fuse = fuses.min_by(link => link.depth) else return blown
    circuit.open(fuse.switch)
    blown.push(fuse.switch)
  }
}

// The first fuse on the way from a live section to its source. A switch at a source is its breaker,
// and acts as a fuse whatever its kind.
fn fuse_protecting(circuit: Circuit, section: PlaceId) -> flow.Link {
  claim circuit.is_closed(result.switch)

  var place = section
  loop {
    :fed(link) = circuit.feeds[place] else panic("a live section leads back to a source")
    is_fuse = circuit.network.switches[link.switch].kind is :fuse
    if is_fuse or circuit.feeds[link.upstream] is :source { return link }
    place = link.upstream
  }
}

// A blown switch carries no power, but it isn't open until a crew has opened it.
spec fn Grid.is_open(self, switch: SwitchId) -> Bool {
  not @circuit.is_closed(switch) and not @blown.has(switch)
}

spec fn Grid.crossable(self) -> [Bool] {
  range_list(0, @circuit.closed.size).map(switch => not @is_open(switch))
}

// Whether every path from a source to this section passes through an open switch.
pub spec fn Grid.is_behind_open_switches(self, section: PlaceId) -> Bool {
  not flow.has_path(@circuit.network, @crossable(), section)
}

// Whether some path would have no open switch, were this one closed.
spec fn Grid.would_expose(self, switch: SwitchId, section: PlaceId) -> Bool {
  flow.has_path(@circuit.network, @crossable().with_item_at(switch, true), section)
}

// Says of each switch whether it's closed or blown.
fn Grid.not_open(self) -> List<Bool> {
  claim result == @crossable()

  List.filled_by(@circuit.closed.size, id => @circuit.closed[id] or @blown.has(id))
}

pub fn Grid.is_isolated(self, section: PlaceId) -> Bool {
  claim result == (@circuit.is_dark(section) and @is_behind_open_switches(section))

  not_open = @not_open()
  reach = flow.trace_feeds(@circuit.network, not_open)
  prove if section < reach.size {
    (reach[section] is :dead) == @is_behind_open_switches(section)
  } by {
    flow.live_means_a_path(@circuit.network, not_open, reach, section)
  }

  proof isolated_and_dark(self, section)
  reach.get(section) is some(:dead)
}

// A section that's isolated is dark, and the two are the same if no switch is blown.
proof fn isolated_and_dark(grid: Grid, section: PlaceId) {
  claim if section < grid.circuit.feeds.size and grid.is_behind_open_switches(section) {
    grid.circuit.is_dark(section)
  }

  claim if grid.blown.size == 0 and grid.circuit.is_dark(section) {
    grid.is_behind_open_switches(section)
  }

  Circuit { network, closed, feeds, .. } = grid.circuit
  if section < feeds.size { flow.live_means_a_path(network, closed, feeds, section) }
  flow.opening_adds_no_path(network, grid.crossable(), closed, section)
  if grid.blown.size == 0 {
    flow.opening_adds_no_path(network, closed, grid.crossable(), section)
  }
}

// The first of the held sections that wouldn't be isolated if this switch were closed.
fn Grid.first_exposed_by(self, switch: SwitchId, held: [PlaceId]) -> PlaceId? {
  claim (result is none) == every section in held { not @would_expose(switch, section) }
  claim if result is some(section) { held.has(section) and @would_expose(switch, section) }

  if held.is_empty() { return none }

  var not_open = @not_open()
  not_open[switch] = true
  reach = flow.trace_feeds(@circuit.network, not_open)
  prove every place, feed in reach { feed.is_live() == @would_expose(switch, place) } by {
    flow.live_means_a_path(@circuit.network, not_open, reach, place)
  }

  held.first_where(section => reach[section].is_live())
}

// The same grid with just those switches marked as blown. It's only for upgrading an old drill.
pub fn Grid.with_blown(take self, take blown: Set<SwitchId>) -> Grid {
  claim identical(result.circuit, old @circuit)
  claim every section: PlaceId {
    if (old blown).size == 0 and result.circuit.is_dark(section) {
      result.is_behind_open_switches(section)
    }
  } by {
    isolated_and_dark(result, section)
  }

  Grid { ..self, blown }
}

pub fn Grid.open(edit self, switch: SwitchId) {
  claim @circuit.switches_nothing_on(old @circuit)
  claim @circuit.closed == (old @circuit.closed).with_item_at(switch, false)

  // A blown fuse that a crew opens is then just open, and the others stay as they were.
  claim every id: SwitchId { @blown.has(id) == (id != switch and (old @blown).has(id)) }

  claim every section: PlaceId {
    if (old self).is_behind_open_switches(section) { @is_behind_open_switches(section) }
  } by {
    flow.opening_adds_no_path(@circuit.network, (old self).crossable(), @crossable(), section)
  }

  @circuit.open(switch)
  _ = @blown.swap_remove(switch)
}

// Fails with a Hazard if it isn't safe. Returns false if the power reached a break and blew a fuse.
pub fn Grid.close(edit self, switch: SwitchId, held: [PlaceId]) -> Bool {
  claim @circuit.network == old @circuit.network
  claim if fails { identical(self, old self) }
  claim if succeeds {
    every section in held {
      @circuit.is_dark(section) and @is_behind_open_switches(section)
    }
  }

  // A close that would end a held section's isolation is refused for that reason before any other.
  claim if any section in held { (old self).would_expose(switch, section) } {
    fails :held(named) and held.has(named) and (old self).would_expose(switch, named)
  }

  // A safe close is never refused.
  claim if (every section in held { not (old self).would_expose(switch, section) })
      and circuit.is_safe(old @circuit.network, (old @circuit.closed).with_item_at(switch, true)) {
    succeeds
  }

  // The switch ends up closed or blown, and any other is newly blown only if this opened it.
  claim if succeeds { @circuit.is_closed(switch) != @blown.has(switch) }
  claim every id: SwitchId {
    id == switch
      or @blown.has(id) == ((old @blown).has(id) or has_opened(old @circuit, @circuit, id))
  }

  if @first_exposed_by(switch, held) is some(section) { fail Hazard.held(section) }

  @circuit.close(switch) catch problem { fail hazard_of(problem) }
  newly_blown = blow_fuses(edit @circuit, @breaks)
  _ = @blown.swap_remove(switch)
  @blown.extend(newly_blown)
  prove @crossable() == (old self).crossable().with_item_at(switch, true)
  prove every section in held { @circuit.is_dark(section) } by { isolated_and_dark(self, section) }
  newly_blown.is_empty()
}

fn hazard_of(problem: CircuitError) -> Hazard {
  match problem {
    :parallel => :parallel
    :overload(place) => :overload(place)
  }
}

pub spec fn Grid.is_patrolled(self, section: PlaceId) -> Bool { @patrolled.has(section) }

pub spec fn Grid.is_broken(self, section: PlaceId) -> Bool {
  any broken in @breaks { broken.section == section }
}

pub fn Grid.patrol(edit self, section: PlaceId) {
  claim every id: PlaceId {
    @is_patrolled(id) == (id == section or (old self).is_patrolled(id))
  }

  @patrolled.add(section)
}

pub fn Grid.repair(edit self, section: PlaceId) {
  claim every id: PlaceId {
    @is_broken(id) == (id != section and (old self).is_broken(id))
  }

  @breaks.retain(broken => broken.section != section)
  @repaired.add(section)
}

pub fn Grid.finding(self, section: PlaceId) -> Finding {
  claim (result is :unknown) == not @patrolled.has(section)

  if not @patrolled.has(section) { return :unknown }
  if @breaks.first_where(broken => broken.section == section) is some(found) {
    return :broken(found.repair_minutes)
  }

  if @repaired.has(section) { :repaired } else { :clear }
}

// The breaks that a patrol has found, repaired or not, in the town's order.
pub fn Grid.found_breaks(self) -> List<Break> {
  claim every found in result { @is_patrolled(found.section) and @storm.has(found) }

  // This is in two steps so that `findings_hide_breaks` can compare the list in between.
  @circuit.network.sections().map(section => @found_break(section)).filter_map(found => found)
}

fn Grid.found_break(self, section: PlaceId) -> Break? {
  if not @patrolled.has(section) { return none }
  @storm.first_where(broken => broken.section == section)
}

// Whether the two grids differ only in the breaks on sections that no patrol has visited. Players
// may know whether any break is left, since the drill doesn't end until none is.
pub spec fn Grid.looks_like(self, other: Grid) -> Bool {
  identical(@circuit, other.circuit)
    and identical(@blown, other.blown)
    and identical(@patrolled, other.patrolled)
    and identical(@repaired, other.repaired)
    and (@breaks.size == 0) == (other.breaks.size == 0)
    and every section in @patrolled { @break_on(section) == other.break_on(section) }
    and every section in @patrolled { @storm_break_on(section) == other.storm_break_on(section) }
}

spec fn Grid.storm_break_on(self, section: PlaceId) -> RepairMinutes? {
  @storm.first_where(broken => broken.section == section)?.repair_minutes
}

spec fn Grid.break_on(self, section: PlaceId) -> RepairMinutes? {
  @breaks.first_where(broken => broken.section == section)?.repair_minutes
}

pub proof fn findings_hide_breaks(one: Grid, other: Grid) {
  about one.looks_like(other)
  claim if one.looks_like(other) {
    every section: PlaceId { one.finding(section) == other.finding(section) }
  }

  claim if one.looks_like(other) { one.found_breaks() == other.found_breaks() }

  if one.looks_like(other) {
    prove every section: PlaceId { one.found_break(section) == other.found_break(section) }
  }
}

// So a repair's `not_isolated` gives nothing away.
pub proof fn isolation_hides_breaks(one: Grid, other: Grid, section: PlaceId) {
  claim if one.looks_like(other) { one.is_isolated(section) == other.is_isolated(section) }
}

// Whether every break is repaired and every customer has power.
pub spec fn Grid.is_whole_and_lit(self) -> Bool {
  @breaks.size == 0 and @circuit.customers_without_power() == 0
}

pub fn Grid.is_restored(self) -> Bool {
  claim result == @is_whole_and_lit()

  @breaks.is_empty() and @circuit.dark_customers() == 0
}

// For each place, counts the breaks on it and on the sections that share a switch with it.
pub fn Grid.count_nearby_breaks(self) -> List<Size> {
  neighbors = @circuit.network.neighbors()
  var counts = List<Size>.filled(neighbors.size, 0)
  for broken in @breaks {
    counts[broken.section] += 1
    for place in neighbors[broken.section] { counts[place] += 1 }
  }

  counts
}

pub fn Grid.unrepaired_breaks(self) -> [Break] { @breaks }
