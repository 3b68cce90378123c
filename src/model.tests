// A slow, plain version of the game, written from README.md. It goes a minute at a time, finds out
// everything by flooding the network, and uses the real code's types but none of its functions.
import ./crew { Job, Task }
import ./game { Outcome, Report }
import ./grid { Break }
import ./history { Given }
import ./network { Network, PlaceId, Point, SwitchId }
import ./switchboard { Call }

// The crew is on the first of its `jobs`, and has spent `minutes` on the trip or on the work.
// `past` has a word for what it did in each minute that has passed.
pub data ModelCrew {
  at: Point,
  jobs: List<Job> = [],
  is_working: Bool = false,
  minutes: Int = 0,
  past: List<Text> = [],
}

// A break that a patrol has found.
pub data Found { repair_minutes: Int, minute: Int, repaired_at: Int? = none }

// `dark_for` has the number of minutes that each place's present outage has lasted, and
// `past_power` says which places had power in each minute that has passed.
pub data Model {
  town: Network,
  closed: List<Bool>,
  breaks: List<Break>,
  crews: List<ModelCrew>,
  blown: Set<SwitchId> = Set(),
  dark_for: Map<PlaceId, Int> = Map(),
  calls: Map<PlaceId, Call> = Map(),
  past_power: List<List<Bool>> = [],
  patrolled: List<Int> = [],
  found: Map<PlaceId, Found> = Map(),
  repaired: List<Int> = [],
  reports: List<Report> = [],
  commands: List<Given> = [],
  job_count: Size = 0,
  minute: Int = 0,
  total: Int = 0,
  uses_old_rule: Bool = false,
}

pub fn Model.new(take town: Network, take breaks: List<Break>, depots: [Point]) -> Model {
  closed = town.switches.map(switch => switch.kind != :spare)
  var model = Model { town, closed, breaks, crews: depots.map(at => ModelCrew { at }) }
  model.blow_fuses()
  model
}

// Which places have power, or would have if the switch `without` were opened.
pub fn Model.power(self, without: Int? = none) -> List<Bool> {
  var power = @town.places.map(place => place.is_source)
  for _ in @town.places {
    for id, switch in @town.switches {
      if @closed[id] and without != id and (power[switch.from] or power[switch.to]) {
        power[switch.from] = true
        power[switch.to] = true
      }
    }
  }

  power
}

// Walks out from the section, and stops only at switches that are open. By the old rule, it was
// enough to be dark.
pub fn Model.is_isolated(self, section: PlaceId) -> Bool {
  if @uses_old_rule { return not @power()[section] }

  var reached = Set.of([section])
  for _ in @town.places {
    for id, switch in @town.switches {
      is_open = not @closed[id] and not @blown.has(id)
      if not is_open and (reached.has(switch.from) or reached.has(switch.to)) {
        reached.extend([switch.from, switch.to])
      }
    }
  }

  not reached.any(place => @town.places[place].is_source)
}

// The places that would go dark if this switch were opened.
fn Model.beyond(self, switch: Int) -> List<Int> {
  (power, cut) = (@power(), @power(switch))
  List.filled_by(power.size, place => place).filter(place => power[place] and not cut[place])
}

fn Model.switch_ids(self) -> List<Int> { List.filled_by(@closed.size, id => id) }

// A section carries what comes in by its switches, and a source what goes out.
pub fn Model.load(self, place: Int) -> Int {
  var load = 0
  for id, switch in @town.switches {
    if switch.from != place and switch.to != place { continue }
    beyond = @beyond(id)
    if @town.places[place].is_source or beyond.has(place) {
      load += beyond.sum(fed => @town.places[fed].demand_kw)
    }
  }

  load
}

fn Model.is_fuse(self, id: Int) -> Bool {
  switch = @town.switches[id]
  switch.kind == :fuse or @town.places[switch.from].is_source or @town.places[switch.to].is_source
}

// Each break's fuse is the one with the least beyond it. It blows unless a wider one does.
fn Model.blow_fuses(edit self) {
  beyond = @switch_ids().map(id => @beyond(id))
  var nearest = List<(Int, Int)>()
  for broken in @breaks {
    fuses = @switch_ids().filter(id => @is_fuse(id) and beyond[id].has(broken.section))
    if fuses.min_by(id => beyond[id].size) is some(id) { nearest.push((id, broken.section)) }
  }

  for (id, section) in nearest {
    is_covered = nearest.any(
      ((other, _)) => beyond[other].has(section) and beyond[other].size > beyond[id].size
    )
    if is_covered { continue }
    @closed[id] = false
    @blown.add(id)
  }
}

pub fn Model.held(self) -> List<Size> {
  @crews.filter_map(crew => if crew.is_working and crew.jobs[0].task is :repair(section) {
    some(section)
  } else {
    none
  })
}

fn Model.close(edit self, switch: Int) -> Outcome {
  var trial = copy self
  trial.closed[switch] = true
  for section in @held() {
    if not trial.is_isolated(section) { return :refused(:unsafe(:held(section))) }
  }

  power = trial.power()
  for id, other in @town.switches {
    if trial.closed[id] and power[other.from] and trial.beyond(id).is_empty() {
      return :refused(:unsafe(:parallel))
    }
  }

  for id, place in @town.places {
    if trial.load(id) > place.capacity_kw { return :refused(:unsafe(:overload(id))) }
  }

  @closed[switch] = true
  @blown.retain(id => id != switch)
  @blow_fuses()
  if @closed == trial.closed { :done } else { :blew_fuse }
}

pub fn Model.dark(self) -> Int {
  var dark = 0
  for id, has_power in @power() {
    if not has_power { dark += @town.places[id].customers }
  }

  dark
}

pub fn Model.is_over(self) -> Bool { @breaks.is_empty() and @dark() == 0 }

pub fn Model.repair_minutes(self, section: Int) -> Int? {
  @breaks.first_where(broken => broken.section == section)?.repair_minutes
}

fn Model.wires_down(self, section: PlaceId) -> Size {
  var in_sight = Set.of([section])
  for switch in @town.switches {
    if switch.from == section { in_sight.add(switch.to) }
    if switch.to == section { in_sight.add(switch.from) }
  }

  in_sight.count(place => @repair_minutes(place) is not none)
}

// A section's patience runs out once its customers have waited 600 minutes between them, or an
// hour.
fn is_fed_up(customers: Int, minutes: Int) -> Bool {
  customers > 0 and (customers * minutes >= 600 or minutes >= 60)
}

// Takes the calls about the minute that has just ended.
fn Model.take_calls(edit self) {
  for id, has_power in @power() {
    minutes = if has_power { 0 } else { (@dark_for.get(id) else 0) + 1 }
    @dark_for[id] = minutes
    customers = @town.places[id].customers
    if is_fed_up(customers, minutes) and not is_fed_up(customers, minutes - 1) {
      @calls[id] = Call { minute: @minute, wires_down: @wires_down(id) }
    }
  }
}

pub fn Model.tick(edit self) {
  if @is_over() { return }
  @total += @dark()
  @past_power.push(@power())
  for edit crew in @crews {
    crew.past.push(
      if crew.jobs.is_empty() { "idle" } else if crew.is_working { "working" } else { "traveling" }
    )
  }

  @minute += 1
  @take_calls()
  for crew in 0..@crews.size {
    task = @crews[crew].jobs.first()?.task else continue
    @crews[crew].minutes += 1
    if @crews[crew].is_working { @work(crew, task) } else { @drive(crew, task) }
  }
}

pub fn Model.site(self, task: Task) -> Point {
  (one, other) = match task {
    :patrol(section) | :repair(section) => (section, section)
    :open(id) | :close(id) => (@town.switches[id].from, @town.switches[id].to)
  }

  (a, b) = (@town.places[one].at, @town.places[other].at)
  Point { x: (a.x + b.x) / 2, y: (a.y + b.y) / 2 }
}

fn Model.drive(edit self, crew: Int, task: Task) {
  (start, site) = (@crews[crew].at, @site(task))
  if @crews[crew].minutes <= (site.x - start.x).abs() + (site.y - start.y).abs() { return }

  @crews[crew].at = site
  if task is :repair(section) {
    if not @is_isolated(section) { return @end_task(crew, :refused(:not_isolated)) }
    if @held().has(section) { return @end_task(crew, :refused(:unsafe(:held(section)))) }
    if not @patrolled.has(section) or @repair_minutes(section) is none {
      return @end_task(crew, :refused(:no_break_found))
    }
  }

  @crews[crew].is_working = true
  @crews[crew].minutes = 0
}

fn Model.work(edit self, crew: Int, task: Task) {
  minutes = @crews[crew].minutes
  match task {
    :patrol(section) if minutes == 10 => {
      if not @patrolled.has(section) and @repair_minutes(section) is some(repair_minutes) {
        @found[section] = Found { repair_minutes, minute: @minute }
      }

      @patrolled.push(section)
      @end_task(crew, if @repair_minutes(section) is none { :found_nothing } else { :found_break })
    }
    :open(switch) if minutes == 5 => {
      @closed[switch] = false
      @blown.retain(id => id != switch)
      @end_task(crew, :done)
    }
    :close(switch) if minutes == 5 => @end_task(crew, @close(switch))
    :repair(section) if @repair_minutes(section) == minutes => {
      @breaks.retain(broken => broken.section != section)
      @repaired.push(section)
      if edit @found.get(section) is some(found) { found.repaired_at = @minute }
      @end_task(crew, :done)
    }
    else => {}
  }
}

fn Model.end_task(edit self, id: Int, outcome: Outcome) {
  @report(id, @crews[id].jobs.remove(0), outcome)
  @crews[id].is_working = false
  @crews[id].minutes = 0
  if outcome is not :refused(_) { return }

  for job in replace(edit @crews[id].jobs, []) {
    if job.task is :patrol(_) { @crews[id].jobs.push(job) } else { @report(id, job, :dropped) }
  }
}

fn Model.report(edit self, crew: Int, job: Job, outcome: Outcome) {
  @reports.push(Report { minute: @minute, crew, job, outcome })
}

pub fn Model.order(edit self, crew: Int, task: Task) -> Size {
  @commands.push(Given { minute: @minute, command: :order(crew, task) })
  @job_count += 1
  @crews[crew].jobs.push(Job { id: @job_count, task })
  @job_count
}

// Cancels the job at that position in the crew's list.
pub fn Model.cancel(edit self, crew: Int, position: Int) {
  @commands.push(Given { minute: @minute, command: :cancel(crew, @crews[crew].jobs[position]) })
  if position == 0 { return @end_task(crew, :canceled) }
  @report(crew, @crews[crew].jobs.remove(position), :canceled)
}
