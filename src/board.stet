// What a visit to a drill shows. It's the same for every role, and has nothing that's still hidden.
import json { Json }
import ./circuit { Circuit }
import ./crew { Crew, Job, Stage }
import ./drill { Drill }
import ./forecast { Forecast, forecast_for }
import ./game { Game, Outcome, Refusal, Report }
import ./grid { Finding, Grid }
import ./network { Name, Network, PlaceId, Point, SwitchId, SwitchKind }

pub data Board {
  title: Text,
  minute: Int,
  seconds_per_minute: Int?,
  is_restored: Bool,
  dark_customers: Int,
  dark_minutes: Int,
  sources: List<SourceView>,
  sections: List<SectionView>,
  switches: List<SwitchView>,
  calls: List<CallView>,
  crews: List<CrewView>,
  reports: List<ReportView>,
}

pub Board is Json

pub fn Board.new(drill: Drill) -> Board {
  claim result.dark_minutes == drill.game.dark_minutes and result.minute == drill.game.minute
  claim result.dark_customers == drill.game.grid.circuit.dark_customers()
  claim result.is_restored == drill.game.grid.is_restored()

  // Every source, section and switch is listed, and shown as it really is.
  spec town = drill.game.grid.circuit.network
  claim result.sources.size == town.sources().size
    and every at, id in town.sources() { result.sources[at].shows(drill.game.grid.circuit, id) }

  claim result.sections.size == town.sections().size and every at, id in town.sections() {
    result.sections[at].shows(drill.game.grid.circuit, id)
      and result.sections[at].shows_finding(drill.game.grid.finding(id))
  }

  claim result.switches.size == town.switches.size
    and every id, view in result.switches { view.shows(drill.game.grid, id) }

  game = drill.game
  circuit = game.grid.circuit
  findings = List.filled_by(circuit.network.places.size, id => game.grid.finding(id))

  // A list that's made without the grid can't depend on a hidden break, which keeps that proof
  // quick.
  Board {
    title: drill.title,
    minute: game.minute,
    seconds_per_minute: drill.pace(),
    is_restored: game.grid.is_restored(),
    dark_customers: circuit.dark_customers(),
    dark_minutes: game.dark_minutes,
    sources: source_views(circuit),
    sections: section_views(circuit, game.crews, findings),
    switches: switch_views(circuit, game.grid.blown),
    calls: call_views(game),
    crews: crew_views(game, findings),
    reports: report_views(circuit.network, game.crews, game.reports),
  }
}

// ## The network

pub data SourceView { name: Name, at: Point, load_kw: Int, capacity_kw: Int }

spec fn SourceView.shows(self, circuit: Circuit, id: PlaceId) -> Bool {
  circuit.network.places.get(id) is some(source)
    and @name == source.name
    and @load_kw == circuit.loads[id]
    and @capacity_kw == source.capacity_kw
}

fn source_views(circuit: Circuit) -> List<SourceView> {
  circuit.network.sources().map(id => source_view(circuit, id))
}

fn source_view(circuit: Circuit, id: PlaceId) -> SourceView {
  source = circuit.network.places[id]
  SourceView {
    name: source.name,
    at: source.at,
    load_kw: circuit.loads[id],
    capacity_kw: source.capacity_kw,
  }
}

pub data SectionView {
  name: Name,
  at: Point,
  customers: Int,
  has_power: Bool,
  demand_kw: Int,
  load_kw: Int,
  capacity_kw: Int,
  finding: Text,
  repair_minutes: Int?,
  held_by: Name?,
}

spec fn SectionView.shows(self, circuit: Circuit, id: PlaceId) -> Bool {
  circuit.network.places.get(id) is some(section)
    and @name == section.name
    and @customers == section.customers
    and @has_power == (circuit.feeds[id] is not :dead)
    and @load_kw == circuit.loads[id]
    and @capacity_kw == section.capacity_kw
}

spec fn SectionView.shows_finding(self, finding: Finding) -> Bool {
  match finding {
    :unknown => @finding == "unknown" and @repair_minutes is none
    :clear => @finding == "clear" and @repair_minutes is none
    :broken(minutes) => @finding == "broken" and @repair_minutes == minutes
    :repaired => @finding == "repaired" and @repair_minutes is none
  }
}

fn section_views(circuit: Circuit, crews: [Crew], findings: [Finding]) -> List<SectionView> {
  circuit.network.sections().map(id => section_view(circuit, crews, findings[id], id))
}

fn section_view(circuit: Circuit, crews: [Crew], finding: Finding, id: PlaceId) -> SectionView {
  section = circuit.network.places[id]
  SectionView {
    name: section.name,
    at: section.at,
    customers: section.customers,
    has_power: not circuit.is_dark(id),
    demand_kw: section.demand_kw,
    load_kw: circuit.loads[id],
    capacity_kw: section.capacity_kw,
    finding: match finding {
      :unknown => "unknown"
      :clear => "clear"
      :broken(_) => "broken"
      :repaired => "repaired"
    },
    repair_minutes: if finding is :broken(minutes) { minutes } else { none },
    held_by: crews.first_where(crew => crew.held_section() == id)?.name,
  }
}

pub type Position = closed | open | blown
pub data SwitchView { name: Name, from: Name, to: Name, kind: SwitchKind, position: Position }

spec fn SwitchView.shows(self, grid: Grid, id: SwitchId) -> Bool {
  grid.circuit.network.switches.get(id) is some(switch)
    and @name == switch.name
    and (@position is :closed) == grid.circuit.is_closed(id)
    and (@position is :closed or (@position is :blown) == grid.blown.has(id))
}

fn switch_views(circuit: Circuit, blown: Set<SwitchId>) -> List<SwitchView> {
  List.filled_by(circuit.network.switches.size, id => switch_view(circuit, blown, id))
}

fn switch_view(circuit: Circuit, blown: Set<SwitchId>, id: SwitchId) -> SwitchView {
  switch = circuit.network.switches[id]
  SwitchView {
    name: switch.name,
    from: circuit.network.places[switch.from].name,
    to: circuit.network.places[switch.to].name,
    kind: switch.kind,
    position: if circuit.closed[id] { :closed } else if blown.has(id) { :blown } else { :open },
  }
}

// ## Calls

pub data CallView { minute: Int, section: Name, wires_down: Int }

fn call_views(game: Game) -> List<CallView> {
  places = game.grid.circuit.network.places
  game.calls.latest
    .map((id, call) => CallView {
      minute: call.minute,
      section: places[id].name,
      wires_down: call.wires_down,
    })
    .sorted_by(call => (call.minute, call.section[..]))
}

// ## Crews and their reports

pub data JobView { id: Int, task: TaskKind, target: Name }
pub type TaskKind = patrol | open | close | repair

fn job_view(network: Network, job: Job) -> JobView {
  id = job.id
  match job.task {
    :patrol(section) => JobView { id, task: :patrol, target: network.places[section].name }
    :open(switch) => JobView { id, task: :open, target: network.switches[switch].name }
    :close(switch) => JobView { id, task: :close, target: network.switches[switch].name }
    :repair(section) => JobView { id, task: :repair, target: network.places[section].name }
  }
}

pub data AssignmentView { job: JobView, stage: Stage, until: Int, ends_at: Int? }
pub data QueuedJobView { id: Int, task: TaskKind, target: Name, ends_at: Int? }

pub data CrewView {
  name: Name,
  at: Point,
  current: AssignmentView?,
  queue: List<QueuedJobView>,
  free_at: Int?,
}

fn crew_views(game: Game, findings: [Finding]) -> List<CrewView> {
  network = game.grid.circuit.network

  // The jobs that are left when the drill ends are never done.
  if game.grid.is_restored() {
    return game.crews.map(crew => crew_view(network, crew, Forecast {}))
  }

  game.crews.map(
    crew => crew_view(network, crew, forecast_for(crew, network, findings, game.minute))
  )
}

fn crew_view(network: Network, crew: Crew, forecast: Forecast) -> CrewView {
  CrewView {
    name: crew.name,
    at: crew.at,
    current: crew.current.map(current => AssignmentView {
      job: job_view(network, current.job),
      stage: current.stage,
      until: current.until,
      ends_at: forecast.ends.first(),
    }),
    queue: List.filled_by(crew.queue.size, position => {
      JobView { id, task, target } = job_view(network, crew.queue[position])
      QueuedJobView { id, task, target, ends_at: forecast.ends.get(position + 1) }
    }),
    free_at: forecast.free_at,
  }
}

pub data ReportView { minute: Int, crew: Name, job: JobView, outcome: Text, refusal: RefusalView? }
pub data RefusalView { reason: Text, place: Name? = none }

fn report_views(network: Network, crews: [Crew], reports: [Report]) -> List<ReportView> {
  reports.map(report => report_view(network, crews, report))
}

fn report_view(network: Network, crews: [Crew], report: Report) -> ReportView {
  ReportView {
    minute: report.minute,
    crew: crews[report.crew].name,
    job: job_view(network, report.job),
    outcome: outcome_word(report.outcome),
    refusal: if report.outcome is :refused(refusal) {
      refusal_view(network, refusal)
    } else {
      none
    },
  }
}

table outcome_word(outcome: Outcome) -> Str {
  :done          => "done"
  :found_break   => "found_break"
  :found_nothing => "found_nothing"
  :blew_fuse     => "blew_fuse"
  :refused(_)    => "refused"
  :dropped       => "dropped"
  :canceled      => "canceled"
}

fn refusal_view(network: Network, refusal: Refusal) -> RefusalView {
  match refusal {
    :not_isolated => RefusalView { reason: "not_isolated" }
    :no_break_found => RefusalView { reason: "no_break_found" }
    :unsafe(:parallel) => RefusalView { reason: "parallel" }
    :unsafe(:held(id)) => RefusalView { reason: "held", place: network.places[id].name }
    :unsafe(:overload(id)) => RefusalView { reason: "overload", place: network.places[id].name }
  }
}
