// Where a drill's total came from. Like the board, it's the same for every role, and has nothing
// that's still hidden.
import json { Json }
import ./crew { Crew, Task }
import ./game { Game, Outcome, Report }
import ./grid { Break }
import ./history { CurvePoint, History, Outages, Timesheet }
import ./network { Name, Network, Place }

pub data Debrief {
  minute: Int,
  dark_minutes: Int,
  is_restored: Bool,
  curve: List<CurvePoint>,
  sections: List<SectionDebrief>,
  breaks: List<BreakDebrief>,
  crews: List<CrewDebrief>,
}

pub Debrief is Json

// Returns none for a game that was begun before games kept a history.
pub fn debrief_of(game: Game) -> Debrief? {
  claim (result is none) == (game.history is none)
  claim if result is some(debrief) {
    debrief.minute == game.minute
      and debrief.dark_minutes == game.dark_minutes
      and debrief.is_restored == game.grid.is_restored()
  }

  // Nothing is left out of the sections or the crews' minutes, and nothing is counted twice.
  claim if result is some(debrief) {
    debrief.sections.sum(section => section.dark_minutes) == game.dark_minutes
      and every crew in debrief.crews { crew.traveling + crew.working + crew.idle == game.minute }
  }

  // It lists no break on a section that hasn't been patrolled.
  claim if result is some(debrief) {
    every listed in debrief.breaks {
      any id, place in game.grid.circuit.network.places {
        place.name == listed.section and game.grid.is_patrolled(id)
      }
    }
  }

  history = try game.history
  circuit = game.grid.circuit
  network = circuit.network
  Debrief {
    minute: game.minute,
    dark_minutes: game.dark_minutes,
    is_restored: game.grid.is_restored(),
    curve: history.curve_until(game.minute, circuit.dark_customers()),
    sections: section_debriefs(network.places, history.outages),
    breaks: game.grid.found_breaks().map(found => break_debrief(network, game.reports, found)),
    crews: crew_debriefs(game.crews, game.reports, history.timesheets),
  }
}

pub data SectionDebrief {
  name: Name,
  minutes_out: Int,
  dark_minutes: Int,
  outages: Int,
  longest_outage: Int,
}

fn section_debriefs(places: [Place], outages: [Outages]) -> List<SectionDebrief> {
  require outages.size == places.size
  proved require every id, place in places { outages[id].fits(place) }
  claim result.sum(it => it.dark_minutes) == outages.sum(it => it.dark_minutes)

  var sections = List<SectionDebrief>()
  for id, place in places {
    if not place.is_source { sections.push(section_debrief(place, outages[id])) }
  }

  sections
}

fn section_debrief(section: Place, outages: Outages) -> SectionDebrief {
  SectionDebrief {
    name: section.name,
    minutes_out: outages.minutes,
    dark_minutes: outages.dark_minutes,
    outages: outages.count,
    longest_outage: outages.longest,
  }
}

pub data BreakDebrief { section: Name, repair_minutes: Int, found_at: Int, repaired_at: Int? }

// The helpers here take no grid, so that a proof can see that they don't depend on a hidden break.
fn break_debrief(network: Network, reports: [Report], found: Break) -> BreakDebrief {
  BreakDebrief {
    section: network.places[found.section].name,
    repair_minutes: found.repair_minutes,
    found_at: first_reported(reports, :patrol(found.section), :found_break)
      else panic("a patrol reports what it finds, and comes before any repair"),
    repaired_at: first_reported(reports, :repair(found.section), :done),
  }
}

fn first_reported(reports: [Report], task: Task, outcome: Outcome) -> Int? {
  reports.first_where(report => report.job.task == task and report.outcome == outcome)?.minute
}

pub data CrewDebrief {
  name: Name,
  traveling: Int,
  working: Int,
  idle: Int,
  refusals: Int,
  blown_closes: Int,
}

fn crew_debriefs(crews: [Crew], reports: [Report], timesheets: [Timesheet]) -> List<CrewDebrief> {
  List.filled_by(crews.size, id => CrewDebrief {
    name: crews[id].name,
    traveling: timesheets[id].traveling,
    working: timesheets[id].working,
    idle: timesheets[id].idle,
    refusals: reports.count(report => report.crew == id and report.outcome is :refused(_)),
    blown_closes: reports.count(report => report.crew == id and report.outcome is :blew_fuse),
  })
}
