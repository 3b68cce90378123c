// Where a drill's total came from. Like the board, it's the same for every role, and has nothing
// that's still hidden.
import json { Json }
import ./crew { Task }
import ./game { CrewId, Game, Outcome, Report }
import ./history { CurvePoint, History, Outages, Timesheet }
import ./network { Name, Place, PlaceId }

pub data Debrief {
  minute: Int,
  dark_minutes: Int,
  is_restored: Bool,
  curve: List<CurvePoint>,
  sections: List<SectionDebrief>,
  breaks: List<BreakDebrief>,
  crews: List<CrewDebrief>,
}

pub Debrief is Json

// Returns none for a game that was begun before games kept a history.
pub fn debrief_of(game: Game) -> Debrief? {
  history = try game.history
  circuit = game.grid.circuit
  network = circuit.network
  Debrief {
    minute: game.minute,
    dark_minutes: game.dark_minutes,
    is_restored: game.grid.is_restored(),
    curve: history.curve_until(game.minute, circuit.dark_customers()),
    sections: network.sections()
      .map(id => section_debrief(network.places[id], history.outages[id])),
    breaks: network.sections().filter_map(id => break_debrief(game, id)),
    crews: List.filled_by(game.crews.size, id => crew_debrief(game, id, history.timesheets[id])),
  }
}

pub data SectionDebrief {
  name: Name,
  minutes_out: Int,
  dark_minutes: Int,
  outages: Int,
  longest_outage: Int,
}

fn section_debrief(section: Place, outages: Outages) -> SectionDebrief {
  SectionDebrief {
    name: section.name,
    minutes_out: outages.minutes,
    dark_minutes: outages.minutes * section.customers,
    outages: outages.count,
    longest_outage: outages.longest,
  }
}

pub data BreakDebrief { section: Name, repair_minutes: Int, found_at: Int, repaired_at: Int? }

fn break_debrief(game: Game, id: PlaceId) -> BreakDebrief? {
  repair_minutes = try game.grid.found_break(id)
  BreakDebrief {
    section: game.grid.circuit.network.places[id].name,
    repair_minutes,
    found_at: first_reported(game.reports, :patrol(id), :found_break)
      else panic("a patrol reports what it finds, and comes before any repair"),
    repaired_at: first_reported(game.reports, :repair(id), :done),
  }
}

fn first_reported(reports: [Report], task: Task, outcome: Outcome) -> Int? {
  reports.first_where(report => report.job.task == task and report.outcome == outcome)?.minute
}

pub data CrewDebrief {
  name: Name,
  traveling: Int,
  working: Int,
  idle: Int,
  refusals: Int,
  blown_closes: Int,
}

fn crew_debrief(game: Game, id: CrewId, timesheet: Timesheet) -> CrewDebrief {
  CrewDebrief {
    name: game.crews[id].name,
    traveling: timesheet.traveling,
    working: timesheet.working,
    idle: timesheet.idle,
    refusals: game.reports.count(report => report.crew == id and report.outcome is :refused(_)),
    blown_closes: game.reports.count(report => report.crew == id and report.outcome is :blew_fuse),
  }
}
