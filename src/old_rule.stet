// Carries over a game that was saved under the old rule, by which any dark section was isolated.
part of game

// A crew here may hold a section behind only a blown switch, which a Game doesn't allow.
pub type GameV1 {
  grid: Grid,
  crews: List<Crew>,
  calls: Switchboard = Switchboard(),
  reports: List<Report> = [],
  minute: Size = 0,
  dark_minutes: Size = 0,
  job_count: Size = 0,
}
  claim every crew in @crews {
    if crew.held_section() is some(section) { @grid.circuit.is_dark(section) }
  }

pub GameV1 is store.Row

// If a repair is under way behind only a blown switch, the blown switches become open.
pub fn GameV1.upgraded(take self) -> Game {
  claim never panics

  GameV1 { grid, crews, calls, reports, minute, dark_minutes, job_count } = take self
  held = crews.filter_map(crew => crew.held_section())
  is_safe = held.all(section => grid.is_isolated(section))
  safe_grid = if is_safe { grid } else { grid.with_blown(Set()) }
  Game { grid: safe_grid, crews, calls, reports, minute, dark_minutes, job_count }
}
