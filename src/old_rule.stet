// Carries over a game that was saved under the old rule, by which any dark section was isolated.
part of game

// A game as it's stored. In an old one, a crew may hold a section behind only a blown switch, which
// a Game doesn't allow.
pub type SavedGame {
  grid: Grid,
  crews: List<Crew>,
  calls: Switchboard = Switchboard(),
  reports: List<Report> = [],
  minute: Size = 0,
  dark_minutes: Size = 0,
  job_count: Size = 0,
  history: History? = none,
}
  claim every crew in @crews {
    if crew.held_section() is some(section) { @grid.circuit.is_dark(section) }
  }

  claim if @history is some(history) {
    history.adds_up(@grid.circuit.network, @minute, @dark_minutes)
  }

pub SavedGame is store.Row

pub fn SavedGame.blown(self) -> Set<SwitchId> { @grid.blown }

// A reader can't test a Game's claim about every path, so each is read back by way of `upgraded`,
// which is proved to meet it. That changes nothing in a game that this version saved.
pub Game is StandIn {
  fn stand_in(self) -> SavedGame {
    Game { grid, crews, calls, reports, minute, dark_minutes, job_count, history } = self
    SavedGame { grid, crews, calls, reports, minute, dark_minutes, job_count, history }
  }

  fn from_stand_in(take saved: SavedGame) -> Game? { saved.upgraded() }
}

// If a repair is under way behind only a blown switch, the blown switches become open.
pub fn SavedGame.upgraded(take self) -> Game {
  claim never panics
  claim result.minute == old @minute and result.dark_minutes == old @dark_minutes
  claim result.crews == old @crews and identical(result.grid.circuit, old @grid.circuit)
  claim identical(result.grid, old @grid) or any crew in old @crews {
    crew.held_section() is some(section) and not (old @grid).is_behind_open_switches(section)
  }

  SavedGame { grid, crews, calls, reports, minute, dark_minutes, job_count, history } = take self
  held = crews.filter_map(crew => crew.held_section())
  is_safe = held.all(section => grid.is_isolated(section))
  safe_grid = if is_safe { grid } else { grid.with_blown(Set()) }
  Game { grid: safe_grid, crews, calls, reports, minute, dark_minutes, job_count, history }
}

// The game as the old rule would have left it by that minute, starting with those switches blown,
// and then upgraded. The two rules agree while no switch is marked as blown, so this keeps the
// marks aside as the crews act.
pub fn Game.played_by_old_rule(self, old_blown: Set<SwitchId>, minute: Size) -> Game {
  var game = copy self, blown = copy old_blown
  while game.minute < minute and not game.grid.is_restored() {
    next_due = game.crews.filter_map(crew => crew.current?.until).min() else minute
    game.wait_until(min(next_due, minute))
    for crew in 0..game.crews.size {
      Assignment { job, stage, until } = game.crews[crew].current else continue
      if until > game.minute { continue }

      if not game.grid.blown.is_empty() { game.grid = game.grid.with_blown(Set()) }
      game.act_if_due(crew)
      if stage is :working and job.task is :open(switch) { _ = blown.swap_remove(switch) }
      blown.retain(switch => not game.grid.circuit.closed[switch])
      blown.add_all(game.grid.blown)
    }
  }

  Game { grid, crews, calls, reports, minute: reached, dark_minutes, job_count, history } =
    take game
  marked = grid.with_blown(blown)
  SavedGame {
    grid: marked,
    crews,
    calls,
    reports,
    minute: reached,
    dark_minutes,
    job_count,
    history,
  }.upgraded()
}
