// How every game is stored, and read back.
part of game

// The store tests a type's claims on each value that it reads, and it can't test a Game's claim
// about every path. So a Game is stored as this, which has its fields and only claims that can be
// tested.
pub type SavedGame {
  grid: Grid,
  crews: List<Crew>,
  calls: Switchboard = Switchboard(),
  reports: List<Report> = [],
  minute: Size = 0,
  dark_minutes: Size = 0,
  job_count: Size = 0,
  history: History? = none,
}
  claim every crew in @crews {
    if crew.held_section() is some(section) { @grid.circuit.is_dark(section) }
  }

  claim if @history is some(history) {
    history.adds_up(@grid.circuit.network, @minute, @dark_minutes)
  }

pub SavedGame is store.Row

pub Game is StandIn {
  fn stand_in(self) -> SavedGame {
    // A new field won't compile until it's listed here.
    Game { grid, crews, calls, reports, minute, dark_minutes, job_count, history } = self
    SavedGame { grid, crews, calls, reports, minute, dark_minutes, job_count, history }
  }

  fn from_stand_in(take saved: SavedGame) -> Game? {
    claim never panics

    if saved.isolates_held_sections() { saved.into_game() } else { none }
  }
}

fn SavedGame.isolates_held_sections(self) -> Bool {
  sections_held_by(@crews).all(section => @grid.is_isolated(section))
}

fn SavedGame.into_game(take self) -> Game {
  proved require every crew in @crews {
    if crew.held_section() is some(section) { @grid.is_behind_open_switches(section) }
  }

  SavedGame { grid, crews, calls, reports, minute, dark_minutes, job_count, history } = take self
  Game { grid, crews, calls, reports, minute, dark_minutes, job_count, history }
}

// Reading refuses no game that was stored, and changes nothing in it.
pub proof fn a_stored_game_reads_back(game: Game) {
  claim identical(Game.from_stand_in(game.stand_in()), some(game))
}
