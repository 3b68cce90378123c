// Carries over a game that the first version saved. By its rule, a blown switch counted as
// isolation, so a crew may hold a section behind only a blown one, which a Game doesn't allow.
part of game

pub fn SavedGame.blown(self) -> Set<SwitchId> { @grid.blown }

// If a repair is under way behind only a blown switch, the blown switches become open.
pub fn SavedGame.upgraded(take self) -> Game {
  claim never panics
  claim result.minute == old @minute and result.dark_minutes == old @dark_minutes
  claim result.crews == old @crews and identical(result.grid.circuit, old @grid.circuit)
  claim identical(result.grid, old @grid) or any crew in old @crews {
    crew.held_section() is some(section) and not (old @grid).is_behind_open_switches(section)
  }

  if @isolates_held_sections() { @into_game() } else { @with_blown(Set()).into_game() }
}

fn SavedGame.with_blown(take self, take blown: Set<SwitchId>) -> SavedGame {
  SavedGame { ..self, grid: @grid.with_blown(blown) }
}

// The game as the old rule would have left it by that minute, starting with those switches blown,
// and then upgraded. The two rules agree while no switch is marked as blown, so this keeps the
// marks aside as the crews act. That has to be done between crews, so it can't use `advance_to`.
pub fn Game.played_by_old_rule(self, blown_at_first: Set<SwitchId>, minute: Size) -> Game {
  var game = copy self, blown = copy blown_at_first
  while game.minute < minute and not game.grid.is_restored() {
    game.wait_until(game.next_stop(minute))
    for crew in 0..game.crews.size {
      Assignment { job, stage, until } = game.crews[crew].current else continue
      if until > game.minute { continue }

      if not game.grid.blown.is_empty() { game.grid = game.grid.with_blown(Set()) }
      game.act_if_due(crew)
      if stage is :working and job.task is :open(switch) { _ = blown.swap_remove(switch) }
      blown.retain(switch => not game.grid.circuit.closed[switch])
      blown.add_all(game.grid.blown)
    }
  }

  game.stand_in().with_blown(blown).upgraded()
}
