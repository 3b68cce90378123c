// A drill's earlier layouts, and how one becomes today's Drill. The store converts a row as it
// reads it, one layout at a time. A layout's number isn't that of a version of the program.
part of drill

// The first version saved this layout, while a blown switch counted as isolation.
data DrillV1 { title: Title, game: SavedGame, clock: RunningClock? = none }
pub DrillV1 is store.Row

// The second, third and fourth versions saved this one, so its fields have to stay as they are. The
// last two are a PendingUpgrade, and only the fourth version saved `old_blown`.
data DrillV2 {
  title: Title,
  game: Game,
  clock: RunningClock? = none,
  has_old_minutes: Bool = false,
  old_blown: Set<SwitchId>? = none,
}

pub DrillV2 is store.Row {
  version = 2
  fn upgrade(take old: DrillV1) -> DrillV2 {
    has_old_minutes = old.clock is not none
    old_blown = if has_old_minutes { some(old.game.blown()) } else { none }
    game = old.game.upgraded()
    DrillV2 { title: old.title, game, clock: old.clock, has_old_minutes, old_blown }
  }
}

fn DrillV2.into_drill(take self) -> Drill {
  claim never panics
  claim result.title == old @title
    and identical(result.game, old @game)
    and result.clock == old @clock

  DrillV2 { title, game, clock, has_old_minutes, old_blown } = take self
  if not has_old_minutes { return Drill { title, game, clock } }

  pending_upgrade = PendingUpgrade { blown: old_blown else game.grid.blown }
  Drill { title, game, clock, pending_upgrade }
}

// Marks a drill that the first version left running. Converting a row can't read the clock, so the
// minutes since it was saved are still to be played. `blown` has the switches that were saved as
// blown, since the conversion may have opened them for a repair that ends in those minutes.
pub data PendingUpgrade { blown: Set<SwitchId> }

// Visits may have shown the minutes since the last save, so they're played as they were then.
pub fn Drill.finish_upgrade(edit self, now: Moment) {
  pending = @pending_upgrade.take() else panic("only a pending upgrade is finished")
  @game = @game.played_by_old_rule(pending.blown, @minute_due(now))
}
