// The game taken one minute at a time, which is what `advance_to` is proved to agree with. None of
// this runs in the server.
part of game

// Whether the two games have the same grid, and crews that are at the same point in the same jobs.
pub spec fn Game.is_in_step_with(self, other: Game) -> Bool {
  identical(@grid, other.grid) and @crews == other.crews
}

spec fn Game.has_crew_due_by(self, minute: Int) -> Bool {
  any crew in @crews { crew.current is some(current) and current.until <= minute }
}

// The game as the crews will have left it by that minute, if no more orders come. To a proof, this
// is none if playing that far would panic.
pub spec fn Game.as_of(self, minute: Int) -> Game? {
  decreases minute - @minute

  if minute <= @minute { return self }
  earlier = try @as_of(minute - 1)
  if earlier.is_over() or not earlier.has_crew_due_by(minute) { return earlier }
  earlier.played_until(try Size.of(minute))
}

fn Game.played_until(self, minute: Size) -> Game? {
  var game = copy self
  game.play_until(minute)
  game
}

pub spec fn Game.is_over(self) -> Bool { @grid.is_whole_and_lit() }

// Adds up the customers who are dark in each minute from now until that one.
pub spec fn Game.dark_minutes_until(self, minute: Int) -> Int {
  decreases minute - @minute
  claim result >= 0

  if minute <= @minute { return 0 }
  earlier = @as_of(minute - 1) else return 0
  @dark_minutes_until(minute - 1) + earlier.grid.circuit.customers_without_power()
}

// Whether the total has grown by just the dark customers of the minutes since `earlier`.
pub spec fn Game.has_played_on_from(self, earlier: Game) -> Bool {
  @minute >= earlier.minute
    and @dark_minutes == earlier.dark_minutes + earlier.dark_minutes_until(@minute)
}

// While no crew is due, the game stands still, and each minute adds the same number to the total.
proof fn quiet_minutes(start: Game, game: Game, from: Int, to: Int) {
  decreases to - from
  claim if start.minute <= from <= to
      and identical(start.as_of(from), some(game))
      and (game.is_over() or not game.has_crew_due_by(to)) {
    identical(start.as_of(to), some(game))
      and start.dark_minutes_until(to)
        == start.dark_minutes_until(from)
          + (to - from) * game.grid.circuit.customers_without_power()
  }

  if from < to { quiet_minutes(start, game, from, to - 1) }
}

// Whichever minute a player looks at, the total one minute later is greater by just the number of
// customers that they saw were dark.
pub fn one_minute_adds_its_dark_customers(game: Game, minute: Size) -> Bool {
  require minute >= game.minute
  claim result

  var now = copy game, next = copy game
  now.advance_to(minute)
  next.advance_to(minute + 1)
  next.dark_minutes == now.dark_minutes + now.grid.circuit.dark_customers()
}
