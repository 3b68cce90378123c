// A game, and the clock that turns real time into its minutes. Nothing ticks in the background. The
// game is deterministic, so each request just plays the minutes since the drill was last saved.
import ./game { Game }
import ./scenario { Title }

pub type SecondsPerMinute = Int where 1 <= it <= 3600

// The game was at `minute` at the moment `since`.
pub data RunningClock { since: Moment, minute: Size, pace: SecondsPerMinute }

// `clock` is none while the drill is paused.
pub data Drill { title: Title, game: Game, clock: RunningClock? = none }

pub fn Drill.new(take title: Title, take game: Game) -> Drill { Drill { title, game } }

pub fn Drill.pace(self) -> SecondsPerMinute? { @clock?.pace }

pub fn Drill.catch_up(edit self, now: Moment) {
  clock = @clock else return
  if now < clock.since { return }  // The machine's clock has been set back.
  @game.advance_to(clock.minute + (now - clock.since).seconds() / clock.pace)
}

// Runs the clock at that pace from now on, or pauses it if there's none.
pub fn Drill.set_pace(edit self, pace: SecondsPerMinute?, now: Moment) {
  @catch_up(now)

  // A change starts the current minute again, so repeating a request mustn't count as one.
  if pace == @pace() { return }
  @clock = pace.map(seconds => RunningClock { since: now, minute: @game.minute, pace: seconds })
}

pub fn Drill.skip(edit self, minutes: Size) {
  @game.advance_to(@game.minute + minutes)
  if edit @clock is some(clock) { clock.minute += minutes }
}
