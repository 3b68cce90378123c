// A game, and the clock that turns real time into its minutes. Nothing ticks in the background. The
// game is deterministic, so each request just plays the minutes since the drill was last saved.
part upgrade/old_drill

import server/store
import ./game { Game, SavedGame }
import ./network { SwitchId }
import ./scenario { Title }

pub type SecondsPerMinute = Int where 1 <= it <= 3600

// The game was at `minute` at the moment `since`.
pub data RunningClock { since: Moment, minute: Size, pace: SecondsPerMinute }

// Whether `now` falls in that minute of the game.
spec fn RunningClock.shows(self, minute: Int, now: Moment) -> Bool {
  (minute - @minute) * @pace <= (now - @since).seconds() < (minute + 1 - @minute) * @pace
}

// `clock` is none while the drill is paused. Only an old drill has a `pending_upgrade`, and that's
// finished before any route is served.
pub data Drill {
  title: Title,
  game: Game,
  clock: RunningClock? = none,
  pending_upgrade: PendingUpgrade? = none,
}

pub Drill is store.Row {
  version = 3
  fn upgrade(take old: DrillV2) -> Drill { old.into_drill() }
}

pub fn Drill.new(take title: Title, take game: Game) -> Drill { Drill { title, game } }

pub fn Drill.pace(self) -> SecondsPerMinute? { @clock?.pace }

// Whether the two drills differ only in breaks that are still hidden.
pub spec fn Drill.looks_like(self, other: Drill) -> Bool {
  Drill { title, game, clock, pending_upgrade } = other
  @title == title
    and @game.looks_like(game)
    and @clock == clock
    and identical(@pending_upgrade, pending_upgrade)
}

// The minute that the clock shows, or the game's own if it's paused or further on.
pub fn Drill.minute_due(self, now: Moment) -> Size {
  clock = @clock else return @game.minute
  if now < clock.since { return @game.minute }  // The machine's clock has been set back.
  max(@game.minute, clock.minute + (now - clock.since).seconds() / clock.pace)
}

// This is for claims, which can't call a method that edits.
pub fn Drill.caught_up(self, now: Moment) -> Drill {
  var drill = copy self
  drill.catch_up(now)
  drill
}

pub fn Drill.catch_up(edit self, now: Moment) {
  claim @clock == old @clock and @game.has_played_on_from(old @game)
  claim if @clock is none { identical(self, old self) }

  // The game never gets ahead of the clock, and only falls behind it by ending.
  claim if @clock is some(clock) {
    every minute: Int {
      if clock.shows(minute, now) {
        @game.minute <= max(minute, old @game.minute)
          and (@game.minute >= minute or now < clock.since or @game.is_over())
      }
    }
  }

  if @clock is not none { @game.advance_to(@minute_due(now)) }
}

// Runs the clock at that pace from now on, or pauses it if there's none.
pub fn Drill.set_pace(edit self, pace: SecondsPerMinute?, now: Moment) {
  claim @pace() == pace and @game.has_played_on_from(old @game)

  // A new pace applies from the minute that the game is in, so the clock doesn't jump.
  claim if @clock is some(clock) { @clock == old @clock or clock.shows(@game.minute, now) }

  @catch_up(now)

  // A change starts the current minute again, so repeating a request mustn't count as one.
  if pace == @pace() { return }
  @clock = pace.map(seconds => RunningClock { since: now, minute: @game.minute, pace: seconds })
}

pub fn Drill.skip(edit self, minutes: Size) {
  claim @game.has_played_on_from(old @game)
  claim @game.minute == old @game.minute + minutes or @game.is_over()

  @game.advance_to(@game.minute + minutes)
  if edit @clock is some(clock) { clock.minute += minutes }
}
