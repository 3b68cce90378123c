// A drill as it's played. This has no clock of its own, and is told what minute it is.
import server/store
import ./grid { Grid }
import ./switchboard { Switchboard }

// `minute` is the time since the storm, and `dark_minutes` is the total that customers have spent
// without power.
pub type Game {
  pub readonly grid: Grid,
  pub readonly calls: Switchboard = Switchboard(),
  pub readonly minute: Size = 0,
  pub readonly dark_minutes: Size = 0,
}

pub Game is store.Row

pub fn Game.new(take grid: Grid) -> Game { Game { grid } }

// ## Time

// Plays up to that minute, or until the town is restored, which ends the game.
pub fn Game.advance_to(edit self, minute: Size) {
  if @minute < minute and not @grid.is_restored() { @wait_until(minute) }
}

// Passes minutes in which the grid doesn't change.
fn Game.wait_until(edit self, minute: Size) {
  require minute > @minute

  // Each dark customer adds exactly one to the total per minute.
  claim @dark_minutes == old @dark_minutes + (minute - old @minute) * @grid.circuit.dark_customers()
  claim @minute == minute and identical(@grid, old @grid)

  @calls.take_calls(@grid, @minute, minute)
  @dark_minutes += (minute - @minute) * @grid.circuit.dark_customers()
  @minute = minute
}
