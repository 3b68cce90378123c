import ./network { PlaceId }
import ./sample { after_storm, farm }

fn game_with(broken: [PlaceId]) -> Game { Game(after_storm(broken)) }

test "each dark customer adds one a minute, and time never runs backward" {
  var game = game_with([farm])
  for minute in [1, 1, 7, 3] { game.advance_to(minute) }
  expect game.minute == 7 and game.dark_minutes == 7 * 425
}
