import bytes
import json
import ./board { Board }
import ./debrief { debrief_of }
import ./drill { Drill, RunningClock }
import ./history { Given }
import ./model { Model }
import ./random_game
import ./sample {
  after_storm, church, church_farm, church_orchard, dock, farm, farm_dock, mill, mill_church,
  north_mill, orchard,
}

const red = 0
const blue = 1

// Both crews start at the North source.
fn game_with(broken: [PlaceId], opened: [SwitchId] = []) -> Game {
  var grid = after_storm(broken)
  for switch in opened { grid.open(switch) }
  depot = Point { x: 0, y: 0 }
  Game(grid, [("Red", depot), ("Blue", depot)])
}

fn order_all(edit game: Game, crew: CrewId, tasks: [Task]) {
  for task in tasks { _ = game.order(crew, task) }
}

fn outcomes(game: Game, crew: CrewId) -> List<Outcome> {
  game.reports.filter(report => report.crew == crew).map(report => report.outcome)
}

test "each dark customer adds one a minute, and time never runs backward" {
  var game = game_with([farm])
  for minute in [1, 1, 7, 3] { game.advance_to(minute) }
  expect game.minute == 7 and game.dark_minutes == 7 * 425
}

test "jobs take travel and work time, and the game ends when the town is restored" {
  var game = game_with([farm], opened: [north_mill])
  order_all(edit game, red, [:patrol(farm), :repair(farm), :close(north_mill)])
  game.advance_to(1000)
  expect outcomes(game, red) == [:found_break, :done, :done]
  expect game.reports.map(report => report.minute) == [31 + 10, 41 + 1 + 60, 102 + 26 + 5]
  expect game.minute == 133 and game.dark_minutes == 133 * 425
  expect game.order(red, :patrol(mill)) fails OrderError.game_over
}

test "isolating the break first saves most of the dark minutes" {
  var game = game_with([farm])
  order_all(edit game, red, [:patrol(farm), :repair(farm), :close(church_farm)])
  order_all(edit game, blue, [:open(church_farm), :close(north_mill)])
  game.advance_to(1000)
  expect game.grid.is_restored() and game.dark_minutes == 57 * 405 + 113 * 20
}

test "a repair doesn't begin on a live section" {
  var game = game_with([orchard])
  order_all(edit game, red, [:repair(mill)])
  game.advance_to(11)
  expect outcomes(game, red) == [:refused(:not_isolated)]
}

test "a section can't be switched on while a crew holds it" {
  var game = game_with([farm], opened: [north_mill])
  order_all(edit game, red, [:patrol(farm), :repair(farm)])
  game.advance_to(42)
  expect game.held_sections() == [farm]

  order_all(edit game, blue, [:close(each(north_mill, farm_dock))])
  game.advance_to(101)
  expect outcomes(game, blue) == [:refused(:unsafe(:held(farm)))]

  game.advance_to(102)
  expect game.held_sections().is_empty()
}

test "only one crew holds a section" {
  var game = game_with([farm], opened: [north_mill])
  for crew in [blue, red] { order_all(edit game, crew, [:patrol(farm), :repair(farm)]) }
  game.advance_to(200)
  expect outcomes(game, red) == [:found_break, :done]
  expect outcomes(game, blue) == [:found_break, :refused(:unsafe(:held(farm)))]
}

test "ordering a repair doesn't reveal a break that no patrol has found" {
  is_opened = each(true, false)
  var game = game_with([each(farm, church)], opened: if is_opened { [north_mill] } else { [] })
  order_all(edit game, red, [:repair(farm)])
  game.advance_to(31)
  expect outcomes(game, red) == [:refused(if is_opened { :no_break_found } else { :not_isolated })]
}

test "a refusal drops the crew's later switching and repairs, but not its patrols" {
  var game = game_with([mill])
  order_all(edit game, red, [
    :open(mill_church),
    :close(farm_dock),
    :open(church_orchard),
    :patrol(orchard),
    :repair(mill),
  ])
  game.advance_to(1000)
  expect outcomes(game, red)
    == [:done, :refused(:unsafe(:overload(dock))), :dropped, :dropped, :found_nothing]
}

test "closing onto a break blows the fuse again" {
  var game = game_with([farm])
  order_all(edit game, red, [:close(north_mill)])
  game.advance_to(20)
  expect outcomes(game, red) == [:blew_fuse] and game.dark_minutes == 20 * 425
}

test "a game takes at most 2,000 jobs" {
  var game = game_with([farm])
  order_all(edit game, red, List.filled(2000, Task.patrol(mill)))
  expect game.order(blue, :patrol(mill)) fails OrderError.too_many_jobs
}

test "canceling a repair releases its section, which stays broken" {
  var game = game_with([farm], opened: [north_mill])
  order_all(edit game, red, [:patrol(farm), :repair(farm), :close(north_mill), :patrol(church)])
  game.advance_to(101)
  game.cancel(3)
  expect game.held_sections() == [farm]

  game.cancel(2)
  expect game.held_sections().is_empty()
  expect game.cancel(each(1, 2, 3, 5)) fails OrderError.no_such_job

  game.advance_to(500)
  expect outcomes(game, red) == [:found_break, :canceled, :canceled, :found_nothing]
  expect game.grid.finding(farm) == :broken(60)
}

// ## Random games, against the model

fn expect_same(game: Game, model: Model) {
  expect game.minute == model.minute and game.dark_minutes == model.total
  expect game.grid.circuit.closed == model.closed and game.grid.is_restored() == model.is_over()
  expect game.grid.blown == model.blown and game.calls.latest == model.calls
  for place, has_power in model.power() {
    expect game.grid.circuit.is_dark(place) != has_power
    expect game.grid.is_isolated(place) == model.is_isolated(place)
    expect game.grid.circuit.loads[place] == model.load(place)
  }

  expect game.reports == model.reports
}

test "a random game agrees with the model" (seed: u64) { _ = random_game.play(seed, expect_same) }

test "random games reach every hazard, blow fuses and are sometimes won" {
  games = List.filled_by(30, seed => random_game.play(u64(seed), expect_same))
  seen = games.flat_map(game => game.reports.map(report => report.outcome))
  expect seen.any(outcome => outcome is :refused(:unsafe(:overload(_))))
  expect seen.any(outcome => outcome is :refused(:unsafe(:held(_))))
  expect seen.has(:refused(:unsafe(:parallel))) and seen.has(:blew_fuse)
  expect games.any(game => game.grid.is_restored())
}

// ## Upgrading, against the model

// These are copies of the earlier layouts, so that a slip in upgrade/old_drill.stet isn't in them
// too.
data FirstLayout { title: Text, game: SavedGame, clock: RunningClock? }
FirstLayout is store.Row

data SecondLayout {
  title: Text,
  game: Game,
  clock: RunningClock?,
  has_old_minutes: Bool,
  old_blown: Set<SwitchId>? = none,
}

SecondLayout is store.Row {
  version = 2
  fn upgrade(take old: FirstLayout) -> SecondLayout { converted_by_fourth_version(old) }
}

fn converted_by_fourth_version(take saved: FirstLayout) -> SecondLayout {
  FirstLayout { title, game, clock } = take saved
  old_blown = clock.map(_ => game.blown())
  SecondLayout {
    title,
    game: game.upgraded(),
    clock,
    has_old_minutes: clock is not none,
    old_blown,
  }
}

fn read_as_drill<T: store.Row>(row: T) -> Drill {
  var cell = List<u8>()
  bytes.write_row(row, edit cell)
  bytes.read_row<Drill>(cell) else panic("the drill can't be read")
}

fn after_old_minutes(model: Model, minutes: Size) -> Model {
  var later = Model { ..model, uses_old_rule: true }
  for _ in 0..minutes { later.tick() }
  Model { ..later, uses_old_rule: false }
}

// Whether a repair is under way behind only a blown switch.
fn is_exposed(model: Model) -> Bool { model.held().any(section => not model.is_isolated(section)) }

fn expect_upgraded(game: Game, model: Model) {
  expect_same(game, if is_exposed(model) { Model { ..model, blown: Set() } } else { model })
}

// This is a drill whose upgrade the second or third version began, so it has no `old_blown`.
// Returns whether finishing it had to open the blown switches.
fn expect_old_rule_agrees(game: Game, model: Model, minutes: Size) -> Bool {
  clock = RunningClock { since: Moment.epoch(), minute: game.minute, pace: 1 }
  var drill = read_as_drill(SecondLayout { title: "Storm", game, clock, has_old_minutes: true })
  drill.finish_upgrade(Moment.from_seconds(minutes))

  expected = after_old_minutes(model, minutes)
  expect_upgraded(drill.game, expected)
  is_exposed(expected)
}

test "an old drill's last minutes agree with the model's old rule" {
  var openings = 0
  for seed in 0..20 {
    _ = random_game.play(u64(seed), (game, model) => {
      if expect_old_rule_agrees(game, model, 3 * seed) { openings += 1 }
    })
  }

  expect openings > 0
}

// What the first version would have saved, once it had played the game as far as `later`.
fn saved_by_first_version(game: Game, later: Model, is_running: Bool) -> FirstLayout {
  var saved = game.played_by_old_rule(game.grid.blown, later.minute).stand_in()
  saved.grid = saved.grid.with_blown(later.blown)
  clock = RunningClock { since: Moment.epoch(), minute: later.minute, pace: 1 }
  FirstLayout { title: "Storm", game: saved, clock: if is_running { clock } else { none } }
}

// The row is saved and read again half way, as it is if the server dies during the upgrade.
fn upgraded_after<T: store.Row>(saved: T, minutes: Size) -> Game {
  var drill = read_as_drill(read_as_drill(saved))
  if drill.pending_upgrade is not none { drill.finish_upgrade(Moment.from_seconds(minutes)) }
  read_as_drill(drill).game
}

test "whenever a drill was saved, an upgrade changes a switch only for a repair that then needs it" {
  var seen = Set<(Bool, Bool)>()
  for seed in 0..60 {
    _ = random_game.play(u64(seed), (game, model) => {
      at_save = after_old_minutes(model, seed)
      downtime = game.minute % 45
      at_upgrade = after_old_minutes(at_save, downtime)
      for (is_running, expected) in [(false, at_save), (true, at_upgrade)] {
        saved = saved_by_first_version(game, at_save, is_running)
        expect_upgraded(upgraded_after(saved, downtime), expected)
        expect_upgraded(upgraded_after(converted_by_fourth_version(saved), downtime), expected)
      }

      seen.add((is_exposed(at_save), is_exposed(at_upgrade)))
    })
  }

  // Such a repair was under way at the save, at the upgrade, at both and at neither.
  expect seen.size == 4
}

// ## Rewinding

// All that a player or the trainer can see.
fn shown(game: Game) -> Text {
  debrief = debrief_of(game) else panic("a new game has a history")
  breaks = game.grid.unrepaired_breaks()
  "{json.encode(Board(Drill("Storm", game)))} {json.encode(debrief)} {breaks}"
}

// Gives each command in its own minute, as a player would.
fn give(edit game: Game, commands: [Given]) {
  for given in commands {
    game.advance_to(given.minute)
    match given.command {
      :order(crew, task) => _ = game.order(crew, task)
      :cancel(_, job) => game.cancel(job.id)
    }
  }
}

// Returns a random game as it ends, and the commands that the model was given.
fn played_at_random(seed: u64) -> (Game, List<Given>) {
  var commands = List<Given>()
  game = random_game.play(seed, (_, model) => { commands = model.commands })
  (game, commands)
}

test "a game rewinds to just what it showed in each minute, and so does a rewound one" (seed: u64) {
  (original, commands) = played_at_random(seed)
  var slow = random_game.start(seed), seen = List<Text>()
  for minute in 0..=original.minute {
    slow.advance_to(minute)
    seen.push(shown(slow))
    rewound = original.rewound_to(minute)
    expect shown(rewound) == seen[minute]
    expect shown(rewound.rewound_to(minute / 2)) == seen[minute / 2]
    give(edit slow, commands.filter(given => given.minute == minute))
  }
}

test "a rewound game that's given the same commands ends as the original did" (seed: u64) {
  (original, commands) = played_at_random(seed)
  for minute in 0..=original.minute by 7 {
    var again = original.rewound_to(minute)
    give(edit again, commands.filter(given => given.minute >= minute))
    again.advance_to(original.minute)
    expect shown(again) == shown(original)
  }
}

test "a rewound game has only the jobs left that the original had then" {
  var game = game_with([farm])
  order_all(edit game, red, List.filled(1999, Task.patrol(mill)))
  game.advance_to(1)
  order_all(edit game, red, [:patrol(mill)])

  var rewound = game.rewound_to(1)
  expect rewound.order(blue, :patrol(mill)) == 2000
  expect rewound.order(blue, :patrol(mill)) fails OrderError.too_many_jobs
}
