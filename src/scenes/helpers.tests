// What the scenes share. A scene is a test that runs the real server on a simulated network, disk
// and clock. This folder has a file of them for each subject.
import json
import server/scenarios { Reply, TestClient, anonymous, as_user }
import ../main
import ../network { Point }
import ../scenario { NewBreak, NewCrew, NewSection, NewSource, NewSwitch, Scenario }

// ## The server and its members

pub fn with_server(scene: fn()) { scenarios.run(main.main, scene) }

pub fn send_login(path: Str, name: Str) -> Reply {
  encoded = name.percent_encode()
  anonymous().post(path, "name={encoded}&password={encoded}+password", :form)
}

pub fn sign_up(name: Str) -> TestClient { as_user(name).with_login(send_login("/join", name)) }
pub fn log_in(name: Str) -> TestClient { as_user(name).with_login(send_login("/login", name)) }

// ## Towns

// North feeds Mill and then Farm, which is broken. South has a spare connection to Farm.
pub fn hamlet(title: Str = "Storm") -> Text {
  (west, middle, east) = (Point { x: 0, y: 0 }, Point { x: 2, y: 0 }, Point { x: 4, y: 0 })
  json.encode(Scenario {
    title,
    sources: [
      NewSource { name: "North", at: west, capacity_kw: 500 },
      NewSource { name: "South", at: east, capacity_kw: 50 },
    ],
    sections: [
      NewSection { name: "Mill", at: middle, customers: 100, demand_kw: 200, capacity_kw: 500 },
      NewSection { name: "Farm", at: east, customers: 20, demand_kw: 40, capacity_kw: 500 },
    ],
    switches: [
      NewSwitch { name: "A", from: "North", to: "Mill" },
      NewSwitch { name: "B", from: "Mill", to: "Farm" },
      NewSwitch { name: "C", from: "South", to: "Farm", kind: :spare },
    ],
    crews: [NewCrew { name: "Red", at: west }, NewCrew { name: "Blue", at: west }],
    breaks: [NewBreak { section: "Farm", repair_minutes: 60 }],
  })
}

// The example town as it stands, with its three random breaks.
pub const frostford_json: [u8] = embed "../../towns/frostford.json"

// Frostford with just those breaks, each a section and the minutes that its repair takes.
pub fn frostford(breaks: [(Str, Int)], title: Str = "Frostford") -> Text {
  var town = json.decode<Scenario>(frostford_json) catch e { panic("{e}") }
  town.title = title
  town.random_breaks = 0
  town.breaks = breaks.map(((section, repair_minutes)) => NewBreak { section, repair_minutes })
  json.encode(town)
}

// ## Playing a drill

pub fn order(client: TestClient, path: Str, crew: Str, task: Str, target: Str) -> Reply {
  client.post(
    "{path}/jobs",
    json.object().put("crew", crew).put("task", task).put("target", target).finish(),
  )
}

// The path of the drill that this reply created or listed.
pub fn path_of(drill: Reply) -> Text { "/drills/{drill.text_at("id")}" }

// A drill on the server, in any town. Its methods act as the trainer unless given a player.
pub data TestDrill { trainer: TestClient, path: Text }

pub fn TestDrill.new(trainer: TestClient, town: Str) -> TestDrill {
  TestDrill { trainer, path: path_of(trainer.post("/drills", town)) }
}

pub fn TestDrill.board(self) -> Reply { @trainer.get(@path) }
pub fn TestDrill.debrief(self) -> Reply { @trainer.get("{@path}/debrief") }
pub fn TestDrill.breaks(self) -> Reply { @trainer.get("{@path}/breaks") }

// All that a player can see of the game.
pub fn TestDrill.shown(self) -> Text { "{@board().body} {@debrief().body}" }

// `role` is a request's body, such as `as_dispatcher`.
pub fn TestDrill.seat(self, name: Str, role: Str) {
  expect @trainer.put("{@path}/players/{name.percent_encode()}", role).status() == 204
}

// Each job is a task and its target, as in "open N5".
pub fn TestDrill.order(self, crew: Str, jobs: [Str]) { @order_as(@trainer, crew, jobs) }

pub fn TestDrill.order_as(self, player: TestClient, crew: Str, jobs: [Str]) {
  for job in jobs {
    (task, target) = job.cut(' ')
    expect order(player, @path, crew, task, target else "").status() == 201
  }
}

pub fn TestDrill.cancel(self, job: Int) {
  expect @trainer.delete("{@path}/jobs/{job}").status() == 204
}

// Runs the clock at the pace of a real one.
pub fn TestDrill.run_clock(self) {
  expect @trainer.put("{@path}/clock", `{"seconds_per_minute":60}`).status() == 204
}

// Skips to that minute, and returns the board.
pub fn TestDrill.skip_to(self, minute: Int) -> Reply {
  body = json.object().put("minutes", minute - @board().int_at("minute")).finish()
  expect @trainer.post("{@path}/skip", body).status() == 204
  @board()
}

pub fn TestDrill.debrief_at(self, minute: Int) -> Reply {
  _ = @skip_to(minute)
  @debrief()
}

pub fn TestDrill.ask_for_rematch(self, body: Str) -> Reply {
  @trainer.post("{@path}/rematch", body)
}

pub fn TestDrill.rematch(self, body: Str) -> TestDrill {
  reply = @ask_for_rematch(body)
  expect reply.status() == 201
  TestDrill { trainer: @trainer, path: path_of(reply) }
}

pub fn TestDrill.rematch_from(self, minute: Int) -> TestDrill {
  @rematch(json.object().put("from_minute", minute).finish())
}

// ## A team in the hamlet

pub const as_dispatcher = `{"role":"dispatcher"}`
pub const as_red_leader = `{"role":"crew_leader","crews":["Red"]}`

// A drill on the hamlet, with a person in each role. The leader has the Red crew.
pub data Team { path: Text, trainer: TestClient, dispatcher: TestClient, leader: TestClient }

pub fn new_team(name: Str = "ann", mill: Str = "Mill") -> Team {
  (trainer, dispatcher, leader) = (sign_up(name), sign_up("{name}_desk"), sign_up("{name}_red"))
  drill = TestDrill(trainer, hamlet(name).replace("Mill", mill))
  drill.seat("{name}_desk", as_dispatcher)
  drill.seat("{name}_red", as_red_leader)
  Team { path: drill.path, trainer, dispatcher, leader }
}

// ## Ann by herself in Frostford

// Ann joins, and sets up a drill with just those breaks.
pub fn frostford_drill(breaks: [(Str, Int)]) -> TestDrill {
  TestDrill(sign_up("ann"), frostford(breaks))
}

// The drill that most scenes play. Its one break blows N5, and leaves 72 customers dark.
pub fn school_hill_drill() -> TestDrill { frostford_drill([("School Hill", 30)]) }

// Ordered at minute 0, these restore that drill at 74, with a total of 5,328.
pub const reds_four_jobs: [Str] = [
  "patrol School Hill", "open N5", "repair School Hill", "close N5",
]

// The same jobs without the one that isolates the section, and what Red reports of them.
pub const repair_without_opening: [Str] = ["patrol School Hill", "repair School Hill", "close N5"]

pub const refused_behind_n5: List<Text> = [
  "22 patrol School Hill: found_break",
  "23 repair School Hill: not_isolated",
  "23 close N5: dropped",
]

// Blue's repair is refused at minute 2, and Red's is canceled at 45.
pub fn with_a_canceled_repair() -> TestDrill {
  drill = school_hill_drill()
  drill.order("Red", reds_four_jobs)
  drill.order("Blue", ["repair Ferry Dock"])
  expect reports_of(drill.skip_to(45), "Blue") == ["2 repair Ferry Dock: not_isolated"]
  drill.cancel(3)
  drill
}

// ## Reading replies

// The items of one of a reply's lists, each as a reply of its own.
pub fn items_of(reply: Reply, list: Str) -> List<Reply> {
  List.filled_by(reply.int_at("{list}.size"), i => Reply {
    end: reply.end,
    body: reply.json_at("{list}.{i}"),
  })
}

pub fn item_with(reply: Reply, list: Str, field: Str, value: Str) -> Reply {
  items = items_of(reply, list)
  items.first_where(item => item.text_at(field) == value) else panic("{list} has no {value}")
}

// Those fields of an item, as in "Red 24 50 0".
fn row_of(item: Reply, fields: [Str]) -> Text { fields.map(field => item.text_at(field)).join(" ") }

pub fn rows_of(reply: Reply, list: Str, fields: [Str]) -> List<Text> {
  items_of(reply, list).map(item => row_of(item, fields))
}

// Each of that crew's reports, as in "65 close N4: held Hospital".
pub fn reports_of(board: Reply, crew: Str) -> List<Text> {
  items_of(board, "reports")
    .filter(report => report.text_at("crew") == crew)
    .map(report => "{row_of(report, ["minute", "job.task", "job.target"])}: {ending_of(report)}")
}

fn ending_of(report: Reply) -> Text {
  outcome = report.text_at("outcome")
  if outcome != "refused" { return outcome }
  reason = report.text_at("refusal.reason")
  if reason == "held" { "held {report.text_at("refusal.place")}" } else { reason }
}

pub fn position_of(board: Reply, switch: Str) -> Text {
  item_with(board, "switches", "name", switch).text_at("position")
}

// Each person in the drill, as in "bo dispatcher".
pub fn players_of(client: TestClient, path: Str) -> List<Text> {
  rows_of(client.get("{path}/players"), "players", ["name", "role"]).sorted()
}

// Whether Red holds a section.
pub fn is_held(board: Reply) -> Bool { board.contains(`"held_by":"Red"`) }

// These two take a board or a debrief.
pub fn expect_total(shown: Reply, minute: Int, dark_minutes: Int) {
  expect shown.int_at("minute") == minute and shown.int_at("dark_minutes") == dark_minutes
}

pub fn expect_restored(shown: Reply, minute: Int, dark_minutes: Int) {
  expect shown.json_at("is_restored") == "true"
  expect_total(shown, minute, dark_minutes)
}

data QueuedTime { ends_at: Int? }
data CurrentTime { until: Int, ends_at: Int? }
data CrewTimes { name: Text, current: CurrentTime?, queue: List<QueuedTime>, free_at: Int? }
data BoardTimes is json.Json { crews: List<CrewTimes> }

fn time_text(time: Int?) -> Text {
  if time is some(minute) { "{minute}" } else { "-" }
}

// Each crew's times, as in "Red: until 12, ends 22 31 -, free -". A dash is one that's left out.
pub fn times_of(board: Reply) -> List<Text> {
  expect not board.contains("null")
  times = json.decode<BoardTimes>(board.body) catch e { panic("{e}") }
  times.crews.map(crew => {
    free = "free {time_text(crew.free_at)}"
    current = crew.current else return "{crew.name}: {free}"
    ends = [time_text(current.ends_at)] + crew.queue.map(job => time_text(job.ends_at))
    "{crew.name}: until {current.until}, ends {ends.join(" ")}, {free}"
  })
}
