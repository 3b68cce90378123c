// Plays the largest allowed drills on the built server, with real sockets and files. It's run in an
// empty folder, with the program's path in PROGRAM, a free port in PORT, and its address in URL.
import exec
import json { Json }
import settings
import web
import /src/network { Point }
import /src/scenario { NewBreak, NewCrew, NewSection, NewSource, NewSwitch, Scenario }

data Joined is Json { token: Text }
pub data DrillId is Json { id: Text }
pub data NewJob is Json { crew: Text, task: Text, target: Text }
pub data JobId is Json { id: Int }
data Report { minute: Int, crew: Text, outcome: Text }
data Timed { ends_at: Int }
data BusyCrew { name: Text, current: Timed, queue: List<Timed>, free_at: Int }
data BusyBoard is Json { crews: List<BusyCrew> }
data Section { finding: Text, held_by: Text? }
data Board is Json { dark_minutes: Int, sections: List<Section>, reports: List<Report> }
data SectionDebrief { dark_minutes: Int }
data Debrief is Json { minute: Int, dark_minutes: Int, sections: List<SectionDebrief> }

// One long line with every section broken, which makes closing its breaker as costly as can be.
fn largest_town() -> Scenario {
  at = Point { x: 100, y: 100 }
  capacity_kw = 10_000_000
  line = List.filled_by(200, i => NewSwitch {
    name: "switch {i}",
    from: if i == 0 { "source 0" } else { "section {i - 1}" },
    to: "section {i}",
  })

  spares = List.filled_by(200, i => NewSwitch {
    name: "spare {i}",
    from: "source {i % 20}",
    to: "section {i}",
    kind: :spare,
  })

  Scenario {
    title: "Largest",
    sources: List.filled_by(20, i => NewSource { name: "source {i}", at, capacity_kw }),
    sections: List.filled_by(200, i => NewSection {
      name: "section {i}",
      at,
      customers: 10_000,
      demand_kw: 50_000,
      capacity_kw,
    }),
    switches: line + spares,
    crews: List.filled_by(20, i => NewCrew { name: "crew {i}", at }),
    random_breaks: 200,
  }
}

// The sections are in one long line, or all hang from the first.
pub type Shape = line | star

// The last `broken` sections have a break and a fuse, so the others can have power.
fn damaged_town(shape: Shape, broken: Size) -> Scenario {
  var town = Scenario { ..largest_town(), random_breaks: 0 }
  if shape is :star {
    for i in 1..200 { town.switches[i].from = "section 0" }
  }

  for i in (200 - broken)..200 {
    town.breaks.push(NewBreak { section: "section {i}", repair_minutes: 1 })
    town.switches[i].kind = :fuse
  }

  town
}

// With `outages`, the crews take turns at the breaker, so the lights go out every other minute.
type Work = outages | blown_fuses | repairs | closes_during_a_repair

fn Work.job(self, crew: Int, step: Int) -> NewJob {
  (task, target) = match self {
    :outages => (if crew % 2 == 0 { "open" } else { "close" }, "switch 0")
    :blown_fuses => ("close", "switch {199 - step % 200}")
    :repairs => repair_step(199 - (step / 3 * 6 + crew) % 200, step % 3)
    :closes_during_a_repair if crew == 0 and step < 3 => repair_step(199, step)
    :closes_during_a_repair => ("close", "switch {198 - step % 199}")
  }

  NewJob { crew: "crew {crew}", task, target }
}

fn repair_step(section: Int, step: Int) -> (Str, Text) {
  match step {
    0 => ("patrol", "section {section}")
    1 => ("open", "switch {section}")
    else => ("repair", "section {section}")
  }
}

// Six crews start a minute apart on all the jobs that a drill can take. However that keeps them
// busy, the trainer can play a whole day of it in one request.
fn play_a_busy_day(api: web.Client, take town: Scenario, work: Work) {
  if work is :closes_during_a_repair { town.breaks[town.breaks.size - 1].repair_minutes = 1440 }

  id = api.post_json<DrillId>("/drills", json.encode(town)).id
  for crew in 0..6 {
    for step in 0..333 {
      _ = api.post_json<JobId>("/drills/{id}/jobs", json.encode(work.job(crew, step)))
    }

    _ = api.post("/drills/{id}/skip", :json(`{"minutes":1}`))
  }

  _ = api.post("/drills/{id}/skip", :json(`{"minutes":1440}`))
  sections = api.get_json<Board>("/drills/{id}").sections
  if work is :repairs and sections[199].finding != "repaired" { panic("nothing was repaired") }
  if work is :closes_during_a_repair and sections[199].held_by is none { panic("nothing is held") }

  // A second day finishes the jobs.
  _ = api.post("/drills/{id}/skip", :json(`{"minutes":1440}`))
  check_debrief_and_rematch(api, id)
}

// A rematch from the present minute replays every job, and shows just what the original does.
fn check_debrief_and_rematch(api: web.Client, id: Str) {
  debrief = api.get_json<Debrief>("/drills/{id}/debrief")
  if debrief.sections.sum(section => section.dark_minutes) != debrief.dark_minutes {
    panic("the sections don't add up")
  }

  body = json.object().put("from_minute", debrief.minute).finish()
  rematch = api.post_json<DrillId>("/drills/{id}/rematch", body).id
  if shown(api, rematch) != shown(api, id) { panic("the rematch differs") }
}

fn shown(api: web.Client, id: Str) -> List<Text> {
  board = api.get_json<json.RawJson>("/drills/{id}")
  debrief = api.get_json<json.RawJson>("/drills/{id}/debrief")
  [board.text(), debrief.text()]
}

fn check_times(crew: BusyCrew, reports: [Report]) {
  promised = [crew.current.ends_at] + crew.queue.map(job => job.ends_at)
  ended = reports.filter(report => report.crew == crew.name).map(report => report.minute)
  if promised != ended or ended.last() != crew.free_at { panic("a job didn't end as shown") }
}

// Starts the server, and waits until it says that it's ready.
pub fn start() -> exec.Child {
  program = settings.program("PROGRAM") else panic("PROGRAM isn't set")
  options = exec.Start { output: :pipe, error: :inherit, overrides: exec.any_environment() }
  :started(server) = exec.start(program, options) else panic("the server didn't start")
  if Exec.stream(server, :output)?.next() is none { panic("the server didn't start") }
  server
}

pub fn stop(server: exec.Child) {
  if exec.stop(server, :term, 10s) is not :exited(0) { panic("the server didn't stop cleanly") }
}

pub fn join() -> web.Client {
  url = settings.url("URL") else panic("URL isn't set")
  var api = web.Client { site: web.site(url) }
  token = api.post_json<Joined>("/join", `{"name":"ann","password":"a long password"}`).token
  api.auth = web.bearer_from_secret(copy token, url)
  api
}

pub fn play_busy_days(api: web.Client, shape: Shape) {
  for broken in [100, 199] {
    for work in [Work.outages, Work.blown_fuses, Work.repairs] {
      Log.line("a {shape} with {broken} breaks, and a day of {work}")
      play_a_busy_day(api, damaged_town(shape, broken), work)
    }
  }
}

fn main() {
  var server = start()
  api = join()
  id = api.post_json<DrillId>("/drills", json.encode(largest_town())).id
  for i in 0..2000 {
    job = NewJob { crew: "crew {i % 20}", task: "close", target: "switch 0" }
    _ = api.post_json<JobId>("/drills/{id}/jobs", json.encode(job))
  }

  busy_crews = api.get_json<BusyBoard>("/drills/{id}").crews

  // This one request plays every job.
  _ = api.post("/drills/{id}/skip", :json(`{"minutes":1440}`))

  _ = exec.stop(server, :kill, 0s)
  server = start()
  board = api.get_json<Board>("/drills/{id}")
  if board.dark_minutes != 1440 * 2_000_000 { panic("the total is wrong") }
  if board.reports.count(report => report.outcome == "blew_fuse") != 2000 { panic("a job is lost") }
  for crew in busy_crews { check_times(crew, board.reports) }
  check_debrief_and_rematch(api, id)

  play_busy_days(api, :line)

  // Checking a hold costs the same in a town of any shape.
  Log.line("a day of closes during a repair")
  play_a_busy_day(api, damaged_town(:line, 100), :closes_during_a_repair)
  stop(server)
}
