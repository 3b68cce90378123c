// Compares every field of the board's JSON with what the model says that a player should read.
import ./crew { Task }
import ./model { Model, ModelCrew }
import ./random_game

fn point_json(at: Point) -> json.Writer { json.object().put("x", at.x).put("y", at.y) }

fn expected_source(model: Model, id: PlaceId) -> Text {
  source = model.town.places[id]
  json.object()
    .put("name", source.name)
    .object("at", point_json(source.at))
    .put("load_kw", model.load(id))
    .put("capacity_kw", source.capacity_kw)
    .finish()
}

fn expected_finding(model: Model, id: PlaceId) -> Str {
  if not model.patrolled.has(id) { return "unknown" }
  if model.repaired.has(id) { return "repaired" }
  if model.repair_minutes(id) is none { "clear" } else { "broken" }
}

fn expected_section(model: Model, id: PlaceId) -> Text {
  section = model.town.places[id]
  finding = expected_finding(model, id)
  var fields = json.object()
    .put("name", section.name)
    .object("at", point_json(section.at))
    .put("customers", section.customers)
    .put("has_power", model.power()[id])
    .put("demand_kw", section.demand_kw)
    .put("load_kw", model.load(id))
    .put("capacity_kw", section.capacity_kw)
    .put("finding", finding)
  if finding == "broken" and model.repair_minutes(id) is some(minutes) {
    fields = fields.put("repair_minutes", minutes)
  }

  holder = model.crews.find_where(crew => crew.is_working and crew.jobs[0].task == :repair(id))
  if holder is some(crew) { fields = fields.put("held_by", "crew {crew}") }
  fields.finish()
}

fn expected_switch(model: Model, id: SwitchId) -> Text {
  switch = model.town.switches[id]
  position = if model.blown.has(id) {
    "blown"
  } else if model.closed[id] {
    "closed"
  } else {
    "open"
  }

  json.object()
    .put("name", switch.name)
    .put("from", "place {switch.from}")
    .put("to", "place {switch.to}")
    .put("kind", switch.kind.name)
    .put("position", position)
    .finish()
}

// The calls are listed by minute, and then by name.
fn expected_calls(model: Model) -> List<Text> {
  calls = model.calls.map((id, call) => (call.minute, "place {id}", call.wires_down))
  calls.sorted().map(((minute, section, wires_down)) => {
    json.object()
      .put("minute", minute)
      .put("section", section)
      .put("wires_down", wires_down)
      .finish()
  })
}

fn expected_job(model: Model, job: Job) -> json.Writer {
  (task, target) = match job.task {
    :patrol(id) => ("patrol", model.town.places[id].name)
    :repair(id) => ("repair", model.town.places[id].name)
    :open(id) => ("open", model.town.switches[id].name)
    :close(id) => ("close", model.town.switches[id].name)
  }

  json.object().put("id", job.id).put("task", task).put("target", target)
}

fn trip_minutes(from: Point, to: Point) -> Int { 1 + (to.x - from.x).abs() + (to.y - from.y).abs() }

// How long the work takes, as far as a player can know.
fn known_minutes(model: Model, task: Task) -> Int? {
  match task {
    :patrol(_) => 10
    :open(_) | :close(_) => 5
    :repair(id) => if expected_finding(model, id) == "broken" {
      model.repair_minutes(id)
    } else {
      none
    }
  }
}

// How long the crew's present trip or work takes in all.
fn stage_minutes(model: Model, crew: ModelCrew, task: Task) -> Int {
  if not crew.is_working { return trip_minutes(crew.at, model.site(task)) }
  known_minutes(model, task) else panic("a crew only repairs a break that's been found")
}

// The minute by which the crew should have done that many of its jobs.
fn expected_end(model: Model, crew: ModelCrew, count: Int) -> Int? {
  if model.is_over() { return none }

  var end = model.minute - crew.minutes
  for i, job in crew.jobs[..count] {
    from = if i == 0 { crew.at } else { model.site(crew.jobs[i - 1].task) }
    if i > 0 or not crew.is_working { end += trip_minutes(from, model.site(job.task)) }
    end += try known_minutes(model, job.task)
  }

  end
}

fn with_time(take fields: json.Writer, name: Str, time: Int?) -> json.Writer {
  if time is some(minute) { fields.put(name, minute) } else { fields }
}

fn expected_crew(model: Model, id: Int) -> Text {
  crew = model.crews[id]
  var fields = json.object().put("name", "crew {id}").object("at", point_json(crew.at))
  if crew.jobs.first() is some(job) {
    current = json
      .object()
      .object("job", expected_job(model, job))
      .put("stage", if crew.is_working { "working" } else { "traveling" })
      .put("until", model.minute - crew.minutes + stage_minutes(model, crew, job.task))
    fields = fields.object("current", with_time(current, "ends_at", expected_end(model, crew, 1)))
  }

  var queue = List<Text>()
  for i in 1..crew.jobs.size {
    job = expected_job(model, crew.jobs[i])
    queue.push(with_time(job, "ends_at", expected_end(model, crew, i + 1)).finish())
  }

  free_at = expected_end(model, crew, crew.jobs.size)
  with_time(fields.raw_list("queue", queue), "free_at", free_at).finish()
}

fn expected_refusal(refusal: Refusal) -> json.Writer {
  match refusal {
    :not_isolated => json.object().put("reason", "not_isolated")
    :no_break_found => json.object().put("reason", "no_break_found")
    :unsafe(:parallel) => json.object().put("reason", "parallel")
    :unsafe(:held(id)) => json.object().put("reason", "held").put("place", "place {id}")
    :unsafe(:overload(id)) => json.object().put("reason", "overload").put("place", "place {id}")
  }
}

fn expected_report(model: Model, report: Report) -> Text {
  fields = json.object()
    .put("minute", report.minute)
    .put("crew", "crew {report.crew}")
    .object("job", expected_job(model, report.job))
  :refused(refusal) = report.outcome else return fields.put("outcome", "{report.outcome}").finish()
  fields.put("outcome", "refused").object("refusal", expected_refusal(refusal)).finish()
}

fn expected_board(model: Model) -> Text {
  places = List.filled_by(model.town.places.size, id => id)
  sources = places.filter(id => model.town.places[id].is_source)
  sections = places.filter(id => not sources.has(id))
  json.object()
    .put("title", "Storm")
    .put("minute", model.minute)
    .put("is_restored", model.is_over())
    .put("dark_customers", model.dark())
    .put("dark_minutes", model.total)
    .raw_list("sources", sources.map(id => expected_source(model, id)))
    .raw_list("sections", sections.map(id => expected_section(model, id)))
    .raw_list("switches", List.filled_by(model.closed.size, id => expected_switch(model, id)))
    .raw_list("calls", expected_calls(model))
    .raw_list("crews", List.filled_by(model.crews.size, id => expected_crew(model, id)))
    .raw_list("reports", model.reports.map(report => expected_report(model, report)))
    .finish()
}

fn board_json(game: Game) -> Text { json.encode(Board(Drill("Storm", game))) }

test "a random game's board says just what the model does" (seed: u64) {
  _ = random_game.play(seed, (game, model) => { expect board_json(game) == expected_board(model) })
}

test "those boards use every word that a board has" {
  var unseen: List<Str> = [
    "unknown", "clear", "broken", "repaired", "held_by", "closed", "blown", "traveling", "working",
    "wires_down", "done", "found_break", "found_nothing", "blew_fuse", "dropped", "canceled",
    "not_isolated", "no_break_found", "parallel", "held", "overload", "ends_at", "free_at",
  ]

  for seed in 0..12 {
    _ = random_game.play(u64(seed), (game, model) => {
      board = board_json(game)
      expect board == expected_board(model)
      unseen.retain(word => not board.contains(json.quote(word)))
    })
  }

  expect unseen == []
}

// ## The times, against what then happens

// A job's `ends_at` on some board. `ahead` has the ids of the crew's earlier jobs then.
data Promise { job: Int, ends_at: Int, ahead: List<Int> }

fn promises_on(board: Board) -> List<Promise> {
  var promises = List<Promise>()
  for crew in board.crews {
    current = crew.current else continue
    jobs = [(current.job.id, current.ends_at)] + crew.queue.map(job => (job.id, job.ends_at))
    for i, (job, time) in jobs {
      ends_at = time else continue
      promises.push(Promise { job, ends_at, ahead: jobs[..i].map(((id, _)) => id) })
    }
  }

  promises
}

// Checks every time that a random game's boards show, and returns the reports that bore one out.
fn expect_promises_kept(seed: u64) -> List<Report> {
  var promises = List<Promise>()
  var game =
    random_game.play(seed, (now, _) => promises.append(promises_on(Board(Drill("Storm", now)))))
  game.advance_to(game.minute + 10_000)

  reports = Map.of(game.reports, report => (Int(report.job.id), report))
  var kept = List<Report>()
  for promise in promises {
    outcomes = (promise.ahead + [promise.job]).filter_map(id => reports.get(id)?.outcome)
    if outcomes.any(outcome => outcome is :canceled | :refused(_) | :dropped) { continue }
    if game.grid.is_restored() and game.minute < promise.ends_at {
      expect not reports.has(promise.job)
      continue
    }

    report = reports.get(promise.job) else panic("job {promise.job} never ended")
    expect report.minute == promise.ends_at
    kept.push(report)
  }

  kept
}

test "a job ends at each time that was shown for it, unless something stops it" (seed: u64) {
  _ = expect_promises_kept(seed)
}

test "jobs of every kind bear out those times" {
  kept = List.filled_by(12, seed => expect_promises_kept(u64(seed))).flat_map(reports => reports)
  expect kept.any(report => report.job.task is :patrol(_))
  expect kept.any(report => report.job.task is :open(_))
  expect kept.any(report => report.job.task is :repair(_))
  expect kept.any(report => report.outcome is :blew_fuse)
}
