// These tests run the real server on a simulated network, disk and clock.
import json
import tasks
import unicode
import server/access_test { Customer }
import server/request_search
import server/scenarios {
  Reply, TestClient, anonymous, as_user, becomes_true, day, kill, move_clock, power_loss,
  set_disk_fault, start, wait, write_file,
}
import server/two_worlds
import ./scenes/helpers {
  Team, TestDrill, as_dispatcher, as_red_leader, expect_restored, frostford_drill, frostford_json,
  hamlet, is_held, item_with, log_in, new_team, order, path_of, players_of, position_of,
  reds_four_jobs, refused_behind_n5, repair_without_opening, reports_of, rows_of, school_hill_drill,
  send_login, sign_up, with_a_canceled_repair, with_server,
}

fn post_drill(client: TestClient, key: Int) -> Reply {
  client.with_header("idempotency-key", "key-{key}").post("/drills", hamlet())
}

test "whatever fails, a retry gets the drill that was acknowledged" with scenarios {
  with_server(() => {
    ann = sign_up("ann")
    replies = simulate(() => tasks.map_index(2, key => post_drill(ann, key)))
    for key, reply in replies {
      retry = post_drill(ann, key)
      expect retry.status() == 201
      if reply.end is :status(201) { expect retry.text_at("id") == reply.text_at("id") }
    }

    expect ann.get("/drills").int_at("drills.size") == 2
  })
}

test "the trainer chooses the players, and a player may leave" with scenarios {
  with_server(() => {
    Team { path, trainer, dispatcher, leader } = new_team()
    expect leader.get("{path}/players")
      .contains(`{"name":"ann_red","role":"crew_leader","crews":["Red"]}`)
    expect dispatcher.put("{path}/players/ann_desk", as_red_leader).status() == 403
    expect dispatcher.delete("{path}/players/ann_red").status() == 403
    expect trainer.put("{path}/players/nobody", as_dispatcher).status() == 404
    expect trainer.put("{path}/players/ann_red", as_red_leader.replace("Red", "Pink")).status()
      == 400
    expect trainer.put("{path}/players/ann_red", `{"role":"crew_leader"}`).status() == 400
    expect trainer.put("{path}/players/ann", as_dispatcher).status() == 409
    expect trainer.delete("{path}/players/ann").status() == 409

    expect leader.delete("{path}/players/ann_red").status() == 204
    expect leader.get("{path}/players").status() == 404
    expect trainer.get("{path}/players").int_at("players.size") == 2
  })
}

test "only the trainer deletes a drill, and then it's gone for everyone" with scenarios {
  with_server(() => {
    Team { path, trainer, dispatcher, .. } = new_team()
    expect dispatcher.delete(path).status() == 403
    expect dispatcher.get("/drills").text_at("drills.0.title") == "ann"
    expect trainer.delete(path).status() == 204
    expect dispatcher.get("/drills").int_at("drills.size") == 0
  })
}

test "a visit shows the outage, the calls so far and the total" with scenarios {
  with_server(() => {
    Team { path, trainer, dispatcher, .. } = new_team()
    expect trainer.post("{path}/skip", `{"minutes":10}`).status() == 204

    board = dispatcher.get(path)
    expect board.int_at("dark_customers") == 120 and board.int_at("dark_minutes") == 1200
    expect board.text_at("switches.0.position") == "blown"
    expect board.json_at("sections.1.has_power") == "false"
    expect board.text_at("sections.1.finding") == "unknown"
    expect board.json_at("calls") == `[{"minute":6,"section":"Mill","wires_down":1}]`
  })
}

test "only the trainer skips time or sees the hidden breaks" with scenarios {
  with_server(() => {
    Team { path, trainer, dispatcher, leader } = new_team()
    expect trainer.get("{path}/breaks").json_at("breaks")
      == `[{"section":"Farm","repair_minutes":60}]`
    for player in [dispatcher, leader] {
      expect player.get("{path}/breaks").status() == 403
      expect player.post("{path}/skip", `{"minutes":10}`).status() == 403
    }
  })
}

test "a player can't tell apart two breaks that cause the same outage and calls" with scenarios {
  with_server(() => {
    (ann, bo) = (sign_up("ann"), sign_up("bo"))
    boards = [`"Farm","repair_minutes":60`, `"Mill","repair_minutes":7`].map(hidden => {
      drill = TestDrill(ann, hamlet().replace(`"Farm","repair_minutes":60`, hidden))
      expect drill.breaks().contains(hidden)
      drill.seat("bo", as_dispatcher)
      _ = drill.skip_to(90)
      bo.get(drill.path)
    })

    expect boards[0].status() == 200 and boards[0].body == boards[1].body
  })
}

test "a team restores the hamlet, through a crash in the middle of the repair" with scenarios {
  with_server(() => {
    Team { path, trainer, dispatcher, leader } = new_team()
    expect order(dispatcher, path, "Blue", "patrol", "Farm").status() == 201
    for (task, target) in [("open", "B"), ("close", "A"), ("repair", "Farm"), ("close", "B")] {
      expect order(leader, path, "Red", task, target).status() == 201
    }

    expect trainer.post("{path}/skip", `{"minutes":30}`).status() == 204
    before = leader.get(path)
    expect before.text_at("sections.1.held_by") == "Red"
      and before.int_at("crews.0.current.until") == 81
    expect before.int_at("sections.1.repair_minutes") == 60
      and before.int_at("sources.0.load_kw") == 200

    kill()
    start([])
    expect leader.get(path).body == before.body
    expect order(trainer, path, "Blue", "close", "C").status() == 201
    expect trainer.post("{path}/skip", `{"minutes":1440}`).status() == 204

    after = dispatcher.get(path)
    expect after.json_at("reports.3.refusal") == `{"reason":"held","place":"Farm"}`
    expect after.json_at("is_restored") == "true" and after.int_at("minute") == 88
    expect after.int_at("dark_minutes") == 17 * 100 + 88 * 20
    expect order(leader, path, "Red", "open", "A").text_at("error") == "game_over"
  })
}

test "dispatchers direct patrols, and leaders their own crews' other work" with scenarios {
  with_server(() => {
    Team { path, trainer, dispatcher, leader } = new_team()
    for crew in ["Red", "Blue"] {
      for (task, target) in [
        ("patrol", "Farm"),
        ("open", "B"),
        ("close", "A"),
        ("repair", "Farm"),
      ] {
        for (player, may) in [
          (dispatcher, task == "patrol"),
          (leader, task != "patrol" and crew == "Red"),
        ] {
          expect order(player, path, crew, task, target).status() == if may { 201 } else { 403 }
          job = order(trainer, path, crew, task, target).int_at("id")
          expect player.delete("{path}/jobs/{job}").status() == if may { 204 } else { 403 }
        }
      }
    }
  })
}

test "a job has to name a crew, and a target of the right kind" with scenarios {
  with_server(() => {
    Team { path, trainer, .. } = new_team()
    expect order(trainer, path, "Pink", "patrol", "Farm").text_at("field") == "crew"
    for (task, target) in [("patrol", "North"), ("repair", "A"), ("open", "Farm")] {
      expect order(trainer, path, "Red", task, target).text_at("field") == "target"
    }
  })
}

test "orders and skips that arrive together all count" with scenarios {
  with_server(() => {
    Team { path, trainer, dispatcher, leader } = new_team()
    statuses = simulate(only: [], () => tasks.map_index(4, i => match i {
      0 => order(dispatcher, path, "Red", "patrol", "Farm").status()
      1 => order(leader, path, "Red", "open", "B").status()
      else => trainer.post("{path}/skip", `{"minutes":1}`).status()
    }))

    expect statuses == [201, 201, 204, 204]
    board = leader.get(path)
    expect board.int_at("crews.0.current.job.id") == 1 and board.int_at("crews.0.queue.0.id") == 2
    expect board.int_at("dark_minutes") == 2 * 120
  })
}

test "a running drill goes on between visits, even while the server is down" with scenarios {
  with_server(() => {
    Team { path, trainer, dispatcher, .. } = new_team()
    wait(1h)
    expect dispatcher.put("{path}/clock", `{"seconds_per_minute":60}`).status() == 403
    expect trainer.put("{path}/clock", `{"seconds_per_minute":60}`).status() == 204

    wait(10m)
    expect order(dispatcher, path, "Red", "patrol", "Farm").status() == 201
    kill()
    wait(20m)
    start([])
    board = dispatcher.get(path)
    expect board.int_at("minute") == 30 and board.int_at("seconds_per_minute") == 60
    expect board.int_at("reports.0.minute") == 25
      and board.text_at("sections.1.finding") == "broken"

    expect dispatcher.delete("{path}/clock").status() == 403
    expect trainer.delete("{path}/clock").status() == 204
    wait(day)
    expect dispatcher.get(path).int_at("dark_minutes") == 30 * 120
  })
}

test "visits and orders in the middle of a minute leave the total exact" with scenarios {
  with_server(() => {
    Team { path, trainer, dispatcher, .. } = new_team()
    expect trainer.put("{path}/clock", `{"seconds_per_minute":60}`).status() == 204
    for visit in 1..=12 {
      wait(25s)
      expect dispatcher.get(path).int_at("dark_minutes") == visit * 25 / 60 * 120
      expect order(dispatcher, path, "Red", "patrol", "Mill").status() == 201
    }
  })
}

test "a job that has ended since the last save can't be canceled" with scenarios {
  with_server(() => {
    Team { path, trainer, dispatcher, .. } = new_team()
    expect trainer.put("{path}/clock", `{"seconds_per_minute":60}`).status() == 204
    job = order(dispatcher, path, "Red", "patrol", "Farm").int_at("id")
    wait(20m)
    expect dispatcher.delete("{path}/jobs/{job}").status() == 404
    expect dispatcher.get(path).text_at("reports.0.outcome") == "found_break"
  })
}

test "a visit during a pause doesn't show a minute that the pause then takes back" with scenarios {
  with_server(() => {
    Team { path, trainer, dispatcher, .. } = new_team()
    expect trainer.put("{path}/clock", `{"seconds_per_minute":1}`).status() == 204
    wait(9800ms)
    set_disk_fault(:slow(500ms))
    (paused, visit) = tasks.all(
      () => trainer.delete("{path}/clock"),
      () => {
        _ = tasks.sleep(300ms)
        dispatcher.get(path)
      },
    )

    expect paused.status() == 204
    expect visit.int_at("dark_minutes") == dispatcher.get(path).int_at("dark_minutes")
  })
}

fn expect_board_goes_on(earlier: Reply, later: Reply) {
  expect later.int_at("minute") >= earlier.int_at("minute")
  expect later.int_at("dark_minutes") >= earlier.int_at("dark_minutes")
  expect later.json_at("reports").starts_with(earlier.json_at("reports").trim_suffix("]"))
}

// Each write begins just before minute 76, in which a repair ends, and is saved just after it.
test "no write takes back what a visit has shown" with scenarios {
  (method, route, body) = each(
    ("DELETE", "/clock", ""),
    ("PUT", "/clock", `{"seconds_per_minute":60}`),
    ("POST", "/skip", `{"minutes":1}`),
    ("POST", "/jobs", `{"crew":"Blue","task":"open","target":"B"}`),
    ("DELETE", "/jobs/2", ""),
  )

  watched = each("", "/breaks", "/debrief")
  with_server(() => {
    Team { path, trainer, .. } = new_team()
    for task in ["patrol", "repair"] {
      expect order(trainer, path, "Red", task, "Farm").status() == 201
    }

    expect order(trainer, path, "Blue", "open", "A").status() == 201
    expect trainer.post("{path}/skip", `{"minutes":75}`).status() == 204
    expect trainer.get(path).int_at("crews.0.current.until") == 76
    expect trainer.put("{path}/clock", `{"seconds_per_minute":1}`).status() == 204
    wait(700ms)
    set_disk_fault(:slow(600ms))
    (written, visits) = tasks.all(
      () => trainer.call(method, path + route, body),
      () => {
        List.filled_by(10, _ => {
          _ = tasks.sleep(100ms)
          trainer.get(path + watched)
        })
      },
    )

    expect written.status() is 201 | 204
    for i in 1..visits.size {
      if watched == "/breaks" {
        expect visits[i].int_at("breaks.size") <= visits[i - 1].int_at("breaks.size")
      } else if watched == "/debrief" {
        expect visits[i].int_at("minute") >= visits[i - 1].int_at("minute")
        expect visits[i].contains("repaired_at") or not visits[i - 1].contains("repaired_at")
      } else {
        expect_board_goes_on(visits[i - 1], visits[i])
      }
    }
  })
}

test "a save that's stuck holds up visits to its own drill, and no other" with scenarios {
  with_server(() => {
    Team { path, trainer, dispatcher, .. } = new_team()
    other = TestDrill(trainer, hamlet())
    set_disk_fault(:slow(15s))
    (skipped, visits) = tasks.all(
      () => trainer.post("{path}/skip", `{"minutes":1}`),
      () => {
        _ = tasks.sleep(100ms)
        [other.board().status(), dispatcher.get(path).status()]
      },
    )

    expect skipped.status() == 204 and visits == [200, 503]
    expect dispatcher.get(path).int_at("minute") == 1
  })
}

// The next three tests find each route by themselves, starting from the requests that this sends.
fn set_up_customer(name: Str) -> Customer {
  // A debrief has no title, so it's known by this section's name.
  Team { path, trainer, dispatcher, leader } = new_team(name, mill: "{name} Mill")
  (spare, second_session) = (sign_up("{name}_spare"), log_in(name))
  expect trainer.put("{path}/players/{name}_spare", `{"role":"crew_leader","crews":["Red","Blue"]}`)
      .status()
    == 204
  expect order(dispatcher, path, "Red", "patrol", "Farm").status() == 201
  expect order(leader, path, "Red", "open", "B").status() == 201
  expect order(spare, path, "Red", "repair", "Farm").status() == 201
  expect order(leader, path, "Red", "close", "A").status() == 201
  Customer {
    people: [trainer, dispatcher, leader],
    refused: [
      (dispatcher, "/drills/:id/breaks"),
      (leader, "/drills/:id/breaks"),
      (dispatcher, "/drills/:id/rematch"),
      (leader, "/drills/:id/rematch"),
    ],
    leavers: [
      (spare, trainer.new_request("DELETE", "{path}/players/{name}_spare", "")),
      (second_session, second_session.new_request("POST", "/logout", "")),
    ],
  }
}

// This fails if one customer can see or change another's data.
test "each route keeps customers apart" with scenarios {
  set_time_limit(5m)

  // A trainer may seat any member in the trainer's own drill, which is how teams are formed.
  access_test.run(with_server, set_up_customer, [
    :shared_input("PUT /drills/:id/players/:name", "name"),
  ])
}

// This sends thousands of generated requests, and fails if one breaks a rule in state.stet, causes
// a panic or gets a 500.
test "no sequence of requests breaks a rule" (seed: request_search.Seed) with scenarios {
  set_time_limit(120s)
  request_search.run(with_server, seed, set_up_customer)
}

// This runs in two worlds, and Ann makes her drill in only one. Then Bo and a guest try every
// route, and the test fails if they're sent anything different.
test "nobody else can tell that Ann has a drill" with scenarios {
  set_time_limit(120s)
  two_worlds.run(with_server, worlds => {
    (ann, bo) = (set_up_customer("ann").people[0], set_up_customer("bo").people[0])
    created =
      worlds.secretly(owner: ann, outsiders: [bo, anonymous()], () => ann.post("/drills", hamlet()))

    for outsider in [bo, anonymous()] { _ = outsider.delete("{path_of(created)}/players/ann") }
  })
}

// Each player tries to order each job, and to cancel it while the crew is on the road.
fn order_and_cancel_every_job(team: Team) {
  Team { path, trainer, dispatcher, leader } = team
  for player in [dispatcher, leader] {
    for task in ["patrol", "repair", "open", "close"] {
      for target in ["Mill", "Farm", "A", "B", "C"] {
        reply = order(player, path, "Red", task, target)
        if reply.status() != 201 { continue }
        expect trainer.post("{path}/skip", `{"minutes":1}`).status() == 204
        expect player.get(path).status() == 200
        expect player.delete("{path}/jobs/{reply.int_at("id")}").status() == 204
      }
    }
  }
}

// The break is on Farm in one world and on Mill in the other, which cause the same outage and
// calls. The test fails if a player is sent anything different, here or by any other route.
test "no reply tells a player where a break is before a patrol does" with scenarios {
  set_time_limit(5m)
  two_worlds.run(with_server, worlds => {
    (trainer, dispatcher, leader) = (sign_up("ann"), sign_up("bo"), sign_up("cy"))
    elsewhere = hamlet().replace(`"Farm","repair_minutes":60`, `"Mill","repair_minutes":7`)
    created = worlds.secretly_either(
      owner: trainer,
      outsiders: [dispatcher, leader],
      () => trainer.post("/drills", hamlet()),
      () => trainer.post("/drills", elsewhere),
    )

    path = path_of(created)
    expect trainer.put("{path}/players/bo", as_dispatcher).status() == 204
    expect trainer.put("{path}/players/cy", as_red_leader).status() == 204
    order_and_cancel_every_job(Team { path, trainer, dispatcher, leader })

    // These run to their end, and each is refused on site or blows the same fuse in both worlds.
    // The repairs are tried behind the blown switch, and again once it's open.
    repairs: List<(Str, Str)> = [("repair", "Farm"), ("repair", "Mill")]
    for (task, target) in repairs + [("open", "A")] + repairs + [("close", "C"), ("close", "A")] {
      expect order(leader, path, "Red", task, target).status() == 201
      expect trainer.post("{path}/skip", `{"minutes":15}`).status() == 204
      expect not leader.get(path).contains(`"current"`)
    }

    expect ["not_isolated", "no_break_found"].all(reason => leader.get(path).contains(reason))
  })
}

test "an old session needs the password to delete the account" with scenarios {
  with_server(() => {
    ann = sign_up("ann")
    wait(day)
    expect ann.delete("/me").status() == 403
    expect ann.call("DELETE", "/me", `{"password":"ann password"}`).status() == 204
  })
}

// ## A blown fuse is not isolation

const repair_hospital: [Str] = ["open N4", "patrol Hospital", "repair Hospital"]

test "a repair doesn't begin behind a blown fuse" with scenarios {
  with_server(() => {
    drill = school_hill_drill()
    drill.order("Red", repair_without_opening)
    board = drill.skip_to(100)
    expect reports_of(board, "Red") == refused_behind_n5 and position_of(board, "N5") == "blown"
  })
}

test "patrol, open, repair and close restores the town" with scenarios {
  with_server(() => {
    drill = school_hill_drill()
    drill.order("Red", reds_four_jobs)
    expect [34, 35, 64, 65].map(minute => is_held(drill.skip_to(minute)))
      == [false, true, true, false]
    expect_restored(drill.skip_to(100), 74, 5328)
  })
}

test "the last open switch before a held section won't close, though it's dark" with scenarios {
  with_server(() => {
    drill = frostford_drill([("Hospital", 90)])
    drill.order("Red", repair_hospital)
    expect [31, 32, 40].map(minute => is_held(drill.skip_to(minute))) == [false, true, true]

    drill.order("Blue", ["close N4"])
    board = drill.skip_to(121)
    expect reports_of(board, "Blue") == ["65 close N4: held Hospital"]
    expect position_of(board, "N4") == "open" and position_of(board, "N1") == "blown"
    expect is_held(board) and not is_held(drill.skip_to(122))
  })
}

test "a blown switch may close while an open one guards the held section" with scenarios {
  with_server(() => {
    drill = frostford_drill([("Hospital", 90)])
    drill.order("Red", repair_hospital)
    _ = drill.skip_to(40)
    drill.order("Blue", ["close N1"])
    board = drill.skip_to(77)
    expect reports_of(board, "Blue") == ["77 close N1: done"]
    expect board.int_at("dark_customers") == 40 and board.int_at("dark_minutes") == 62_139
    expect reports_of(drill.skip_to(200), "Red").last() == "122 repair Hospital: done"
  })
}

test "either of two open switches may close, but not both" with scenarios {
  with_server(() => {
    drill = frostford_drill([("Hospital", 90)])
    drill.order("Red", ["open N3"])
    drill.order("Red", repair_hospital)
    expect [37, 38, 40].map(minute => is_held(drill.skip_to(minute))) == [false, true, true]

    drill.order("Blue", ["close N4", "close N3"])
    expect reports_of(drill.skip_to(100), "Blue")
      == ["65 close N4: done", "75 close N3: held Hospital"]
  })
}

test "a repair needs an open switch on the path to each source" with scenarios {
  with_server(() => {
    drill = frostford_drill([("Hospital", 90), ("Cannery Row", 30)])
    drill.order("Red", repair_hospital)
    drill.order("Blue", ["close T1"])
    board = drill.skip_to(100)
    expect reports_of(board, "Blue") == ["19 close T1: done"]
    expect reports_of(board, "Red").last() == "32 repair Hospital: not_isolated"
    expect position_of(board, "S1") == "blown"
  })
}

test "a spare won't join a held section to another source's blown switch" with scenarios {
  with_server(() => {
    drill = frostford_drill([("Hospital", 90), ("Cannery Row", 30)])
    drill.order("Red", repair_hospital)
    expect [31, 32, 40].map(minute => is_held(drill.skip_to(minute))) == [false, true, true]

    drill.order("Blue", ["close T1"])
    expect reports_of(drill.skip_to(100), "Blue") == ["59 close T1: held Hospital"]
  })
}

// ## Drills from before a blown fuse stopped counting as isolation

// The first version saved this folder in the first second of a scene. It has Ann's Frostford
// drills, each with a title that says how she left it.
const old_data = embed "../test/old_data/"

// Starts this version on that data, once it's `age` old.
fn with_old_data(age: Duration = 1s, scenario: fn()) { with_data(old_data, age, scenario) }

fn with_data(files: [(Str, [u8])], age: Duration, scenario: fn()) {
  scenarios.run(main, autostart: false, () => {
    for (name, contents) in files { write_file("data/{name}", contents) }
    wait(age)
    start([])
    scenario()
  })
}

fn old_drill(title: Str) -> TestDrill {
  ann = log_in("ann")
  listed = item_with(ann.get("/drills"), "drills", "title", title)
  TestDrill { trainer: ann, path: path_of(listed) }
}

// Red had the jobs of `repair_without_opening`, and was paused at minute 25.
test "an old repair behind a blown fuse goes on to its end, and is protected" with scenarios {
  with_old_data(() => {
    drill = old_drill("behind blown")
    board = drill.board()
    expect board.int_at("minute") == 25 and board.int_at("dark_minutes") == 1800
    expect is_held(board) and position_of(board, "N5") == "open"

    drill.order("Blue", ["close T2"])
    kill()
    start([])
    end = drill.skip_to(100)
    expect reports_of(end, "Blue") == ["44 close T2: held School Hill"]
    expect reports_of(end, "Red")[1..] == ["53 repair School Hill: done", "62 close N5: done"]
    expect_restored(end, 62, 4464)
  })
}

// One had those same jobs at minute 10. In the other, Red had opened N4 and held Hospital.
test "other old drills keep their blown switches, and follow the new rule" with scenarios {
  with_old_data(() => {
    board = old_drill("not begun").skip_to(100)
    expect reports_of(board, "Red") == refused_behind_n5 and position_of(board, "N5") == "blown"

    guarded = old_drill("behind open").skip_to(41)
    expect is_held(guarded) and position_of(guarded, "N1") == "blown"
  })
}

// This one was saved at minute 0, with those same jobs and its clock at the pace of a real one.
test "an old running drill keeps the repair that it began after its last save" with scenarios {
  with_old_data(25m + 30s, () => {
    drill = old_drill("running")
    board = drill.board()
    expect board.int_at("minute") == 25 and board.int_at("dark_minutes") == 1800
    expect is_held(board) and position_of(board, "N5") == "open"

    wait(1h)
    expect_restored(drill.board(), 62, 4464)
  })
}

test "an old running drill keeps the score that it ended with" with scenarios {
  with_old_data(day, () => {
    drill = old_drill("running")
    expect_restored(drill.board(), 62, 4464)
  })
}

test "the old rule ends at the first start, however often the server restarts" with scenarios {
  with_old_data(10m, () => {
    power_loss()
    wait(1h)
    start([])
    drill = old_drill("running")
    board = drill.board()
    expect reports_of(board, "Red") == refused_behind_n5 and position_of(board, "N5") == "blown"
  })
}

// ## Which switches an upgrade opens

// The first version saved this folder too, in the same way. Each drill has 30-minute breaks on
// School Hill and Birch Heights, and Red repairs the first from minute 23 to 53, behind blown N5.
// The clocks run at the pace of a real one.
const old_repairs = embed "../test/old_repairs/"

fn n5_and_s3(board: Reply) -> Text { "{position_of(board, "N5")} {position_of(board, "S3")}" }

test "a repair that ended before the upgrade opens no switch" with scenarios {
  with_data(old_repairs, 18m + 30s, () => {
    drill = old_drill("running from 50")
    for _ in 0..2 {
      board = drill.board()
      expect board.int_at("minute") == 68 and board.int_at("dark_minutes") == 12_036
      expect n5_and_s3(board) == "blown blown"
      kill()
      start([])
    }

    drill.order("Blue", ["patrol Birch Heights", "repair Birch Heights"])
    expect reports_of(drill.skip_to(100), "Blue")
      == ["89 patrol Birch Heights: found_break", "90 repair Birch Heights: not_isolated"]
  })
}

test "blown switches open only if the repair is under way in the minute of the upgrade"
    with scenarios {
  (title, downtime, minute, positions) = each(
    ("running from 25", 27m, 52, "open open"),
    ("running from 25", 28m, 53, "blown blown"),
    ("running from 21", 18m, 39, "open open"),
    ("paused at 40", 1h, 40, "open open"),
  )

  with_data(old_repairs, downtime + 30s, () => {
    drill = old_drill(title)
    expect drill.board().int_at("minute") == minute and n5_and_s3(drill.board()) == positions

    kill()
    wait(30m)
    start([])
    later = drill.skip_to(100)
    expect reports_of(later, "Red").last() == "53 repair School Hill: done"
    expect n5_and_s3(later) == positions
  })
}

// At minute 30, Blue was told to patrol Birch Heights, open S3 and repair it. The clock ran
// from 50.
test "a repair that's under way behind an open switch opens no other" with scenarios {
  with_data(old_repairs, 18m + 30s, () => {
    drill = old_drill("both crews")
    expect drill.board().int_at("minute") == 68 and n5_and_s3(drill.board()) == "blown open"
    expect reports_of(drill.skip_to(100), "Blue").last() == "96 repair Birch Heights: done"
  })
}

test "whatever fails during an upgrade, it opens only the switches that a repair needs"
    with scenarios {
  set_time_limit(120s)
  scenarios.run(main, autostart: false, () => {
    for (name, contents) in old_repairs { write_file("data/{name}", contents) }
    move_clock(18m)
    simulate(() => {
      start([])
      wait(1s)
    })

    expect becomes_true(60s, () => anonymous().get("/healthz").end is :status(200))
    expect n5_and_s3(old_drill("running from 50").board()) == "blown blown"
    expect n5_and_s3(old_drill("running from 21").board()) == "open open"
  })
}

// The third version upgraded this one at minute 68, and opened both switches.
test "a drill that has already been upgraded stays as it is" with scenarios {
  with_data(old_data_3, 20m + 30s, () => {
    board = old_drill("running from 50").board()
    expect board.int_at("minute") == 70 and n5_and_s3(board) == "open open"
  })
}

// ## Drills from before a drill kept its history

// The second version saved this folder, in the same way.
const old_data_2 = embed "../test/old_data_2/"

fn expect_no_history(drill: TestDrill) {
  for reply in [drill.debrief(), drill.ask_for_rematch(`{}`)] {
    expect reply.status() == 409 and reply.text_at("error") == "no_history"
  }
}

test "the first version's drills have no history, even once they've played on" with scenarios {
  with_old_data(10m, () => {
    for title in ["behind blown", "running"] {
      drill = old_drill(title)
      expect_no_history(drill)
      _ = drill.skip_to(30)
      expect_no_history(drill)
    }
  })
}

// Red had been told to patrol School Hill, open N5, repair it and close N5.
test "a drill that the second version paused at minute 40 plays on" with scenarios {
  with_data(old_data_2, 1s, () => {
    drill = old_drill("paused")
    board = drill.board()
    expect board.int_at("minute") == 40 and board.int_at("dark_minutes") == 2880
    expect_no_history(drill)
    expect_restored(drill.skip_to(100), 74, 5328)
  })
}

// It was saved at minute 0, with the jobs of `repair_without_opening`.
test "a drill that the second version left running isn't played by the old rule" with scenarios {
  with_data(old_data_2, 25m + 30s, () => {
    drill = old_drill("running")
    board = drill.board()
    expect board.int_at("minute") == 25 and reports_of(board, "Red") == refused_behind_n5
  })
}

// ## The debrief

fn curve_of(debrief: Reply) -> List<Text> {
  rows_of(debrief, "curve", ["minute", "dark_customers"])
}

// This leaves out the sections that have all zeros.
fn outages_of(debrief: Reply) -> List<Text> {
  rows_of(debrief, "sections", ["name", "minutes_out", "dark_minutes", "outages", "longest_outage"])
    .filter(row => not row.ends_with(" 0 0 0 0"))
}

fn crews_of(debrief: Reply) -> List<Text> {
  rows_of(debrief, "crews", ["name", "traveling", "working", "idle", "refusals", "blown_closes"])
}

test "a debrief shows where the total came from" with scenarios {
  with_server(() => {
    drill = school_hill_drill()
    expect curve_of(drill.debrief()) == ["0 72"] and outages_of(drill.debrief()) == []

    drill.order("Red", reds_four_jobs)
    debrief = drill.debrief_at(100)
    expect_restored(debrief, 74, 5328)
    expect curve_of(debrief) == ["0 72", "74 0"] and debrief.int_at("sections.size") == 12
    expect outages_of(debrief) == ["School Hill 74 4440 1 74", "Quarry Road 74 888 1 74"]
    expect debrief.json_at("breaks")
      == `[{"section":"School Hill","repair_minutes":30,"found_at":22,"repaired_at":65}]`
    expect crews_of(debrief) == ["Red 24 50 0 0 0", "Blue 0 0 74 0 0"]
  })
}

test "a debrief lists only the breaks that a patrol has found, even for the trainer"
    with scenarios {
  with_server(() => {
    drill = frostford_drill([("School Hill", 30), ("Quarry Road", 45)])
    drill.order("Red", reds_four_jobs)
    early = drill.debrief_at(21)
    expect early.json_at("breaks") == "[]" and crews_of(early)[0] == "Red 12 9 0 0 0"
    expect drill.debrief_at(40).json_at("breaks")
      == `[{"section":"School Hill","repair_minutes":30,"found_at":22}]`

    late = drill.debrief_at(80)
    expect rows_of(late, "breaks", ["section", "repaired_at"]) == ["School Hill 65"]
    expect crews_of(late)[0] == "Red 24 50 6 0 1" and curve_of(late) == ["0 72"]
    expect outages_of(late)[0] == "School Hill 80 4800 1 80"
  })
}

test "a crew's time counts even if the job is canceled or refused" with scenarios {
  with_server(() => {
    expect crews_of(with_a_canceled_repair().debrief_at(60))
      == ["Red 24 30 6 0 1", "Blue 2 0 58 1 0"]
  })
}

test "power that comes and goes within a minute doesn't end an outage" with scenarios {
  with_server(() => {
    drill = school_hill_drill()
    for crew in ["Red", "Blue"] { drill.order(crew, ["open N7"]) }
    for (minute, job) in [(23, "close N7"), (40, "close N7"), (50, "open N7")] {
      _ = drill.skip_to(minute)
      drill.order("Red", [job])
    }

    board = drill.skip_to(60)
    expect reports_of(board, "Red")[..2] == ["18 open N7: done", "29 close N7: done"]
    expect reports_of(board, "Blue") == ["29 open N7: done"]

    debrief = drill.debrief()
    expect debrief.int_at("dark_minutes") == 5120
    expect curve_of(debrief) == ["0 72", "18 97", "46 72", "56 97"]
    expect outages_of(debrief).last() == "Orchard Way 32 800 2 28"
  })
}

test "every player gets a running drill's debrief, as up to date as its board" with scenarios {
  with_server(() => {
    Team { path, trainer, dispatcher, leader } = new_team()
    expect trainer.put("{path}/clock", `{"seconds_per_minute":60}`).status() == 204
    wait(10m)
    for player in [trainer, dispatcher, leader] {
      debrief = player.get("{path}/debrief")
      expect debrief.int_at("minute") == 10 and debrief.int_at("dark_minutes") == 1200
      expect outages_of(debrief) == ["Mill 10 1000 1 10", "Farm 10 200 1 10"]
    }
  })
}

// ## The rematch

test "a rematch begins before the cancellations of its own minute" with scenarios {
  with_server(() => {
    original = with_a_canceled_repair()
    _ = original.skip_to(60)

    before = original.rematch_from(45)
    expect is_held(before.board())
    expect_restored(before.skip_to(100), 74, 5328)

    after = original.rematch_from(46).board()
    expect reports_of(after, "Red").last() == "45 repair School Hill: canceled"
    expect not is_held(after)
  })
}

test "a rematch plays on by itself, and has rematches from before it began" with scenarios {
  with_server(() => {
    original = school_hill_drill()
    original.order("Red", reds_four_jobs)
    expect_restored(original.skip_to(100), 74, 5328)
    ending = original.shown()

    second = original.rematch_from(35)
    expect second.board().int_at("dark_minutes") == 2520 and is_held(second.board())
    expect order(second.trainer, second.path, "Blue", "close", "N5").int_at("id") == 5
    end = second.skip_to(100)
    expect reports_of(end, "Blue") == ["64 close N5: held School Hill"]
    expect_restored(end, 74, 5328)

    third = second.rematch_from(21)
    expect third.board().text_at("sections.2.name") == "School Hill"
    expect third.board().text_at("sections.2.finding") == "unknown"
    expect third.debrief().json_at("breaks") == "[]"

    expect second.trainer.delete(second.path).status() == 204
    expect original.shown() == ending and original.rematch_from(74).shown() == ending
  })
}

test "a rematch's body is refused with the field at fault" with scenarios {
  with_server(() => {
    original = school_hill_drill()
    original.order("Red", reds_four_jobs)
    _ = original.skip_to(100)
    for (field, values) in [
      ("from_minute", `75 -1 1.5 "3" null true 99999999999999999999`),
      ("title", `"" null 7 "` + "x".repeat(101) + `"`),
    ] {
      for value in values.words() {
        reply = original.ask_for_rematch("\{{json.quote(field)}:{value}}")
        expect reply.status() == 400 and reply.text_at("field") == field
      }
    }

    expect original.trainer.get("/drills").int_at("drills.size") == 1
  })
}

test "a rematch has the same random breaks, and outlives the original" with scenarios {
  with_server(() => {
    original = TestDrill(sign_up("ann"), frostford_json.utf8_lossy())
    (untouched, storm) = (original.shown(), original.breaks())
    expect storm.int_at("breaks.size") == 3

    // With these open, every section is isolated.
    broken = storm.text_at("breaks.0.section")
    original.order("Red", ["open N1", "open S1", "patrol {broken}", "repair {broken}"])
    _ = original.skip_to(300)
    expect original.breaks().int_at("breaks.size") == 2

    again = original.rematch(`{}`)
    expect again.shown() == untouched and again.breaks().body == storm.body

    expect original.trainer.delete(original.path).status() == 204
    power_loss()
    start([])
    expect again.shown() == untouched and again.breaks().body == storm.body
    expect again.rematch(`{}`).shown() == untouched
  })
}

test "a running drill's rematch is paused, and may begin at a minute that was never saved"
    with scenarios {
  with_server(() => {
    original = school_hill_drill()
    original.order("Red", reds_four_jobs)
    original.run_clock()
    wait(35m + 30s)
    expect original.ask_for_rematch(`{"from_minute":36}`).status() == 400
    again = original.rematch_from(35)
    expect again.debrief().body == original.debrief().body

    wait(1h)
    expect again.board().int_at("minute") == 35 and not again.board().contains("seconds_per_minute")
    expect_restored(original.board(), 74, 5328)
    expect original.ask_for_rematch(`{"from_minute":75}`).status() == 400
  })
}

test "a rematch counts toward the trainer's 100 drills" with scenarios {
  with_server(() => {
    original = school_hill_drill()
    for _ in 1..100 { _ = original.rematch(`{}`) }
    expect original.ask_for_rematch(`{}`).status() == 409
  })
}

test "a repeated request gets the same rematch, even once the original is gone" with scenarios {
  with_server(() => {
    TestDrill { trainer: ann, path } = school_hill_drill()
    keyed = ann.with_header("idempotency-key", "once")
    first = keyed.post("{path}/rematch", `{}`)
    expect ann.delete(path).status() == 204
    expect keyed.post("{path}/rematch", `{}`).text_at("id") == first.text_at("id")
    expect ann.post("{path}/rematch", `{}`).status() == 404
    expect ann.get("/drills").int_at("drills.size") == 1
  })
}

test "a rematch seats only its trainer, unless it keeps the players" with scenarios {
  with_server(() => {
    original = school_hill_drill()
    (ann, bo, cy) = (original.trainer, sign_up("bo"), sign_up("cy"))
    original.seat("bo", as_red_leader)
    expect [bo, cy].map(it => it.get("{original.path}/debrief").status()) == [200, 404]
    expect [bo, cy].map(it => it.post("{original.path}/rematch", `{}`).status()) == [403, 404]

    alone = original.rematch(`{}`)
    expect bo.get(alone.path).status() == 404 and bo.get("{alone.path}/debrief").status() == 404
    alone.seat("cy", as_dispatcher)
    expect cy.get(original.path).status() == 404

    second = original.rematch(`{"keep_players": true, "title": "Second try"}`)
    expect bo.get("/drills").text_at("drills.0.title") == "Second try"
    players = ann.get("{original.path}/players").body
    expect bo.get("{second.path}/players").body == players
    expect order(bo, second.path, "Red", "open", "N5").status() == 201
    expect order(bo, second.path, "Blue", "open", "N5").status() == 403

    expect bo.delete("{second.path}/players/bo").status() == 204
    expect bo.get(second.path).status() == 404 and bo.get("{original.path}/players").body == players
  })
}

test "rematches are whole or refused while the original is played and deleted" with scenarios {
  with_server(() => {
    Team { path, trainer, dispatcher, leader } = new_team()
    expect order(dispatcher, path, "Red", "patrol", "Farm").status() == 201
    expect trainer.post("{path}/skip", `{"minutes":20}`).status() == 204
    board = leader.get(path).body
    replies = simulate(only: [], () => tasks.map_index(5, i => match i {
      0 | 1 => trainer.post("{path}/rematch", `{"from_minute":20,"keep_players":true}`)
      2 => order(leader, path, "Red", "open", "B")
      3 => trainer.post("{path}/skip", `{"minutes":5}`)
      else => trainer.delete(path)
    }))

    made = replies[..2].filter(reply => reply.status() != 404)
    for reply in made { expect leader.get(path_of(reply)).body == board }

    expect dispatcher.get("/drills").int_at("drills.size") == made.size
  })
}

// ## When each job should end

data QueuedTime { ends_at: Int? }
data CurrentTime { until: Int, ends_at: Int? }
data CrewTimes { name: Text, current: CurrentTime?, queue: List<QueuedTime>, free_at: Int? }
data BoardTimes is json.Json { crews: List<CrewTimes> }

fn time_text(time: Int?) -> Text {
  if time is some(minute) { "{minute}" } else { "-" }
}

// Each crew's times, as in "Red: until 12, ends 22 31 -, free -". A dash is one that's left out.
fn times_of(board: Reply) -> List<Text> {
  expect not board.contains("null")
  times = json.decode<BoardTimes>(board.body) catch e { panic("{e}") }
  times.crews.map(crew => {
    free = "free {time_text(crew.free_at)}"
    current = crew.current else return "{crew.name}: {free}"
    ends = [time_text(current.ends_at)] + crew.queue.map(job => time_text(job.ends_at))
    "{crew.name}: until {current.until}, ends {ends.join(" ")}, {free}"
  })
}

test "the board shows when each job should end, and a cancellation moves the rest up"
    with scenarios {
  with_server(() => {
    drill = school_hill_drill()
    drill.order("Red", ["patrol School Hill", "open N5", "patrol Quarry Road"])
    expect times_of(drill.board()) == ["Red: until 12, ends 22 31 49, free 49", "Blue: free 0"]
    expect times_of(drill.skip_to(15)) == ["Red: until 22, ends 22 31 49, free 49", "Blue: free 15"]

    drill.cancel(2)
    expect times_of(drill.board())[0] == "Red: until 22, ends 22 37, free 37"
    expect reports_of(drill.skip_to(50), "Red").last() == "37 patrol Quarry Road: found_nothing"
  })
}

// At minute 22, Red has found the break, and is told to open N5, repair it and close N5.
fn with_a_planned_repair() -> TestDrill {
  drill = school_hill_drill()
  drill.order("Red", ["patrol School Hill"])
  expect reports_of(drill.skip_to(22), "Red") == ["22 patrol School Hill: found_break"]
  drill.order("Red", ["open N5", "repair School Hill", "close N5"])
  drill
}

test "a repair's time counts its break's minutes, and the jobs end as shown" with scenarios {
  with_server(() => {
    drill = with_a_planned_repair()
    expect times_of(drill.board())[0] == "Red: until 26, ends 31 65 74, free 74"
    expect times_of(drill.skip_to(33))[0] == "Red: until 35, ends 65 74, free 74"
    expect times_of(drill.skip_to(40))[0] == "Red: until 65, ends 65 74, free 74"

    end = drill.skip_to(100)
    expect reports_of(end, "Red")[1..]
      == ["31 open N5: done", "65 repair School Hill: done", "74 close N5: done"]
    expect_restored(end, 74, 5328)
  })
}

test "the times don't foresee a refusal" with scenarios {
  with_server(() => {
    drill = with_a_planned_repair()
    _ = drill.skip_to(24)
    drill.cancel(2)
    expect times_of(drill.board())[0] == "Red: until 25, ends 55 64, free 64"

    board = drill.skip_to(25)
    expect reports_of(board, "Red")[2..]
      == ["25 repair School Hill: not_isolated", "25 close N5: dropped"]
    expect times_of(board)[0] == "Red: free 25"
  })
}

test "a repair of a clear section has no time, and nor has any job behind it" with scenarios {
  with_server(() => {
    drill = school_hill_drill()
    drill.order("Blue", ["patrol Ferry Dock"])
    expect reports_of(drill.skip_to(12), "Blue") == ["12 patrol Ferry Dock: found_nothing"]
    drill.order("Blue", ["open N7", "repair Ferry Dock", "patrol Lighthouse"])
    expect times_of(drill.board())[1] == "Blue: until 35, ends 40 - -, free -"
    expect times_of(drill.skip_to(40))[1] == "Blue: until 63, ends - -, free -"

    board = drill.skip_to(63)
    expect reports_of(board, "Blue").last() == "63 repair Ferry Dock: not_isolated"
    expect times_of(board)[1] == "Blue: until 73, ends 83, free 83"
  })
}

test "a repair has no time until its break is found, even for the trainer" with scenarios {
  with_server(() => {
    drill = school_hill_drill()
    drill.order("Red", reds_four_jobs)
    expect times_of(drill.skip_to(21))[0] == "Red: until 22, ends 22 31 - -, free -"
    hidden = times_of(drill.board())
    expect times_of(drill.skip_to(22))[0] == "Red: until 26, ends 31 65 74, free 74"
    expect times_of(drill.rematch_from(21).board()) == hidden
  })
}

test "a second repair of a break counts in full, until the first has ended" with scenarios {
  with_server(() => {
    drill = with_a_planned_repair()
    _ = drill.skip_to(60)
    drill.order("Blue", ["repair School Hill"])
    expect times_of(drill.skip_to(64))[1] == "Blue: until 81, ends 111, free 111"
    expect times_of(drill.skip_to(65))[1] == "Blue: until 81, ends -, free -"
  })
}

test "a drill that's over shows no times" with scenarios {
  with_server(() => {
    drill = with_a_planned_repair()
    _ = drill.skip_to(70)
    drill.order("Blue", ["patrol Hospital"])
    expect times_of(drill.board())[1] == "Blue: until 88, ends 98, free 98"

    end = drill.skip_to(100)
    expect_restored(end, 74, 5328)
    expect times_of(end) == ["Red: free -", "Blue: until 88, ends -, free -"]
  })
}

test "every role sees a rematch's times, also after a restart" with scenarios {
  with_server(() => {
    original = with_a_planned_repair()
    expect_restored(original.skip_to(100), 74, 5328)
    rematch = original.rematch_from(40)
    players = [rematch.trainer, sign_up("bo"), sign_up("cy")]
    rematch.seat("bo", as_dispatcher)
    rematch.seat("cy", as_red_leader.replace("Red", "Blue"))

    times: List<Text> = ["Red: until 65, ends 65 74, free 74", "Blue: free 40"]
    for player in players { expect times_of(player.get(rematch.path)) == times }
    kill()
    start([])
    for player in players { expect times_of(player.get(rematch.path)) == times }
  })
}

test "the first version's drills show their times" with scenarios {
  with_old_data(() => {
    expect times_of(old_drill("behind blown").board())
      == ["Red: until 53, ends 53 62, free 62", "Blue: free 25"]
    expect times_of(old_drill("not begun").board())[0] == "Red: until 12, ends 22 - -, free -"
  })
}

// That version didn't keep the storm's breaks, so the repair's minutes come from its finding.
test "the second version's drills show their times as their clocks run" with scenarios {
  with_data(old_data_2, 22m + 30s, () => {
    expect times_of(old_drill("running").board())
      == ["Red: until 23, ends 53 62, free 62", "Blue: free 22"]
  })
}

// ## Members' names

test "a member who's named by an address is seated, given a new role and removed" with scenarios {
  with_server(() => {
    TestDrill { trainer: ann, path } = frostford_drill([("School Hill", 30), ("Birch Heights", 30)])
    (member, namesake) = (sign_up("bo@example.com"), sign_up("bo"))
    expect ann.put("{path}/players/bo@example.com", as_dispatcher).status() == 204
    for _ in 0..2 {
      expect member.get(path).status() == 200 and namesake.get(path).status() == 404
      expect order(member, path, "Red", "patrol", "School Hill").status() == 201
      kill()
      start([])
    }

    expect ann.put("{path}/players/BO%40Example.com", as_red_leader).status() == 204
    expect players_of(ann, path) == ["ann trainer", "bo@example.com crew_leader"]
    expect ann.delete("{path}/players/bo@example.com").status() == 204
    expect member.get(path).status() == 404
  })
}

// The third version saved this folder in the 19th minute of a scene.
const old_data_3 = embed "../test/old_data_3/"

test "an earlier member who's named by an address is seated, kept by a rematch and may leave"
    with scenarios {
  name = each("bo@north", "Bo @ Depot")
  with_data(old_data_3, 20m, () => {
    (ann, member) = (log_in("ann"), log_in(name))
    original = TestDrill(ann, hamlet())
    original.seat(name, as_dispatcher)

    rematch = original.rematch(`{"keep_players":true}`)
    for path in [original.path, rematch.path] {
      expect member.get(path).status() == 200
      expect member.delete("{path}/players/{name.percent_encode()}").status() == 204
      expect member.get(path).status() == 404
    }
  })
}

test "an address that's nobody's, or the trainer's own, isn't seated" with scenarios {
  with_server(() => {
    ann = sign_up("ann@example.com")
    path = TestDrill(ann, hamlet()).path
    expect ann.put("{path}/players/nobody@example.com", as_dispatcher).status() == 404

    own = "{path}/players/ann@example.com"
    for reply in [ann.put(own, as_dispatcher), ann.delete(own)] {
      expect reply.status() == 409 and reply.text_at("error") == "is_trainer"
    }
  })
}

// Seats that member, changes their role, removes them and has them leave, by each case of their
// name.
fn expect_name_works(drill: TestDrill, name: Str, member: TestClient) {
  TestDrill { trainer: ann, path } = drill
  seats = [copy name, unicode.upper(name), unicode.lower(name)].map(
    spelling => "{path}/players/{spelling.percent_encode()}"
  )
  for i, remover in [ann, member] {
    expect ann.put(seats[i], as_dispatcher).status() == 204
    expect ann.put(seats[2], as_red_leader).status() == 204
    expect players_of(member, path) == ["ann trainer", "{name} crew_leader"].sorted()
    expect remover.delete(seats[1 - i]).status() == 204
    expect players_of(ann, path) == ["ann trainer"]
  }
}

// They all join first, so that a name has others like it to be mistaken for.
test "each name that can join seats its own member, and nobody else" with scenarios {
  set_time_limit(120s)
  marks = List.filled_by(95, i => u8(32 + i)).filter(c => not c.is_letter() and not c.is_digit())
  var names = marks.flat_map(c => ["{Char(c)}Bo", "Bo{Char(c)}north", "Bo{Char(c)}@north"])
  names.extend([
    "Bo",
    "Bo%40north",
    "Bó@north",
    "Бо@Север",
    "Οδός@north",
    "電@北",
    "B@" + "o".repeat(62),
  ])
  with_server(() => {
    drill = school_hill_drill()
    replies = names.map(name => send_login("/join", name))
    for i, name in names {
      is_valid = not name.contains("/") and not name.starts_with(" ")
      expect replies[i].status() == if is_valid { 200 } else { 400 }
      if is_valid {
        expect_name_works(drill, name, as_user(name).with_login(replies[i]))
      }
    }
  })
}
