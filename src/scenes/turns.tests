// Visits and writes that reach one drill at the same time.
import tasks
import server/scenarios { Reply, set_disk_fault, wait }
import ./helpers { Team, TestDrill, hamlet, new_team, order, with_server }

test "orders and skips that arrive together all count" with scenarios {
  with_server(() => {
    Team { path, trainer, dispatcher, leader } = new_team()
    statuses = simulate(only: [], () => tasks.map_index(4, i => match i {
      0 => order(dispatcher, path, "Red", "patrol", "Farm").status()
      1 => order(leader, path, "Red", "open", "B").status()
      else => trainer.post("{path}/skip", `{"minutes":1}`).status()
    }))

    expect statuses == [201, 201, 204, 204]
    board = leader.get(path)
    expect board.int_at("crews.0.current.job.id") == 1 and board.int_at("crews.0.queue.0.id") == 2
    expect board.int_at("dark_minutes") == 2 * 120
  })
}

test "a visit during a pause doesn't show a minute that the pause then takes back" with scenarios {
  with_server(() => {
    Team { path, trainer, dispatcher, .. } = new_team()
    expect trainer.put("{path}/clock", `{"seconds_per_minute":1}`).status() == 204
    wait(9800ms)
    set_disk_fault(:slow(500ms))
    (paused, visit) = tasks.all(
      () => trainer.delete("{path}/clock"),
      () => {
        _ = tasks.sleep(300ms)
        dispatcher.get(path)
      },
    )

    expect paused.status() == 204
    expect visit.int_at("dark_minutes") == dispatcher.get(path).int_at("dark_minutes")
  })
}

fn expect_board_goes_on(earlier: Reply, later: Reply) {
  expect later.int_at("minute") >= earlier.int_at("minute")
  expect later.int_at("dark_minutes") >= earlier.int_at("dark_minutes")
  expect later.json_at("reports").starts_with(earlier.json_at("reports").trim_suffix("]"))
}

// Each write begins just before minute 76, in which a repair ends, and is saved just after it.
test "no write takes back what a visit has shown" with scenarios {
  (method, route, body) = each(
    ("DELETE", "/clock", ""),
    ("PUT", "/clock", `{"seconds_per_minute":60}`),
    ("POST", "/skip", `{"minutes":1}`),
    ("POST", "/jobs", `{"crew":"Blue","task":"open","target":"B"}`),
    ("DELETE", "/jobs/2", ""),
  )

  watched = each("", "/breaks", "/debrief")
  with_server(() => {
    Team { path, trainer, .. } = new_team()
    for task in ["patrol", "repair"] {
      expect order(trainer, path, "Red", task, "Farm").status() == 201
    }

    expect order(trainer, path, "Blue", "open", "A").status() == 201
    expect trainer.post("{path}/skip", `{"minutes":75}`).status() == 204
    expect trainer.get(path).int_at("crews.0.current.until") == 76
    expect trainer.put("{path}/clock", `{"seconds_per_minute":1}`).status() == 204
    wait(700ms)
    set_disk_fault(:slow(600ms))
    (written, visits) = tasks.all(
      () => trainer.call(method, path + route, body),
      () => {
        List.filled_by(10, _ => {
          _ = tasks.sleep(100ms)
          trainer.get(path + watched)
        })
      },
    )

    expect written.status() is 201 | 204
    for i in 1..visits.size {
      if watched == "/breaks" {
        expect visits[i].int_at("breaks.size") <= visits[i - 1].int_at("breaks.size")
      } else if watched == "/debrief" {
        expect visits[i].int_at("minute") >= visits[i - 1].int_at("minute")
        expect visits[i].contains("repaired_at") or not visits[i - 1].contains("repaired_at")
      } else {
        expect_board_goes_on(visits[i - 1], visits[i])
      }
    }
  })
}

test "a save that's stuck holds up visits to its own drill, and no other" with scenarios {
  with_server(() => {
    Team { path, trainer, dispatcher, .. } = new_team()
    other = TestDrill(trainer, hamlet())
    set_disk_fault(:slow(15s))
    (skipped, visits) = tasks.all(
      () => trainer.post("{path}/skip", `{"minutes":1}`),
      () => {
        _ = tasks.sleep(100ms)
        [other.board().status(), dispatcher.get(path).status()]
      },
    )

    expect skipped.status() == 204 and visits == [200, 503]
    expect dispatcher.get(path).int_at("minute") == 1
  })
}
