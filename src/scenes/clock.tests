// A drill whose clock is running.
import server/scenarios { day, kill, move_clock, set_disk_fault, start, wait }
import ./helpers {
  Team, expect_total, new_team, order, reds_four_jobs, rows_of, school_hill_drill, with_server,
}

test "a running drill goes on between visits, even while the server is down" with scenarios {
  with_server(() => {
    Team { path, trainer, dispatcher, .. } = new_team()
    wait(1h)
    expect dispatcher.put("{path}/clock", `{"seconds_per_minute":60}`).status() == 403
    expect trainer.put("{path}/clock", `{"seconds_per_minute":60}`).status() == 204

    wait(10m)
    expect order(dispatcher, path, "Red", "patrol", "Farm").status() == 201
    kill()
    wait(20m)
    start([])
    board = dispatcher.get(path)
    expect board.int_at("minute") == 30 and board.int_at("seconds_per_minute") == 60
    expect board.int_at("reports.0.minute") == 25
      and board.text_at("sections.1.finding") == "broken"

    expect dispatcher.delete("{path}/clock").status() == 403
    expect trainer.delete("{path}/clock").status() == 204
    wait(day)
    expect dispatcher.get(path).int_at("dark_minutes") == 30 * 120
  })
}

test "visits and orders in the middle of a minute leave the total exact" with scenarios {
  with_server(() => {
    Team { path, trainer, dispatcher, .. } = new_team()
    expect trainer.put("{path}/clock", `{"seconds_per_minute":60}`).status() == 204
    for visit in 1..=12 {
      wait(25s)
      expect dispatcher.get(path).int_at("dark_minutes") == visit * 25 / 60 * 120
      expect order(dispatcher, path, "Red", "patrol", "Mill").status() == 201
    }
  })
}

test "a full disk prevents a pause, and a rematch then goes back to its minute" with scenarios {
  with_server(() => {
    drill = school_hill_drill()
    drill.run_clock()
    wait(10m + 30s)
    set_disk_fault(:full)
    expect drill.trainer.delete("{drill.path}/clock").status() == 507

    wait(10m)
    expect_total(drill.board(), 20, 1440)
    set_disk_fault(:ok)
    expect_total(drill.rematch_from(10).board(), 10, 720)
  })
}

test "the board and the debrief go back with the machine's clock, as far as the last change"
    with scenarios {
  with_server(() => {
    drill = school_hill_drill()
    drill.order("Red", reds_four_jobs)
    _ = drill.skip_to(10)
    drill.run_clock()
    wait(25m + 30s)
    expect drill.debrief().int_at("minute") == 35
    expect rows_of(drill.debrief(), "breaks", ["section"]) == ["School Hill"]

    for (change, minute, total) in [(-20m, 15, 1080), (-1h, 10, 720)] {
      move_clock(change)
      for shown in [drill.board(), drill.debrief()] { expect_total(shown, minute, total) }
      expect drill.debrief().json_at("breaks") == "[]"
    }
  })
}
