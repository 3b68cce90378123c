// Ordering and canceling jobs, and restoring a town by them.
import server/scenarios { kill, start, wait }
import ./helpers {
  Team, expect_restored, is_held, new_team, order, reds_four_jobs, reports_of, school_hill_drill,
  with_server,
}

test "patrol, open, repair and close restores the town" with scenarios {
  with_server(() => {
    drill = school_hill_drill()
    drill.order("Red", reds_four_jobs)
    expect [34, 35, 64, 65].map(minute => is_held(drill.skip_to(minute)))
      == [false, true, true, false]
    expect_restored(drill.skip_to(100), 74, 5328)
  })
}

test "a team restores the hamlet, through a crash in the middle of the repair" with scenarios {
  with_server(() => {
    Team { path, trainer, dispatcher, leader } = new_team()
    expect order(dispatcher, path, "Blue", "patrol", "Farm").status() == 201
    for (task, target) in [("open", "B"), ("close", "A"), ("repair", "Farm"), ("close", "B")] {
      expect order(leader, path, "Red", task, target).status() == 201
    }

    expect trainer.post("{path}/skip", `{"minutes":30}`).status() == 204
    before = leader.get(path)
    expect before.text_at("sections.1.held_by") == "Red"
      and before.int_at("crews.0.current.until") == 81
    expect before.int_at("sections.1.repair_minutes") == 60
      and before.int_at("sources.0.load_kw") == 200

    kill()
    start([])
    expect leader.get(path).body == before.body
    expect order(trainer, path, "Blue", "close", "C").status() == 201
    expect trainer.post("{path}/skip", `{"minutes":1440}`).status() == 204

    after = dispatcher.get(path)
    expect after.json_at("reports.3.refusal") == `{"reason":"held","place":"Farm"}`
    expect after.json_at("is_restored") == "true" and after.int_at("minute") == 88
    expect after.int_at("dark_minutes") == 17 * 100 + 88 * 20
    expect order(leader, path, "Red", "open", "A").text_at("error") == "game_over"
  })
}

test "a drill goes on if one crew cuts a customer off as another restores the last" with scenarios {
  with_server(() => {
    drill = school_hill_drill()
    drill.order("Red", reds_four_jobs)
    _ = drill.skip_to(62)
    drill.order("Blue", ["open S5", "close S5"])

    board = drill.skip_to(74)
    expect reports_of(board, "Red").last() == "74 close N5: done"
    expect reports_of(board, "Blue") == ["74 open S5: done"]
    expect board.json_at("is_restored") == "false"
    expect board.int_at("dark_customers") == 8 and board.int_at("dark_minutes") == 5328
    expect_restored(drill.skip_to(100), 80, 5376)
  })
}

test "dispatchers direct patrols, and leaders their own crews' other work" with scenarios {
  with_server(() => {
    Team { path, trainer, dispatcher, leader } = new_team()
    for crew in ["Red", "Blue"] {
      for (task, target) in [
        ("patrol", "Farm"),
        ("open", "B"),
        ("close", "A"),
        ("repair", "Farm"),
      ] {
        for (player, may) in [
          (dispatcher, task == "patrol"),
          (leader, task != "patrol" and crew == "Red"),
        ] {
          expect order(player, path, crew, task, target).status() == if may { 201 } else { 403 }
          job = order(trainer, path, crew, task, target).int_at("id")
          expect player.delete("{path}/jobs/{job}").status() == if may { 204 } else { 403 }
        }
      }
    }
  })
}

test "a job has to name a crew, and a target of the right kind" with scenarios {
  with_server(() => {
    Team { path, trainer, .. } = new_team()
    expect order(trainer, path, "Pink", "patrol", "Farm").text_at("field") == "crew"
    for (task, target) in [("patrol", "North"), ("repair", "A"), ("open", "Farm")] {
      expect order(trainer, path, "Red", task, target).text_at("field") == "target"
    }
  })
}

test "a job that has ended since the last save can't be canceled" with scenarios {
  with_server(() => {
    Team { path, trainer, dispatcher, .. } = new_team()
    expect trainer.put("{path}/clock", `{"seconds_per_minute":60}`).status() == 204
    job = order(dispatcher, path, "Red", "patrol", "Farm").int_at("id")
    wait(20m)
    expect dispatcher.delete("{path}/jobs/{job}").status() == 404
    expect dispatcher.get(path).text_at("reports.0.outcome") == "found_break"
  })
}
