// The rematch, which plays a drill again from any of its minutes.
import json
import tasks
import server/scenarios { power_loss, start, wait }
import ./helpers {
  Team, TestDrill, as_dispatcher, as_red_leader, expect_restored, frostford_json, is_held, new_team,
  order, path_of, reds_four_jobs, reports_of, school_hill_drill, sign_up, with_a_canceled_repair,
  with_server,
}

test "a rematch begins before the cancellations of its own minute" with scenarios {
  with_server(() => {
    original = with_a_canceled_repair()
    _ = original.skip_to(60)

    before = original.rematch_from(45)
    expect is_held(before.board())
    expect_restored(before.skip_to(100), 74, 5328)

    after = original.rematch_from(46).board()
    expect reports_of(after, "Red").last() == "45 repair School Hill: canceled"
    expect not is_held(after)
  })
}

test "a rematch plays on by itself, and has rematches from before it began" with scenarios {
  with_server(() => {
    original = school_hill_drill()
    original.order("Red", reds_four_jobs)
    expect_restored(original.skip_to(100), 74, 5328)
    ending = original.shown()

    second = original.rematch_from(35)
    expect second.board().int_at("dark_minutes") == 2520 and is_held(second.board())
    expect order(second.trainer, second.path, "Blue", "close", "N5").int_at("id") == 5
    end = second.skip_to(100)
    expect reports_of(end, "Blue") == ["64 close N5: held School Hill"]
    expect_restored(end, 74, 5328)

    third = second.rematch_from(21)
    expect third.board().text_at("sections.2.name") == "School Hill"
    expect third.board().text_at("sections.2.finding") == "unknown"
    expect third.debrief().json_at("breaks") == "[]"

    expect second.trainer.delete(second.path).status() == 204
    expect original.shown() == ending and original.rematch_from(74).shown() == ending
  })
}

test "a rematch has the same random breaks, and outlives the original" with scenarios {
  with_server(() => {
    original = TestDrill(sign_up("ann"), frostford_json.utf8_lossy())
    (untouched, storm) = (original.shown(), original.breaks())
    expect storm.int_at("breaks.size") == 3

    // With these open, every section is isolated.
    broken = storm.text_at("breaks.0.section")
    original.order("Red", ["open N1", "open S1", "patrol {broken}", "repair {broken}"])
    _ = original.skip_to(300)
    expect original.breaks().int_at("breaks.size") == 2

    again = original.rematch(`{}`)
    expect again.shown() == untouched and again.breaks().body == storm.body

    expect original.trainer.delete(original.path).status() == 204
    power_loss()
    start([])
    expect again.shown() == untouched and again.breaks().body == storm.body
    expect again.rematch(`{}`).shown() == untouched
  })
}

test "a running drill's rematch is paused, and may begin at a minute that was never saved"
    with scenarios {
  with_server(() => {
    original = school_hill_drill()
    original.order("Red", reds_four_jobs)
    original.run_clock()
    wait(35m + 30s)
    expect original.ask_for_rematch(`{"from_minute":36}`).status() == 400
    again = original.rematch_from(35)
    expect again.debrief().body == original.debrief().body

    wait(1h)
    expect again.board().int_at("minute") == 35 and not again.board().contains("seconds_per_minute")
    expect_restored(original.board(), 74, 5328)
    expect original.ask_for_rematch(`{"from_minute":75}`).status() == 400
  })
}

test "a rematch's body is refused with the field at fault" with scenarios {
  with_server(() => {
    original = school_hill_drill()
    original.order("Red", reds_four_jobs)
    _ = original.skip_to(100)
    for (field, values) in [
      ("from_minute", `75 -1 1.5 "3" null true 99999999999999999999`),
      ("title", `"" null 7 "` + "x".repeat(101) + `"`),
    ] {
      for value in values.words() {
        reply = original.ask_for_rematch("\{{json.quote(field)}:{value}}")
        expect reply.status() == 400 and reply.text_at("field") == field
      }
    }

    expect original.trainer.get("/drills").int_at("drills.size") == 1
  })
}

test "a rematch counts toward the trainer's 100 drills" with scenarios {
  with_server(() => {
    original = school_hill_drill()
    for _ in 1..100 { _ = original.rematch(`{}`) }
    expect original.ask_for_rematch(`{}`).status() == 409
  })
}

test "a rematch seats only its trainer, unless it keeps the players" with scenarios {
  with_server(() => {
    original = school_hill_drill()
    (ann, bo, cy) = (original.trainer, sign_up("bo"), sign_up("cy"))
    original.seat("bo", as_red_leader)
    expect [bo, cy].map(it => it.get("{original.path}/debrief").status()) == [200, 404]
    expect [bo, cy].map(it => it.post("{original.path}/rematch", `{}`).status()) == [403, 404]

    alone = original.rematch(`{}`)
    expect bo.get(alone.path).status() == 404 and bo.get("{alone.path}/debrief").status() == 404
    alone.seat("cy", as_dispatcher)
    expect cy.get(original.path).status() == 404

    second = original.rematch(`{"keep_players": true, "title": "Second try"}`)
    expect bo.get("/drills").text_at("drills.0.title") == "Second try"
    players = ann.get("{original.path}/players").body
    expect bo.get("{second.path}/players").body == players
    expect order(bo, second.path, "Red", "open", "N5").status() == 201
    expect order(bo, second.path, "Blue", "open", "N5").status() == 403

    expect bo.delete("{second.path}/players/bo").status() == 204
    expect bo.get(second.path).status() == 404 and bo.get("{original.path}/players").body == players
  })
}

test "rematches are whole or refused while the original is played and deleted" with scenarios {
  with_server(() => {
    Team { path, trainer, dispatcher, leader } = new_team()
    expect order(dispatcher, path, "Red", "patrol", "Farm").status() == 201
    expect trainer.post("{path}/skip", `{"minutes":20}`).status() == 204
    board = leader.get(path).body
    replies = simulate(only: [], () => tasks.map_index(5, i => match i {
      0 | 1 => trainer.post("{path}/rematch", `{"from_minute":20,"keep_players":true}`)
      2 => order(leader, path, "Red", "open", "B")
      3 => trainer.post("{path}/skip", `{"minutes":5}`)
      else => trainer.delete(path)
    }))

    made = replies[..2].filter(reply => reply.status() != 404)
    for reply in made { expect leader.get(path_of(reply)).body == board }

    expect dispatcher.get("/drills").int_at("drills.size") == made.size
  })
}
