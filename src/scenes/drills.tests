// Setting up, listing and deleting drills, and who may see what of one.
import tasks
import server/scenarios { Reply, TestClient, kill, start, wait }
import ./helpers {
  Team, TestDrill, frostford, hamlet, new_team, rows_of, school_hill_drill, sign_up, with_server,
}

test "only the trainer deletes a drill, and then it's gone for everyone" with scenarios {
  with_server(() => {
    Team { path, trainer, dispatcher, .. } = new_team()
    expect dispatcher.delete(path).status() == 403
    expect dispatcher.get("/drills").text_at("drills.0.title") == "ann"
    expect trainer.delete(path).status() == 204
    expect dispatcher.get("/drills").int_at("drills.size") == 0
  })
}

test "drills are listed newest first, 50 to a page" with scenarios {
  with_server(() => {
    ann = sign_up("ann")
    for number in 1..=51 {
      _ = TestDrill(ann, frostford([("School Hill", 30)], "{number}"))
    }

    first = ann.get("/drills")
    expect rows_of(first, "drills", ["title"]) == List.filled_by(50, i => "{51 - i}")
    second = ann.get("/drills?from={first.text_at("next").percent_encode()}")
    expect rows_of(second, "drills", ["title"]) == ["1"] and not second.contains(`"next"`)
  })
}

test "a visit shows the outage, the calls so far and the total" with scenarios {
  with_server(() => {
    Team { path, trainer, dispatcher, .. } = new_team()
    expect trainer.post("{path}/skip", `{"minutes":10}`).status() == 204

    board = dispatcher.get(path)
    expect board.int_at("dark_customers") == 120 and board.int_at("dark_minutes") == 1200
    expect board.text_at("switches.0.position") == "blown"
    expect board.json_at("sections.1.has_power") == "false"
    expect board.text_at("sections.1.finding") == "unknown"
    expect board.json_at("calls") == `[{"minute":6,"section":"Mill","wires_down":1}]`
  })
}

test "only the trainer skips time or sees the hidden breaks" with scenarios {
  with_server(() => {
    Team { path, trainer, dispatcher, leader } = new_team()
    expect trainer.get("{path}/breaks").json_at("breaks")
      == `[{"section":"Farm","repair_minutes":60}]`
    for player in [dispatcher, leader] {
      expect player.get("{path}/breaks").status() == 403
      expect player.post("{path}/skip", `{"minutes":10}`).status() == 403
    }
  })
}

// ## Repeating a write

fn post_drill(client: TestClient, key: Int) -> Reply {
  client.with_header("idempotency-key", "key-{key}").post("/drills", hamlet())
}

test "whatever fails, a retry gets the drill that was acknowledged" with scenarios {
  with_server(() => {
    ann = sign_up("ann")
    replies = simulate(() => tasks.map_index(2, key => post_drill(ann, key)))
    for key, reply in replies {
      retry = post_drill(ann, key)
      expect retry.status() == 201
      if reply.end is :status(201) { expect retry.text_at("id") == reply.text_at("id") }
    }

    expect ann.get("/drills").int_at("drills.size") == 2
  })
}

test "a write's key is remembered for 24 hours, even through a restart" with scenarios {
  with_server(() => {
    drill = school_hill_drill()
    (keyed, skip) = (drill.trainer.with_header("idempotency-key", "a"), "{drill.path}/skip")
    expect keyed.post(skip, `{"minutes":5}`).status() == 204

    kill()
    start([])
    expect keyed.post(skip, `{"minutes":5}`).status() == 204
    wait(23h)
    expect keyed.post(skip, `{"minutes":5}`).status() == 204
    expect drill.board().int_at("minute") == 5

    different = keyed.post(skip, `{"minutes":6}`)
    expect different.status() == 409 and different.text_at("error") == "key_reused"

    wait(2h)
    expect keyed.post(skip, `{"minutes":5}`).status() == 204
    expect drill.board().int_at("minute") == 10
  })
}

test "a write that was refused runs again when it's repeated" with scenarios {
  with_server(() => {
    drill = school_hill_drill()
    keyed = drill.trainer.with_header("idempotency-key", "b")
    for (minute, status) in [(5, 400), (10, 201)] {
      _ = drill.skip_to(minute)
      expect keyed.post("{drill.path}/rematch", `{"from_minute":8}`).status() == status
    }
  })
}

test "a repeated request gets the same rematch, even once the original is gone" with scenarios {
  with_server(() => {
    TestDrill { trainer: ann, path } = school_hill_drill()
    keyed = ann.with_header("idempotency-key", "once")
    first = keyed.post("{path}/rematch", `{}`)
    expect ann.delete(path).status() == 204
    expect keyed.post("{path}/rematch", `{}`).text_at("id") == first.text_at("id")
    expect ann.post("{path}/rematch", `{}`).status() == 404
    expect ann.get("/drills").int_at("drills.size") == 1
  })
}
