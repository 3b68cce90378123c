// Players aren't told where a break is until a patrol has found it. src/secrecy.stet has the
// proofs.
import server/scenarios
import server/two_worlds
import ./helpers {
  Team, TestDrill, as_dispatcher, as_red_leader, hamlet, order, path_of, sign_up, with_server,
}

test "a player can't tell apart two breaks that cause the same outage and calls" with scenarios {
  with_server(() => {
    (ann, bo) = (sign_up("ann"), sign_up("bo"))
    boards = [`"Farm","repair_minutes":60`, `"Mill","repair_minutes":7`].map(hidden => {
      drill = TestDrill(ann, hamlet().replace(`"Farm","repair_minutes":60`, hidden))
      expect drill.breaks().contains(hidden)
      drill.seat("bo", as_dispatcher)
      _ = drill.skip_to(90)
      bo.get(drill.path)
    })

    expect boards[0].status() == 200 and boards[0].body == boards[1].body
  })
}

// Each player tries to order each job, and to cancel it while the crew is on the road.
fn order_and_cancel_every_job(team: Team) {
  Team { path, trainer, dispatcher, leader } = team
  for player in [dispatcher, leader] {
    for task in ["patrol", "repair", "open", "close"] {
      for target in ["Mill", "Farm", "A", "B", "C"] {
        reply = order(player, path, "Red", task, target)
        if reply.status() != 201 { continue }
        expect trainer.post("{path}/skip", `{"minutes":1}`).status() == 204
        expect player.get(path).status() == 200
        expect player.delete("{path}/jobs/{reply.int_at("id")}").status() == 204
      }
    }
  }
}

// The break is on Farm in one world and on Mill in the other, which cause the same outage and
// calls. The test fails if a player is sent anything different, here or by any other route.
test "no reply tells a player where a break is before a patrol does" with scenarios {
  set_time_limit(5m)
  two_worlds.run(with_server, worlds => {
    (trainer, dispatcher, leader) = (sign_up("ann"), sign_up("bo"), sign_up("cy"))
    elsewhere = hamlet().replace(`"Farm","repair_minutes":60`, `"Mill","repair_minutes":7`)
    created = worlds.secretly_either(
      owner: trainer,
      outsiders: [dispatcher, leader],
      () => trainer.post("/drills", hamlet()),
      () => trainer.post("/drills", elsewhere),
    )

    path = path_of(created)
    expect trainer.put("{path}/players/bo", as_dispatcher).status() == 204
    expect trainer.put("{path}/players/cy", as_red_leader).status() == 204
    order_and_cancel_every_job(Team { path, trainer, dispatcher, leader })

    // These run to their end, and each is refused on site or blows the same fuse in both worlds.
    // The repairs are tried behind the blown switch, and again once it's open.
    repairs: List<(Str, Str)> = [("repair", "Farm"), ("repair", "Mill")]
    for (task, target) in repairs + [("open", "A")] + repairs + [("close", "C"), ("close", "A")] {
      expect order(leader, path, "Red", task, target).status() == 201
      expect trainer.post("{path}/skip", `{"minutes":15}`).status() == 204
      expect not leader.get(path).contains(`"current"`)
    }

    expect ["not_isolated", "no_break_found"].all(reason => leader.get(path).contains(reason))
  })
}
