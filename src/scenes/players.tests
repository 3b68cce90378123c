// Who plays in a drill, and the names and accounts that they play under.
import unicode
import server/scenarios { TestClient, as_user, day, kill, start, wait }
import ./helpers {
  Team, TestDrill, as_dispatcher, as_red_leader, expect_restored, frostford_drill, hamlet, new_team,
  order, players_of, reds_four_jobs, school_hill_drill, send_login, sign_up, with_server,
}

test "the trainer chooses the players, and a player may leave" with scenarios {
  with_server(() => {
    Team { path, trainer, dispatcher, leader } = new_team()
    expect leader.get("{path}/players")
      .contains(`{"name":"ann_red","role":"crew_leader","crews":["Red"]}`)
    expect dispatcher.put("{path}/players/ann_desk", as_red_leader).status() == 403
    expect dispatcher.delete("{path}/players/ann_red").status() == 403
    expect trainer.put("{path}/players/nobody", as_dispatcher).status() == 404
    expect trainer.put("{path}/players/ann_red", as_red_leader.replace("Red", "Pink")).status()
      == 400
    expect trainer.put("{path}/players/ann_red", `{"role":"crew_leader"}`).status() == 400
    expect trainer.put("{path}/players/ann", as_dispatcher).status() == 409
    expect trainer.delete("{path}/players/ann").status() == 409

    expect leader.delete("{path}/players/ann_red").status() == 204
    expect leader.get("{path}/players").status() == 404
    expect trainer.get("{path}/players").int_at("players.size") == 2
  })
}

// ## Members' names

test "a member who's named by an address is seated, given a new role and removed" with scenarios {
  with_server(() => {
    TestDrill { trainer: ann, path } = frostford_drill([("School Hill", 30), ("Birch Heights", 30)])
    (member, namesake) = (sign_up("bo@example.com"), sign_up("bo"))
    expect ann.put("{path}/players/bo@example.com", as_dispatcher).status() == 204
    for _ in 0..2 {
      expect member.get(path).status() == 200 and namesake.get(path).status() == 404
      expect order(member, path, "Red", "patrol", "School Hill").status() == 201
      kill()
      start([])
    }

    expect ann.put("{path}/players/BO%40Example.com", as_red_leader).status() == 204
    expect players_of(ann, path) == ["ann trainer", "bo@example.com crew_leader"]
    expect ann.delete("{path}/players/bo@example.com").status() == 204
    expect member.get(path).status() == 404
  })
}

test "an address that's nobody's, or the trainer's own, isn't seated" with scenarios {
  with_server(() => {
    ann = sign_up("ann@example.com")
    path = TestDrill(ann, hamlet()).path
    expect ann.put("{path}/players/nobody@example.com", as_dispatcher).status() == 404

    own = "{path}/players/ann@example.com"
    for reply in [ann.put(own, as_dispatcher), ann.delete(own)] {
      expect reply.status() == 409 and reply.text_at("error") == "is_trainer"
    }
  })
}

// Seats that member, changes their role, removes them and has them leave, by each case of their
// name.
fn expect_name_works(drill: TestDrill, name: Str, member: TestClient) {
  TestDrill { trainer: ann, path } = drill
  seats = [copy name, unicode.upper(name), unicode.lower(name)].map(
    spelling => "{path}/players/{spelling.percent_encode()}"
  )
  for i, remover in [ann, member] {
    expect ann.put(seats[i], as_dispatcher).status() == 204
    expect ann.put(seats[2], as_red_leader).status() == 204
    expect players_of(member, path) == ["ann trainer", "{name} crew_leader"].sorted()
    expect remover.delete(seats[1 - i]).status() == 204
    expect players_of(ann, path) == ["ann trainer"]
  }
}

// They all join first, so that a name has others like it to be mistaken for.
test "each name that can join seats its own member, and nobody else" with scenarios {
  set_time_limit(120s)
  marks = List.filled_by(95, i => u8(32 + i)).filter(c => not c.is_letter() and not c.is_digit())
  var names = marks.flat_map(c => ["{Char(c)}Bo", "Bo{Char(c)}north", "Bo{Char(c)}@north"])
  names.extend([
    "Bo",
    "Bo%40north",
    "Bó@north",
    "Бо@Север",
    "Οδός@north",
    "電@北",
    "B@" + "o".repeat(62),
  ])
  with_server(() => {
    drill = school_hill_drill()
    replies = names.map(name => send_login("/join", name))
    for i, name in names {
      is_valid = not name.contains("/") and not name.starts_with(" ")
      expect replies[i].status() == if is_valid { 200 } else { 400 }
      if is_valid {
        expect_name_works(drill, name, as_user(name).with_login(replies[i]))
      }
    }
  })
}

// ## Deleting an account

test "an old session needs the password to delete the account" with scenarios {
  with_server(() => {
    ann = sign_up("ann")
    wait(day)
    expect ann.delete("/me").status() == 403
    expect ann.call("DELETE", "/me", `{"password":"ann password"}`).status() == 204
  })
}

test "a deleted member's jobs go on, and whoever takes their name doesn't get their seat"
    with scenarios {
  with_server(() => {
    (drill, bo) = (school_hill_drill(), sign_up("bo"))
    drill.seat("bo", as_red_leader)
    drill.order("Red", reds_four_jobs[..1])
    drill.order_as(bo, "Red", reds_four_jobs[1..])
    expect bo.delete("/me").status() == 204

    expect sign_up("bo").get(drill.path).status() == 404
    expect players_of(drill.trainer, drill.path) == ["ann trainer"]
    expect_restored(drill.skip_to(100), 74, 5328)
  })
}
