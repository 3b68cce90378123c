// These tests find each of the server's routes by themselves, and try them all. The tests of each
// subject are in scenes/.
import server/access_test { Customer }
import server/request_search
import server/scenarios { anonymous }
import server/two_worlds
import ./scenes/helpers { Team, hamlet, log_in, new_team, order, path_of, sign_up, with_server }

// Each test starts from the requests that this sends.
fn set_up_customer(name: Str) -> Customer {
  // A debrief has no title, so it's known by this section's name.
  Team { path, trainer, dispatcher, leader } = new_team(name, mill: "{name} Mill")
  (spare, second_session) = (sign_up("{name}_spare"), log_in(name))
  expect trainer.put("{path}/players/{name}_spare", `{"role":"crew_leader","crews":["Red","Blue"]}`)
      .status()
    == 204
  expect order(dispatcher, path, "Red", "patrol", "Farm").status() == 201
  expect order(leader, path, "Red", "open", "B").status() == 201
  expect order(spare, path, "Red", "repair", "Farm").status() == 201
  expect order(leader, path, "Red", "close", "A").status() == 201
  Customer {
    people: [trainer, dispatcher, leader],
    refused: [
      (dispatcher, "/drills/:id/breaks"),
      (leader, "/drills/:id/breaks"),
      (dispatcher, "/drills/:id/rematch"),
      (leader, "/drills/:id/rematch"),
    ],
    leavers: [
      (spare, trainer.new_request("DELETE", "{path}/players/{name}_spare", "")),
      (second_session, second_session.new_request("POST", "/logout", "")),
    ],
  }
}

// This fails if one customer can see or change another's data.
test "each route keeps customers apart" with scenarios {
  set_time_limit(5m)

  // A trainer may seat any member in the trainer's own drill, which is how teams are formed.
  access_test.run(with_server, set_up_customer, [
    :shared_input("PUT /drills/:id/players/:name", "name"),
  ])
}

// This sends thousands of generated requests, and fails if one breaks a rule in state_rules.stet,
// causes a panic or gets a 500.
test "no sequence of requests breaks a rule" (seed: request_search.Seed) with scenarios {
  set_time_limit(120s)
  request_search.run(with_server, seed, set_up_customer)
}

// This runs in two worlds, and Ann makes her drill in only one. Then Bo and a guest try every
// route, and the test fails if they're sent anything different.
test "nobody else can tell that Ann has a drill" with scenarios {
  set_time_limit(120s)
  two_worlds.run(with_server, worlds => {
    (ann, bo) = (set_up_customer("ann").people[0], set_up_customer("bo").people[0])
    created =
      worlds.secretly(owner: ann, outsiders: [bo, anonymous()], () => ann.post("/drills", hamlet()))

    for outsider in [bo, anonymous()] { _ = outsider.delete("{path_of(created)}/players/ann") }
  })
}
