// These tests break each rule in `State.rules` on purpose. The routes never do, so nothing else
// would notice if a rule were weakened or removed.
import ./drill { PendingUpgrade }
import ./game { Game }
import ./network { Point }
import ./sample

fn drill_at(minute: Size) -> Drill {
  var game = Game(sample.after_storm([sample.farm]), [("Red", Point { x: 0, y: 0 })])
  game.advance_to(minute)
  Drill("Storm", game)
}

// Its clock has run from minute 5 since the epoch, at the pace of a real one.
fn running_drill_at(minute: Size) -> Drill {
  var drill = drill_at(5)
  drill.set_pace(60, Moment.epoch())
  drill.game.advance_to(minute)
  drill
}

fn with_a_patrol() -> Drill {
  var drill = drill_at(5)
  _ = drill.game.order(0, :patrol(sample.farm)) catch _ { panic("the drill isn't over") }
  drill
}

fn seat(edit state: State, id: Str, member: Str, role: Role) {
  state.seats.put((id, member), Seat { name: member, role })
}

// Ann trains a drill in which Bo is a dispatcher.
fn with_anns_drill(take drill: Drill) -> State {
  var state = State {}
  state.drills.insert("storm", drill)
  seat(edit state, "storm", "ann", :trainer)
  seat(edit state, "storm", "bo", :dispatcher)
  state
}

fn passes_rules(before: State, user_id: Str, now: Moment, make_edit: fn(edit State)) -> Bool {
  var after = copy before, tx = saved_state.fake_tx(user_id, now)
  make_edit(edit after)
  saved_state.run_rules(before, after, edit tx)
  tx.broken_rule is none
}

fn is_allowed(user_id: Str, make_edit: fn(edit State)) -> Bool {
  passes_rules(with_anns_drill(drill_at(5)), user_id, Moment.epoch(), make_edit)
}

test "only the people in a drill can change it" {
  expect is_allowed("bo", state => state.drills.put("storm", with_a_patrol()))
  expect not is_allowed("cy", state => state.drills.put("storm", with_a_patrol()))
  expect not is_allowed("cy", state => state.drills.put("storm", drill_at(6)))
  expect not is_allowed("cy", state => state.drills.remove("storm"))
}

test "the server itself may only bring an old running drill up to its clock" {
  (member, is_old, minute, may) =
    each(("", true, 7, true), ("", true, 8, false), ("", false, 7, false), ("cy", true, 7, false))

  pending_upgrade = if is_old { some(PendingUpgrade { blown: Set() }) } else { none }
  before = with_anns_drill(Drill { ..running_drill_at(5), pending_upgrade })
  expect may == passes_rules(before, member, Moment.from_seconds(120), state => {
    state.drills.put("storm", running_drill_at(minute))
  })
}

test "only the trainer chooses the players" {
  expect is_allowed("ann", state => seat(edit state, "storm", "cy", :dispatcher))
  expect is_allowed("bo", state => state.seats.remove(("storm", "bo")))
  expect not is_allowed("bo", state => seat(edit state, "storm", "bo", :trainer))
  expect not is_allowed("bo", state => state.seats.remove(("storm", "ann")))
  expect not is_allowed("bo", state => state.erase_drill("storm"))
  expect not is_allowed("cy", state => seat(edit state, "storm", "cy", :dispatcher))
}

test "a new drill is made by its own trainer, who may seat others in it at once" {
  (member, anns_role, may) = each(
    ("ann", Role.trainer, true),
    ("ann", Role.dispatcher, false),
    ("bo", Role.trainer, false),
    ("cy", Role.trainer, false),
    ("", Role.trainer, false),
  )

  expect may == is_allowed(member, state => {
    state.drills.insert("rematch", drill_at(0))
    seat(edit state, "rematch", "ann", anns_role)
    seat(edit state, "rematch", "bo", :dispatcher)
  })

  expect not is_allowed(member, state => state.drills.insert("rematch", drill_at(0)))
  expect not is_allowed(member, state => seat(edit state, "rematch", "bo", :dispatcher))
}

test "only the trainer runs the clock or deletes the drill" {
  (member, may) = each(("ann", true), ("bo", false))
  expect is_allowed(member, state => state.drills.put("storm", running_drill_at(5))) == may
  expect is_allowed(member, state => state.drills.put("storm", drill_at(6))) == may
  expect is_allowed(member, state => state.drills.remove("storm")) == may
}

test "a player can bring a running drill up to its clock, and no further" {
  (seconds, minute, may) = each((179, 7, true), (179, 8, false), (-600, 5, true), (-600, 6, false))
  before = with_anns_drill(running_drill_at(5))
  expect may == passes_rules(before, "bo", Moment.from_seconds(seconds), state => {
    state.drills.put("storm", running_drill_at(minute))
  })
}

test "a drill's minutes are never taken back" {
  var smaller_total = Game(sample.after_storm([sample.orchard]), [])
  smaller_total.advance_to(6)
  expect not is_allowed("ann", state => state.drills.put("storm", Drill("Storm", smaller_total)))
  expect not is_allowed("ann", state => state.drills.put("storm", drill_at(4)))
}

test "a trainer has at most 100 drills" {
  expect is_allowed("ann", state => for i in 1..100 { seat(edit state, "{i}", "ann", :trainer) })
  expect not is_allowed(
    "ann",
    state => for i in 1..101 { seat(edit state, "{i}", "ann", :trainer) },
  )
}

test "a drill has at most 100 people" {
  expect is_allowed(
    "ann",
    state => for i in 2..100 { seat(edit state, "storm", "{i}", :dispatcher) },
  )
  expect not is_allowed(
    "ann",
    state => for i in 2..101 { seat(edit state, "storm", "{i}", :dispatcher) },
  )
}

test "a removed member's seats and drills are deleted, and nobody else's are" {
  (member, drills_left, seats_left) = each(("ann", 0, 0), ("bo", 1, 1), ("cy", 1, 2))
  var state = with_anns_drill(drill_at(5)), tx = saved_state.fake_tx(member, Moment.epoch())
  state.remove_member(edit tx, member)
  expect state.drills.size() == drills_left and state.seats.size() == seats_left
}
