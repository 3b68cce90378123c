// These tests break each rule in `State.rules` on purpose. The routes never do, so nothing else
// would notice if a rule were weakened or removed.

import ./sample

fn anns_drill() -> Drill {
  Drill { title: "Storm", trainer_id: "ann", game: Game(sample.after_storm([sample.farm]), []) }
}

fn with_anns_drill() -> State {
  var state = State {}
  state.drills.insert("storm", anns_drill())
  state
}

fn is_allowed(user_id: Str, make_edit: fn(edit State)) -> Bool {
  before = with_anns_drill()
  var after = copy before, tx = saved_state.fake_tx(user_id, Moment.epoch())
  make_edit(edit after)
  saved_state.run_rules(before, after, edit tx)
  tx.broken_rule is none
}

fn add_drills(edit state: State, count: Int) {
  for i in 0..count { state.drills.insert("{i}", anns_drill()) }
}

test "only its trainer can change a drill" {
  expect is_allowed("ann", state => state.drills.remove("storm"))
  expect not is_allowed("bo", state => state.drills.remove("storm"))
}

test "a trainer has at most 100 drills" {
  expect is_allowed("ann", state => add_drills(edit state, 99))
  expect not is_allowed("ann", state => add_drills(edit state, 100))
}

test "a removed member's drills are deleted, and nobody else's are" {
  member = each("ann", "bo")
  var state = with_anns_drill(), tx = saved_state.fake_tx(member, Moment.epoch())
  state.remove_member(edit tx, member)
  expect state.drills.has("storm") == (member == "bo")
}
