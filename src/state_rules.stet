// The rules that every change to the stored data follows.
part of state

const max_drills_per_trainer = 100
const max_seats_per_drill = 100

pub State is saved_state.Stored {
  keeps_members = true

  // This runs after every change, whichever route made it. If a rule is broken, nothing is saved.
  fn rules(before: State, after: State, edit tx: Tx) {
    State { drills: _, seats: _ } = after  // A new table won't compile until it's listed here.

    tx.guard_rule(
      "only the people in a drill can change it",
      outsiders_change_nothing(before, after, tx),
    )

    // This one is also proved of every route.
    is_kept = tx.keeps_rule(
      "only the trainer chooses the players",
      trainer_chooses_players(before, after, tx),
    )
    proved require is_kept

    tx.guard_rule(
      "only its trainer seats people in a new drill",
      maker_trains_new_drill(before, after, tx),
    )
    tx.guard_rule(
      "only the trainer runs the clock or deletes the drill",
      players_only_play(before, after, tx),
    )
    tx.guard_rule("a drill's minutes are never taken back", minutes_only_go_forward(before, after))

    tx.guard_rule(
      "a trainer has a limited number of drills",
      drills_are_within_limit(after, tx),
      message: "You have too many drills. Delete one first.",
    )

    tx.guard_rule(
      "a drill has a limited number of players",
      seats_are_within_limit(before, after),
      message: "This drill has too many players.",
    )
  }
}

fn State.is_trainer(self, member: Str, id: Str) -> Bool {
  @seats.get((id, member))?.role == :trainer
}

fn outsiders_change_nothing(before: State, after: State, tx: Tx) -> Bool {
  after.drills.all_changes(before.drills, (id, was, now) => {
    had_a_seat = before.seats.has((id, tx.user_id))
    sits_in_new_drill = was is none and after.seats.has((id, tx.user_id))
    had_a_seat or sits_in_new_drill or is_finishing_an_upgrade(tx, was, now)
  })
}

// A new drill had no trainer before this change, so its seats are left to the next rule. This is
// inline so that its proof can follow the removal of a member.
inline fn trainer_chooses_players(before: State, after: State, tx: Tx) -> Bool {
  after.seats.all_changes(before.seats, ((id, member), _, seat) => {
    is_leaving = member == tx.user_id and seat is none
    is_leaving or not before.drills.has(id) or before.is_trainer(tx.user_id, id)
  })
}

fn maker_trains_new_drill(before: State, after: State, tx: Tx) -> Bool {
  after.seats.all_changes(before.seats, ((id, _), _, _) => {
    before.drills.has(id) or after.is_trainer(tx.user_id, id)
  })
}

// Anyone but the trainer leaves the drill in place and its clock as it was, and plays no further
// than that clock shows.
fn players_only_play(before: State, after: State, tx: Tx) -> Bool {
  after.drills.all_changes(before.drills, (id, was, now) => {
    if before.is_trainer(tx.user_id, id) { return true }
    earlier = was else return true
    later = now else return false
    later.clock == earlier.clock and later.game.minute <= earlier.minute_due(tx.now)
  })
}

fn minutes_only_go_forward(before: State, after: State) -> Bool {
  after.drills.all_changes(before.drills, (_, was, now) => {
    (some(earlier), some(later)) = (was, now) else return true
    later.game.minute >= earlier.game.minute
      and later.game.dark_minutes >= earlier.game.dark_minutes
  })
}

fn drills_are_within_limit(after: State, tx: Tx) -> Bool {
  after.seats.count_by(it => it.trainer, tx.user_id) <= max_drills_per_trainer
}

fn seats_are_within_limit(before: State, after: State) -> Bool {
  after.seats.all_changes(before.seats, ((id, _), _, _) => {
    after.seats.count_under(id) <= max_seats_per_drill
  })
}
