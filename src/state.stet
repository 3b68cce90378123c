// The stored data, and the rules that every change to it follows. The tables are private, so
// routes reach them only through access.stet, which asks who is calling.
part access, upgrade/at_startup

import error
import server/http { SignedIn }
import server/rules
import server/saved_state { Tx }
import server/store
import ./drill { Drill }
import ./roles { Action, Role }
import ./scenario { Title }

const max_drills_per_trainer = 100
const max_seats_per_drill = 100

// A member's place in a drill. The trainer has one too.
pub data Seat { name: Text, role: Role }

pub data SeatIndexes { member: store.Index<Text>, trainer: store.Index<Text> }

pub SeatIndexes is store.Indexes<(Text, Text), Seat> {
  fn add_keys(edit self, key: (Text, Text), seat: Seat) {
    @member.add(key.1)
    if seat.role is :trainer { @trainer.add(key.1) }
  }
}

pub type State {
  drills: store.Table<Text, Drill> = store.Table(),
  // by the drill's id and the member's
  seats: store.Table<(Text, Text), Seat, store.InMemory, SeatIndexes> = store.Table(),
}

pub State is store.Tables

pub const database = saved_state.Database<State>.new()

// Deletes a removed member's seats, and the drills that they train. The library calls it as them.
pub fn State.remove_member(edit self, edit tx: Tx, _member_id: Str) {
  State { drills: _, seats: _ } = self  // A new table won't compile until it's listed here.
  for (id, _) in @seats.all_with_key(it => it.trainer, tx.user_id).keys() { @erase_drill(id) }
  for key in @seats.all_with_key(it => it.member, tx.user_id).keys() { @seats.remove(key) }
}

fn State.erase_drill(edit self, id: Str) {
  @drills.remove(id)
  _ = @seats.remove_range(:under(id))
}

pub State is saved_state.Stored {
  keeps_members = true

  // This runs after every change, whichever route made it. If a rule is broken, nothing is saved.
  fn rules(before: State, after: State, edit tx: Tx) {
    State { drills, seats } = after

    by_players = drills.all_changes(before.drills, (id, was, now) => {
      is_founding = was is none and seats.has((id, tx.user_id))
      is_founding or is_finishing_an_upgrade(tx, was, now) or before.seats.has((id, tx.user_id))
    })

    tx.guard_rule("only the people in a drill can change it", by_players)

    by_trainer = seats.all_changes(before.seats, ((id, member), _, seat) => {
      is_leaving = member == tx.user_id and seat is none
      is_founding = not before.drills.has(id)
      is_leaving or is_founding or before.seats.get((id, tx.user_id))?.role == :trainer
    })

    kept_by_trainer = tx.keeps_rule("only the trainer chooses the players", by_trainer)
    proved require kept_by_trainer

    founded_by_trainer = seats.all_changes(before.seats, ((id, _), _, _) => {
      before.drills.has(id) or seats.get((id, tx.user_id))?.role == :trainer
    })

    tx.guard_rule("only its trainer seats people in a new drill", founded_by_trainer)

    run_by_trainer = drills.all_changes(before.drills, (id, was, now) => {
      if before.seats.get((id, tx.user_id))?.role == :trainer { return true }
      earlier = was else return true
      later = now else return false
      later.clock == earlier.clock and later.game.minute <= earlier.minute_due(tx.now)
    })

    tx.guard_rule("only the trainer runs the clock or deletes the drill", run_by_trainer)

    only_forward = drills.all_changes(before.drills, (_, was, now) => {
      (some(earlier), some(later)) = (was, now) else return true
      later.game.minute >= earlier.game.minute
        and later.game.dark_minutes >= earlier.game.dark_minutes
    })

    tx.guard_rule("a drill's minutes are never taken back", only_forward)

    tx.guard_rule(
      "a trainer has a limited number of drills",
      seats.count_by(it => it.trainer, tx.user_id) <= max_drills_per_trainer,
      message: "You have too many drills. Delete one first.",
    )

    tx.guard_rule(
      "a drill has a limited number of players",
      seats.all_changes(
        before.seats,
        ((id, _), _, _) => seats.count_under(id) <= max_seats_per_drill,
      ),
      message: "This drill has too many players.",
    )
  }
}
