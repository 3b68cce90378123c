// The stored data. The tables are private, so routes reach them only through access.stet, which
// asks who is calling. Every change then has to pass the rules in state_rules.stet.
part access, state_rules, upgrade/at_startup

import error
import server/http { SignedIn }
import server/rules
import server/saved_state { Tx }
import server/store
import ./drill { Drill }
import ./roles { Action, Role }
import ./scenario { Title }

// A member's place in a drill. The trainer has one too.
pub data Seat { name: Text, role: Role }

pub data SeatIndexes { member: store.Index<Text>, trainer: store.Index<Text> }

pub SeatIndexes is store.Indexes<(Text, Text), Seat> {
  fn add_keys(edit self, key: (Text, Text), seat: Seat) {
    @member.add(key.1)
    if seat.role is :trainer { @trainer.add(key.1) }
  }
}

pub type State {
  drills: store.Table<Text, Drill> = store.Table(),
  // by the drill's id and the member's
  seats: store.Table<(Text, Text), Seat, store.InMemory, SeatIndexes> = store.Table(),
}

pub State is store.Tables

pub const database = saved_state.Database<State>.new()

// Deletes a removed member's seats, and the drills that they train. The library calls it as them.
pub fn State.remove_member(edit self, edit tx: Tx, _member_id: Str) {
  State { drills: _, seats: _ } = self  // A new table won't compile until it's listed here.
  for (id, _) in @seats.all_with_key(it => it.trainer, tx.user_id).keys() { @erase_drill(id) }
  for key in @seats.all_with_key(it => it.member, tx.user_id).keys() { @seats.remove(key) }
}

fn State.erase_drill(edit self, id: Str) {
  @drills.remove(id)
  _ = @seats.remove_range(:under(id))
}
