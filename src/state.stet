// The stored data, and the rules that every change to it follows. The tables are private, so
// routes reach them only through access.stet, which asks who is calling.
part access

import server/http
import server/saved_state { Tx }
import server/store
import ./game { Game }
import ./scenario { Title }

const max_drills_per_trainer = 100

pub data Drill { title: Title, trainer_id: Text, game: Game }

pub data DrillIndexes { trainer: store.Index<Text> }

pub DrillIndexes is store.Indexes<Text, Drill> {
  fn add_keys(edit self, _id: Text, drill: Drill) { @trainer.add(drill.trainer_id) }
}

pub type State { drills: store.Table<Text, Drill, store.InMemory, DrillIndexes> = store.Table() }
pub State is store.Tables

pub const database = saved_state.Database<State>.new()

// Deletes a removed member's drills. The library calls it as that member.
pub fn State.remove_member(edit self, edit tx: Tx, _member_id: Str) {
  State { drills: _ } = self  // A new table won't compile until it's listed here.
  for id in @drills.all_with_key(it => it.trainer, tx.user_id).keys() { @drills.remove(id) }
}

pub State is saved_state.Stored {
  keeps_members = true

  // This runs after every change, whichever route made it. If a rule is broken, nothing is saved.
  fn rules(before: State, after: State, edit tx: Tx) {
    State { drills } = after

    only_own = drills.all_old_rows(before.drills, drill => drill.trainer_id == tx.user_id)
    tx.guard_rule("only its trainer can change a drill", only_own)

    tx.guard_rule(
      "a trainer has a limited number of drills",
      drills.count_by(it => it.trainer, tx.user_id) <= max_drills_per_trainer,
      message: "You have too many drills. Delete one first.",
    )
  }
}
