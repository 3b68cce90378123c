// This folder serves only drills that an earlier version saved, and README.md lists those versions.
// This file finishes their upgrade as the server starts, old_drill.stet has their layouts, and
// old_rule.stet has the first version's rule of isolation. Each is a part of the module whose
// private names it needs.
part of state

// Brings each drill that the first version left running up to the present. This has to finish
// before any request is served, or today's rule of isolation would take back repairs and scores.
pub fn finish_upgrades() {
  for id in database.state().drills_to_upgrade() {
    database.change(rules.no_caller(), (state, tx) => {
      var drill =
        state.drills.get(id) else panic("nothing deletes a drill before the server starts")
      drill.finish_upgrade(tx.now)
      state.drills.put(id, drill)
    })
  }
}

fn State.drills_to_upgrade(self) -> List<Text> {
  @drills.all()
    .keys()
    .filter(id => @drills.read(id, drill => drill.pending_upgrade is not none) == true)
}

// Whether this is a change that `finish_upgrades` makes. The server makes those for no member, and
// such a change has an empty `user_id`.
fn is_finishing_an_upgrade(tx: Tx, was: Drill?, now: Drill?) -> Bool {
  tx.user_id == ""
    and was?.pending_upgrade is not none
    and now is some(upgraded)
    and upgraded.pending_upgrade is none
}
