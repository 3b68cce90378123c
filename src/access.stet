// Who may do what. Routes read and change drills only through these functions.
part of state

// Saves a new drill, whose trainer is the caller, and returns its id.
pub fn State.add_drill(edit self, edit tx: Tx, take title: Title, take game: Game) -> Text {
  id = tx.new_id()
  @drills.insert(id, Drill { title, trainer_id: tx.user_id, game })
  id
}

// Returns one page of the caller's drills. `to_item` is given each one's id and row.
pub fn State.list_drills<T: Owned>(
  self,
  caller: http.SignedIn<Text>,
  cursor: Str,
  to_item: fn(Str, Drill) -> T,
) -> store.Page<T> {
  @drills.all_with_key(it => it.trainer, caller.id).page<T>(
    cursor,
    20,
    (id, drill) => to_item(id, drill),
  )
}
