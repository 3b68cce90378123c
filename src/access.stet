// Routes read and change drills only through these functions, which check the caller's role.
part of state

spec fn State.allows(self, member: Str, id: Str, action: Action) -> Bool {
  @seats.row((id, member)) is some(seat) and seat.role.may(action)
}

// Someone who isn't in the drill gets 404, as if it didn't exist.
fn State.permit(self, member: Str, id: Str, action: Action) {
  claim succeeds == @allows(member, id, action)
  claim if fails refusal {
    refusal.status == if @seats.row((id, member)) is none { 404 } else { 403 }
  }

  seat = error.found(@seats.get((id, member)))
  if not seat.role.may(action) {
    fail error.forbidden("your role in this drill doesn't allow that", code: "wrong_role")
  }
}

// Whether that drill has the same people in both states, and differs only in breaks that were
// hidden when it was saved and still are `now`.
pub spec fn State.looks_like(self, other: State, id: Str, now: Moment) -> Bool {
  identical(@seats, other.seats)
    and @drills.get(id) is some(saved)
    and other.drills.get(id) is some(other_saved)
    and saved.looks_like(other_saved)
    and saved.caught_up(now).looks_like(other_saved.caught_up(now))
}

// ## Reading

// Returns the drill as it was last saved, which is enough to look up its names.
pub fn State.drill_for(self, caller: SignedIn<Text>, id: Str, action: Action) -> Drill {
  claim succeeds == @allows(caller.id, id, action)
  claim if succeeds { @drills.get(id) is some(saved) and identical(result, saved) }

  @permit(caller.id, id, action)
  @drills.get(id) else panic("a drill's seats are deleted with it")
}

pub fn State.drill_at(self, now: Moment, caller: SignedIn<Text>, id: Str, action: Action) -> Drill {
  claim succeeds == @allows(caller.id, id, action)
  claim if succeeds {
    @drills.get(id) is some(saved) and identical(result, saved.caught_up(now))
  }

  var drill = @drill_for(caller, id, action)
  drill.catch_up(now)
  drill
}

pub fn State.seats_in(self, caller: SignedIn<Text>, id: Str) -> List<Seat> {
  claim succeeds == @allows(caller.id, id, :look)

  @permit(caller.id, id, :look)
  @seats.all().under(id).values()
}

// Returns one page of the ids and titles of the caller's drills, newest first.
pub fn State.list_drills(self, caller: SignedIn<Text>, cursor: Str) -> store.Page<(Text, Title)> {
  @seats
    .all_with_key(it => it.member, caller.id)
    .reversed().page<(Text, Title)>(cursor, 50, ((id, _), _) => {
      (id, @drills.read(id, drill => drill.title) else panic("a drill's seats are deleted with it"))
    })
}

// ## Changing

// Saves a new drill, whose trainer is the caller, and returns its id.
pub fn State.add_drill(edit self, edit tx: Tx, take drill: Drill) -> Text {
  trainer = error.found(tx.members.get(tx.user_id))
  id = tx.new_id()
  @drills.insert(id, drill)
  @seats.insert((id, tx.user_id), Seat { name: trainer.name, role: :trainer })
  id
}

// Saves a rematch of the drill `original`, whose trainer is the caller, and returns its id.
pub fn State.add_rematch(
  edit self,
  edit tx: Tx,
  original: Str,
  take drill: Drill,
  keeps_players: Bool,
) -> Text {
  claim if succeeds { (old self).allows(old tx.user_id, original, :supervise) }

  // The id is new, and no other drill's seats change.
  claim if succeeds {
    not (old @drills).has(result)
      and every key: (Text, Text) { key.0 == result or @seats.row(key) == (old @seats).row(key) }
  }

  @permit(tx.user_id, original, :supervise)
  id = @add_drill(edit tx, drill)
  if keeps_players {
    for ((_, member), seat) in @seats.all().under(original).to_list() {
      if member != tx.user_id { @seats.insert((id, member), seat) }
    }
  }

  id
}

// Brings the drill up to the present first, so that no order takes effect in the past.
pub inline fn State.change_drill<R: Owned, E>(
  edit self,
  tx: Tx,
  id: Str,
  action: Action,
  change: fn(edit Drill) -> R fails E,
) -> R {
  claim if succeeds { (old self).allows(tx.user_id, id, action) }

  @permit(tx.user_id, id, action)
  var drill = @drills.get(id) else panic("a drill's seats are deleted with it")
  drill.catch_up(tx.now)
  answer = change(edit drill)
  @drills.put(id, drill)
  answer
}

pub fn State.remove_drill(edit self, tx: Tx, id: Str) {
  claim succeeds == (old self).allows(tx.user_id, id, :supervise)

  @permit(tx.user_id, id, :supervise)
  @erase_drill(id)
}

// Adds a player, or changes their role.
pub fn State.seat_player(edit self, tx: Tx, id: Str, name: Str, take role: Role) {
  require role is not :trainer
  claim if succeeds { (old self).allows(tx.user_id, id, :supervise) }

  @permit(tx.user_id, id, :supervise)
  member = error.found(tx.members.any_by_name(name))
  @refuse_if_trainer(id, member.id)
  @seats.put((id, member.id), Seat { name: member.name, role })
}

// A player may leave, and the trainer may remove any of them.
pub fn State.remove_player(edit self, tx: Tx, id: Str, name: Str) {
  member_id = tx.members.any_by_name(name)?.id
  @permit(tx.user_id, id, if member_id == tx.user_id { :look } else { :supervise })
  key = (id, error.found(member_id))
  if not @seats.has(key) { fail error.not_found() }
  @refuse_if_trainer(id, key.1)
  @seats.remove(key)
}

// A drill without its trainer could never be deleted.
fn State.refuse_if_trainer(self, id: Str, member: Str) {
  if @seats.get((id, member))?.role == :trainer {
    fail error.conflict("a trainer keeps that role until they delete the drill", code: "is_trainer")
  }
}
