// The routes that set up a drill or a rematch, and show it.
import error
import json { Json }
import server/http { Created, Reply, Request, Response, SignedIn }
import server/verbs { Verbs }
import ./board { Board }
import ./debrief { Debrief, debrief_of }
import ./drill { Drill }
import ./scenario { Scenario, Title }
import ./state { database, State }
import ./turns

pub fn add_routes(edit router: http.Router<Text>) {
  router.with(http.Options { max_body: 1 << 20 }, group => group.write("POST /drills", create))

  // This may play the largest drill twice, up to the present and then again from the storm.
  router.with(http.Options { cpu: 5s }, group => group.write("POST /drills/:id/rematch", rematch))
  router.read("GET /drills", list)
  router.read("GET /drills/:id", show)
  router.read("GET /drills/:id/debrief", show_debrief)
  router.write("DELETE /drills/:id", delete)
}

data DrillId is Json { id: Text }

fn create(caller: SignedIn<Text>, request: Request, scenario: Scenario) -> Response {
  drill = Drill(scenario.title, scenario.new_game())
  database.write(request, caller, (state, tx) => {
    Created(DrillId { id: state.add_drill(edit tx, drill) }).respond()
  })
}

data Rematch { from_minute: Int = 0, title: Title? = none, keep_players: Bool = false }
Rematch is Json { null_is_none = false }

// The original is replayed before the write, so that other drills' writes don't wait for that.
fn rematch(caller: SignedIn<Text>, request: Request, id: Str, asked: Rematch) -> Response {
  now = turns.time_of_visit(id)
  drill = database.read(request, state => rematch_in(state, now, caller, id, asked)) catch refusal {
    // A write answers a repeated request as it did the first, even if the original is gone by now.
    return database.write(request, caller, (_, _) => fail refusal)
  }

  database.write(request, caller, (state, tx) => {
    Created(DrillId { id: state.add_rematch(edit tx, id, drill, asked.keep_players) }).respond()
  })
}

fn rematch_in(state: State, now: Moment, caller: SignedIn<Text>, id: Str, asked: Rematch) -> Drill {
  original = state.drill_at(now, caller, id, :supervise)
  if original.game.history is none { fail no_history() }
  if not (0 <= asked.from_minute <= original.game.minute) {
    fail error.with_field(
      error.bad_request("must be from 0 to the drill's present minute"),
      "from_minute",
    )
  }

  Drill(asked.title else original.title, original.game.rewound_to(asked.from_minute))
}

data Cursor is http.Query { from: Text = "" }
data Listed { id: Text, title: Text }
data Listing is Json { drills: List<Listed>, next: Text? }

fn list(caller: SignedIn<Text>, request: Request, cursor: Cursor) -> Listing {
  database.read(request, state => {
    page = state.list_drills(caller, cursor.from)
    Listing { drills: page.items.map(((id, title)) => Listed { id, title }), next: page.next }
  })
}

// secrecy.stet's proofs cover `board_in` and `debrief_in`, so keep all of these handlers' logic
// there.
fn show(caller: SignedIn<Text>, request: Request, id: Str) -> Board {
  now = turns.time_of_visit(id)
  database.read(request, state => board_in(state, now, caller, id))
}

pub inline fn board_in(state: State, now: Moment, caller: SignedIn<Text>, id: Str) -> Board {
  Board(state.drill_at(now, caller, id, :look))
}

fn show_debrief(caller: SignedIn<Text>, request: Request, id: Str) -> Debrief {
  now = turns.time_of_visit(id)
  database.read(request, state => debrief_in(state, now, caller, id))
}

pub inline fn debrief_in(state: State, now: Moment, caller: SignedIn<Text>, id: Str) -> Debrief {
  debrief_of(state.drill_at(now, caller, id, :look).game) else fail no_history()
}

fn no_history() -> error.Error {
  error.conflict("this drill was begun before drills kept their history", code: "no_history")
}

fn delete(caller: SignedIn<Text>, request: Request, id: Str) -> Response {
  database.write(request, caller, (state, tx) => {
    state.remove_drill(tx, id)
    http.empty(204)
  })
}
