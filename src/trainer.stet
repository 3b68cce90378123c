// The routes with which a trainer runs a drill.
import json { Json }
import server/http { Request, Response, SignedIn }
import server/verbs { Verbs }
import ./drill { SecondsPerMinute }
import ./scenario { NewBreak }
import ./state { database }
import ./turns

pub fn add_routes(edit router: http.Router<Text>) {
  router.write("PUT /drills/:id/clock", run_clock)
  router.write("DELETE /drills/:id/clock", pause)
  router.write("POST /drills/:id/skip", skip)
  router.read("GET /drills/:id/breaks", show_breaks)
}

data Pace is Json { seconds_per_minute: SecondsPerMinute }

fn run_clock(caller: SignedIn<Text>, request: Request, id: Str, pace: Pace) -> Response {
  turns.write(request, caller, id, (state, tx) => {
    state.change_drill(tx, id, :supervise, drill => drill.set_pace(pace.seconds_per_minute, tx.now))
    http.empty(204)
  })
}

fn pause(caller: SignedIn<Text>, request: Request, id: Str) -> Response {
  turns.write(request, caller, id, (state, tx) => {
    state.change_drill(tx, id, :supervise, drill => drill.set_pace(none, tx.now))
    http.empty(204)
  })
}

type SkipMinutes = Int where 1 <= it <= 1440
data Skip is Json { minutes: SkipMinutes }

fn skip(caller: SignedIn<Text>, request: Request, id: Str, ahead: Skip) -> Response {
  turns.write(request, caller, id, (state, tx) => {
    state.change_drill(tx, id, :supervise, drill => drill.skip(ahead.minutes))
    http.empty(204)
  })
}

data Breaks is Json { breaks: List<NewBreak> }

// These aren't on the board, so a trainer who doesn't ask can play too.
fn show_breaks(caller: SignedIn<Text>, request: Request, id: Str) -> Breaks {
  now = turns.time_of_visit(id)
  database.read(request, state => {
    grid = state.drill_at(now, caller, id, :supervise).game.grid
    places = grid.circuit.network.places
    breaks = grid.unrepaired_breaks().map(hidden => {
      NewBreak { section: places[hidden.section].name, repair_minutes: hidden.repair_minutes }
    })

    Breaks { breaks }
  })
}
