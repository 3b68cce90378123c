// Makes a drill's visits and writes take turns. A visit plays the saved drill up to the present. If
// it did that while an earlier write was still being saved, it would show minutes in which that
// write never happened, and the write would then take them back.
import error
import server/http { Request, Response, SignedIn }
import server/saved_state { Edit }
import server/slots
import ./state { database, State }

const max_wait = 10s

// Returns the time for a visit to that drill, once each of its earlier writes has been saved.
pub fn time_of_visit(id: Str) -> Moment { in_turn(id, () => Clock.now()) }

// This is `database.write`, for a change to that drill's game or its clock.
pub fn write(
  request: Request,
  caller: SignedIn<Text>,
  id: Str,
  change: Edit<State, Response>,
) -> Response {
  in_turn(id, () => database.write(request, caller, change))
}

fn in_turn<R>(id: Str, work: fn() -> R fails error.Error) -> R {
  slots.run_when_free("drill {id}", () => 1, max_wait, work)
    else fail error.new(503, "this drill's last change is still being saved", code: "busy")
}
