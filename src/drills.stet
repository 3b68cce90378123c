// The routes that set up a drill and show it.
import json { Json }
import server/http { Created, Reply, Request, Response, SignedIn }
import server/verbs { Verbs }
import ./scenario { Scenario }
import ./state { database }

pub fn add_routes(edit router: http.Router<Text>) {
  router.with(http.Options { max_body: 1 << 20 }, group => group.write("POST /drills", create))
  router.read("GET /drills", list)
}

data DrillId is Json { id: Text }

fn create(caller: SignedIn<Text>, request: Request, scenario: Scenario) -> Response {
  game = scenario.new_game()
  database.write(request, caller, (state, tx) => {
    Created(DrillId { id: state.add_drill(edit tx, scenario.title, game) }).respond()
  })
}

data Cursor is http.Query { from: Text = "" }
data Listed { id: Text, title: Text }
data Listing is Json { drills: List<Listed>, next: Text? }

fn list(caller: SignedIn<Text>, request: Request, cursor: Cursor) -> Listing {
  database.read(request, state => {
    page = state.list_drills(caller, cursor.from, (id, drill) => Listed { id, title: drill.title })
    Listing { drills: page.items, next: page.next }
  })
}
