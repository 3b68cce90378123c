// The routes that set up a drill and show it.
import json { Json }
import server/http { Created, Reply, Request, Response, SignedIn }
import server/verbs { Verbs }
import ./state { database, Title }

pub fn add_routes(edit router: http.Router<Text>) {
  router.write("POST /drills", create)
  router.read("GET /drills", list)
}

data NewDrill is Json { title: Title }
data DrillId is Json { id: Text }

fn create(caller: SignedIn<Text>, request: Request, new: NewDrill) -> Response {
  database.write(request, caller, (state, tx) => {
    Created(DrillId { id: state.add_drill(edit tx, new.title) }).respond()
  })
}

data Cursor is http.Query { from: Text = "" }
data Listed { id: Text, title: Text }
data Listing is Json { drills: List<Listed>, next: Text? }

fn list(caller: SignedIn<Text>, request: Request, cursor: Cursor) -> Listing {
  database.read(request, state => {
    page = state.list_drills(caller, cursor.from, (id, drill) => Listed { id, title: drill.title })
    Listing { drills: page.items, next: page.next }
  })
}
