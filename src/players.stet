// The routes that say who plays in a drill.
import error
import json { Json }
import server/http { Request, Response, SignedIn }
import server/verbs { Verbs }
import ./game { Game }
import ./network { Name }
import ./roles { Role }
import ./state { database, Seat }

pub fn add_routes(edit router: http.Router<Text>) {
  router.read("GET /drills/:id/players", list)
  router.write("PUT /drills/:id/players/:name", put)
  router.write("DELETE /drills/:id/players/:name", delete)
}

data Player { name: Text, role: Text, crews: List<Name>? = none }
data Players is Json { players: List<Player> }

fn list(caller: SignedIn<Text>, request: Request, id: Str) -> Players {
  database.read(request, state => {
    game = state.drill_for(caller, id, :look).game
    Players { players: state.seats_in(caller, id).map(seat => player_in(seat, game)) }
  })
}

fn player_in(seat: Seat, game: Game) -> Player {
  name = seat.name
  match seat.role {
    :trainer => Player { name, role: "trainer" }
    :dispatcher => Player { name, role: "dispatcher" }
    :crew_leader(crews) => Player {
      name,
      role: "crew_leader",
      crews: crews.map(crew => game.crews[crew].name),
    }
  }
}

type PlayerRole = dispatcher | crew_leader
data NewPlayer is Json { role: PlayerRole, crews: List<Name> = [] }

fn NewPlayer.role_in(self, game: Game) -> Role {
  if @crews.is_empty() != (@role is :dispatcher) {
    fail error.with_field(
      error.bad_request("a crew leader needs crews, and a dispatcher has none"),
      "crews",
    )
  }

  if @role is :dispatcher { return :dispatcher }
  :crew_leader(
    Set.of(@crews)
      .map(name => error.check_field("crews", game.find_crew(name), "must be this drill's crews"))
  )
}

fn put(caller: SignedIn<Text>, request: Request, id: Str, name: Str, new: NewPlayer) -> Response {
  database.write(request, caller, (state, tx) => {
    role = new.role_in(state.drill_for(caller, id, :supervise).game)
    state.seat_player(tx, id, name, role)
    http.empty(204)
  })
}

fn delete(caller: SignedIn<Text>, request: Request, id: Str, name: Str) -> Response {
  database.write(request, caller, (state, tx) => {
    state.remove_player(tx, id, name)
    http.empty(204)
  })
}
