// The routes that give the crews their jobs.
import error
import json { Json }
import server/http { Created, Reply, Request, Response, SignedIn }
import server/saved_state { Tx }
import server/verbs { Verbs }
import ./board { TaskKind }
import ./crew { Task }
import ./game { OrderError }
import ./network { Name, Network }
import ./state { State }
import ./turns

pub fn add_routes(edit router: http.Router<Text>) {
  router.write("POST /drills/:id/jobs", order)
  router.write("DELETE /drills/:id/jobs/:job", cancel)
}

pub data NewJob is Json { crew: Name, task: TaskKind, target: Name }
data JobId is Json { id: Int }

fn NewJob.task_in(self, network: Network) -> Task? {
  match @task {
    :patrol => :patrol(try network.find_section(@target))
    :open => :open(try network.find_switch(@target))
    :close => :close(try network.find_switch(@target))
    :repair => :repair(try network.find_section(@target))
  }
}

// secrecy.stet's proofs cover `order_in` and `cancel_in`, so keep all of the handlers' logic there.
fn order(caller: SignedIn<Text>, request: Request, id: Str, new: NewJob) -> Response {
  turns.write(request, caller, id, (state, tx) => {
    Created(JobId { id: order_in(edit state, tx, caller, id, new) }).respond()
  })
}

fn cancel(caller: SignedIn<Text>, request: Request, id: Str, job: Int) -> Response {
  turns.write(request, caller, id, (state, tx) => {
    cancel_in(edit state, tx, caller, id, job)
    http.empty(204)
  })
}

// Returns the new job's id.
pub inline fn order_in(
  edit state: State,
  tx: Tx,
  caller: SignedIn<Text>,
  id: Str,
  new: NewJob,
) -> Size {
  game = state.drill_for(caller, id, :look).game
  crew = error.check_field("crew", game.find_crew(new.crew), "must be one of this drill's crews")
  task = error.check_field(
    "target",
    new.task_in(game.grid.circuit.network),
    "must be a section to patrol or repair, or a switch to open or close",
  )
  state.change_drill(tx, id, :order(crew, task), drill => {
    drill.game.order(crew, task) catch e { fail error_for(e) }
  })
}

// A job may be canceled by anyone who could have ordered it.
pub inline fn cancel_in(edit state: State, tx: Tx, caller: SignedIn<Text>, id: Str, job: Int) {
  (crew, found) = error.found(state.drill_for(caller, id, :look).game.find_job(job))
  state.change_drill(tx, id, :order(crew, found.task), drill => {
    drill.game.cancel(job) catch e { fail error_for(e) }
  })
}

fn error_for(failure: OrderError) -> error.Error {
  match failure {
    :game_over => error.conflict("the town is already restored", code: "game_over")
    :too_many_jobs => error.conflict("this drill has used up its jobs", code: "too_many_jobs")
    :no_such_job => error.not_found()
  }
}
