// The routes that give the crews their jobs.
import error
import json { Json }
import server/http { Created, Reply, Request, Response, SignedIn }
import server/verbs { Verbs }
import ./board { TaskKind }
import ./crew { Task }
import ./game { OrderError }
import ./network { Name, Network }
import ./state { database }

pub fn add_routes(edit router: http.Router<Text>) {
  router.write("POST /drills/:id/jobs", order)
  router.write("DELETE /drills/:id/jobs/:job", cancel)
}

data NewJob is Json { crew: Name, task: TaskKind, target: Name }
data JobId is Json { id: Int }

fn NewJob.task_in(self, network: Network) -> Task? {
  match @task {
    :patrol => :patrol(try network.find_section(@target))
    :open => :open(try network.find_switch(@target))
    :close => :close(try network.find_switch(@target))
    :repair => :repair(try network.find_section(@target))
  }
}

fn order(caller: SignedIn<Text>, request: Request, id: Str, new: NewJob) -> Response {
  database.write(request, caller, (state, tx) => {
    game = state.drill_for(caller, id, :look).game
    crew = error.check_field("crew", game.find_crew(new.crew), "must be one of this drill's crews")
    task = error.check_field(
      "target",
      new.task_in(game.grid.circuit.network),
      "must be a section to patrol or repair, or a switch to open or close",
    )
    job = state.change_drill(tx, id, :order(crew, task), drill => {
      drill.game.order(crew, task) catch e { fail error_for(e) }
    })

    Created(JobId { id: job }).respond()
  })
}

// A job may be canceled by anyone who could have ordered it.
fn cancel(caller: SignedIn<Text>, request: Request, id: Str, job: Int) -> Response {
  database.write(request, caller, (state, tx) => {
    (crew, found) = error.found(state.drill_for(caller, id, :look).game.find_job(job))
    state.change_drill(tx, id, :order(crew, found.task), drill => {
      drill.game.cancel(job) catch e { fail error_for(e) }
    })

    http.empty(204)
  })
}

fn error_for(failure: OrderError) -> error.Error {
  match failure {
    :game_over => error.conflict("the town is already restored", code: "game_over")
    :too_many_jobs => error.conflict("this drill has used up its jobs", code: "too_many_jobs")
    :no_such_job => error.not_found()
  }
}
