// After the Ice Storm: a service where utility crews practice restoring a town's power.
// NOTES.md lists the rules that must always hold, and README.md says what checks each of them.

import cores
import settings
import system
import server/auth
import server/config
import server/http
import server/members
import server/saved_state
import server/slots
import ./accounts
import ./drill { Drill }
import ./drills
import ./game { Game }
import ./grid { Grid }
import ./orders
import ./players
import ./secrecy
import ./state { database, State }
import ./trainer

// Only these routes do these things, and each has first been given the permission for just that.
claim before Game.order(_, crew, task) inside orders.order_in {
  any State.permit(action: action) returned _ { action == :order(crew, task) }
}

claim before Game.cancel(_, id) inside orders.cancel_in {
  any Game.find_job(_, asked) returned some((crew, job)) {
    asked == id and any State.permit(action: action) returned _ { action == :order(crew, job.task) }
  }
}

claim before Drill.skip inside trainer.skip { is_supervising() }
claim before Drill.set_pace inside trainer.run_clock, trainer.pause { is_supervising() }
claim before Grid.unrepaired_breaks inside trainer.show_breaks { is_supervising() }
claim before Game.rewound_to inside drills.rematch_in { is_supervising() }

spec fn is_supervising() -> Bool { State.permit(action: :supervise) returned _ }

fn add_routes(edit router: http.Router<Text>) {
  accounts.add_routes(edit router)
  drills.add_routes(edit router)
  orders.add_routes(edit router)
  players.add_routes(edit router)
  trainer.add_routes(edit router)
  router.health("/healthz", () => true)
}

fn sign_in(request: http.SignInRequest) -> auth.SignIn<Text> {
  members.identify_caller(request, database.members())
}

// HOSTS lists the names that the server answers to, and DATA is the folder for its data.
fn main() {
  system.private_file_modes()  // so that this machine's other users can't read what it saves
  host = settings.host("HOST") else "127.0.0.1"
  port = settings.port("PORT") else 8080

  http_config = http.Config {
    max_body: 65_536,
    logged_params: ["id"],  // The log shows each write's :id, so it mustn't be a secret.
  }

  // Check the settings first, since opening the data may upgrade it, and that can't be undone.
  http_config.validate(host)
  with saved_state.Store = database.open(), slots.Slots = slots.SlotTable.new() {
    state.finish_upgrades()

    // Up to four cores serve requests.
    cores.each(config.core_count(port), _ => {
      http.serve(
        host,
        port,
        http_config,
        sign_in,
        http.coded_errors,
        add_routes,
        store: database.upkeep(),
      )
    })
  }
}
