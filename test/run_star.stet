// Plays run.stet's busy days on the other shape of town. The two scripts run side by side.
import ./run

fn main() {
  server = run.start()
  run.play_busy_days(run.join(), :star)
  run.stop(server)
}
