// A drill whose clock is running.
import server/scenarios { day, kill, start, wait }
import ./helpers { Team, new_team, order, with_server }

test "a running drill goes on between visits, even while the server is down" with scenarios {
  with_server(() => {
    Team { path, trainer, dispatcher, .. } = new_team()
    wait(1h)
    expect dispatcher.put("{path}/clock", `{"seconds_per_minute":60}`).status() == 403
    expect trainer.put("{path}/clock", `{"seconds_per_minute":60}`).status() == 204

    wait(10m)
    expect order(dispatcher, path, "Red", "patrol", "Farm").status() == 201
    kill()
    wait(20m)
    start([])
    board = dispatcher.get(path)
    expect board.int_at("minute") == 30 and board.int_at("seconds_per_minute") == 60
    expect board.int_at("reports.0.minute") == 25
      and board.text_at("sections.1.finding") == "broken"

    expect dispatcher.delete("{path}/clock").status() == 403
    expect trainer.delete("{path}/clock").status() == 204
    wait(day)
    expect dispatcher.get(path).int_at("dark_minutes") == 30 * 120
  })
}

test "visits and orders in the middle of a minute leave the total exact" with scenarios {
  with_server(() => {
    Team { path, trainer, dispatcher, .. } = new_team()
    expect trainer.put("{path}/clock", `{"seconds_per_minute":60}`).status() == 204
    for visit in 1..=12 {
      wait(25s)
      expect dispatcher.get(path).int_at("dark_minutes") == visit * 25 / 60 * 120
      expect order(dispatcher, path, "Red", "patrol", "Mill").status() == 201
    }
  })
}
