import ./sample

fn second(count: Int) -> Moment { Moment.from_seconds(1000 + count) }

fn running_at(pace: SecondsPerMinute) -> Drill {
  var drill = Drill("Storm", Game(sample.after_storm([sample.farm]), []))
  drill.set_pace(pace, second(0))
  drill
}

test "frequent requests lose no part of a minute" {
  var drill = running_at(60)
  for count in 0..=602 by 7 { drill.set_pace(60, second(count)) }
  expect drill.game.minute == 10
}

test "a new pace applies only from then on, and a pause counts nothing" {
  var drill = running_at(60)
  drill.set_pace(2, second(120))
  drill.set_pace(none, second(130))
  drill.set_pace(60, second(5000))
  drill.catch_up(second(5119))
  expect drill.game.minute == 2 + 5 + 1
}

test "a skip adds to a running clock" {
  var drill = running_at(60)
  drill.skip(30)
  drill.catch_up(second(60))
  expect drill.game.minute == 31
}

test "a clock that's set back counts no minute twice" {
  var drill = running_at(60)
  for count in [300, -500, 60, 360] { drill.catch_up(second(count)) }
  expect drill.game.dark_minutes == 6 * 425
}

test "a drill that's left running for a century catches up" {
  var drill = running_at(1)
  drill.catch_up(second(3_200_000_000))
  expect drill.game.dark_minutes == 3_200_000_000 * 425
}
