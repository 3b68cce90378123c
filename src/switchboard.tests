import ./sample { after_storm, church, farm, mill, north_mill, orchard }

test "larger sections call first, and those near a break report damage" {
  grid = after_storm([farm])
  var calls = Switchboard()
  calls.take_calls(grid, 0, 5)
  expect calls.latest.keys() == [mill]

  calls.take_calls(grid, 5, 500)
  expect calls.latest == Map.of_pairs([
    (mill, Call { minute: 2, wires_down: 0 }),
    (church, Call { minute: 6, wires_down: 1 }),
    (farm, Call { minute: 30, wires_down: 1 }),
    (orchard, Call { minute: 60, wires_down: 0 }),
  ])
}

test "a section calls again in a second outage, and not about one that's over" {
  var grid = after_storm([farm]), calls = Switchboard()
  calls.take_calls(grid, 0, 10)
  grid.repair(farm)
  expect grid.close(north_mill, [])
  calls.take_calls(grid, 10, 100)
  expect not calls.latest.has(farm)

  grid.open(north_mill)
  calls.take_calls(grid, 100, 110)
  expect calls.latest.get(church) == Call { minute: 106, wires_down: 0 }
}
