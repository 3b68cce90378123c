import ./sample {
  after_storm, church, church_farm, church_orchard, dock, farm, farm_dock, mill, mill_church,
  north_mill, orchard, south_dock,
}

test "a break blows the nearest fuse, or else the source's breaker" {
  expect after_storm([orchard]).blown.keys() == [church_orchard]
  expect after_storm([orchard]).circuit.dark_customers() == 5
  expect after_storm([farm]).blown.keys() == [north_mill]
  expect after_storm([farm]).circuit.dark_customers() == 425
}

test "a break beyond another shows only when the power comes back" {
  var grid = after_storm(each([orchard, mill], [mill, orchard]))
  expect grid.blown.keys() == [north_mill]

  grid.repair(mill)
  expect not grid.close(north_mill, [])
  expect grid.blown.keys() == [church_orchard] and grid.circuit.dark_customers() == 5
}

test "a blown fuse that a crew opens is just open" {
  var grid = after_storm([orchard, dock])
  grid.open(church_orchard)
  expect grid.blown.keys() == [south_dock] and not grid.circuit.closed[church_orchard]
}

test "isolating a break lets the rest of its feeder come back" {
  var grid = after_storm([church])
  grid.open(mill_church)
  expect grid.close(north_mill, [])
  expect grid.blown.is_empty() and grid.circuit.dark_customers() == 125
}

test "feeding a break through a spare connection blacks out the neighbors" {
  var grid = after_storm([farm])
  grid.open(church_farm)
  expect not grid.close(farm_dock, [])
  expect grid.blown.has(south_dock) and grid.circuit.dark_customers() == 625
}

test "a blown switch isolates nothing until a crew opens it" {
  (section, switch) = each((orchard, church_orchard), (farm, north_mill))
  var grid = after_storm([section])
  expect grid.circuit.is_dark(section) and not grid.is_isolated(section)

  grid.open(switch)
  expect grid.is_isolated(section)
}

test "a held section can't be switched on from either side, or from afar" {
  var grid = after_storm([])
  grid.open(north_mill)
  expect grid.close(each(north_mill, farm_dock), [farm]) fails Hazard.held(farm)
}

test "a switch beside a held section may close while another open one isolates it" {
  var grid = after_storm([])
  for switch in [north_mill, mill_church] { grid.open(switch) }
  expect grid.close(mill_church, [mill])
  expect grid.circuit.closed[mill_church] and grid.circuit.is_dark(mill) and grid.is_isolated(mill)
}

test "a close that would leave only a blown switch names the first held section that it exposes" {
  var grid = after_storm([church, farm, orchard])
  for switch in [mill_church, church_orchard] { grid.open(switch) }
  (one, other) = each((church, farm), (farm, church))
  expect grid.close(mill_church, [orchard, one, other]) fails Hazard.held(one)
  expect grid.blown.keys() == [north_mill] and not grid.circuit.closed[mill_church]
}

test "a held section comes before an overload, even if it would stay dark" {
  var grid = after_storm([orchard])
  grid.open(north_mill)
  expect grid.close(farm_dock, []) fails Hazard.overload(dock)
  expect grid.close(farm_dock, [orchard]) fails Hazard.held(orchard)
}

test "a patrol finds only what's on its own section" {
  var grid = after_storm([farm, church])
  grid.patrol(farm)
  grid.patrol(mill)
  expect grid.finding(farm) == :broken(60) and grid.finding(mill) == :clear
  expect grid.finding(church) == :unknown

  grid.repair(farm)
  expect grid.finding(farm) == :repaired
}

test "the town isn't restored until the last repair is switched on" {
  var grid = after_storm([orchard])
  grid.repair(orchard)
  expect not grid.is_restored()
  expect grid.close(church_orchard, [])
  expect grid.is_restored()
}

test "a break can be seen from the sections next to it, even across an open switch" {
  grid = after_storm([farm, orchard])
  expect [mill, church, farm, orchard, dock].map(section => grid.count_nearby_breaks()[section])
    == [0, 2, 1, 1, 1]
}
