import ./sample {
  town, church_farm, dock, farm, farm_dock, mill, mill_church, north, north_mill, south_dock,
}

fn with_open(switches: [SwitchId]) -> Circuit {
  var circuit = normal(town)
  for switch in switches { circuit.open(switch) }
  circuit
}

test "everyone beyond an open switch is dark" {
  expect with_open([]).dark_customers() == 0
  expect with_open([mill_church]).dark_customers() == 125
  expect with_open([north_mill, south_dock]).dark_customers() == 625
}

test "a spare connection may fill a line exactly" {
  var circuit = with_open([church_farm])
  circuit.close(farm_dock)
  expect circuit.dark_customers() == 0 and circuit.loads[dock] == 440
}

test "a switch won't close if it would overload a line, however far away" {
  var circuit = with_open([mill_church, church_farm])
  circuit.close(farm_dock)
  expect circuit.close(church_farm) fails CircuitError.overload(dock)
  expect not circuit.closed[church_farm]
}

test "a source has a limit too, and one kilowatt over is too much" {
  var weak = town
  weak.places[north].capacity_kw = 849
  expect normal(weak) fails CircuitError.overload(north)
}

test "a switch won't join two sources" {
  var circuit = with_open([])
  expect circuit.close(farm_dock) fails CircuitError.parallel
}
