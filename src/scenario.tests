const frostford: Str = embed "../towns/frostford.json"

// Returns the field that's blamed once the example town has been changed.
fn blamed(change: fn(edit Scenario)) -> Text {
  var scenario = json.decode<Scenario>(frostford)
  change(edit scenario)
  _ = scenario.new_game() catch e {
    expect e.status == 400
    return error.field_of(e)
  }

  "nothing"
}

fn break_at(section: Name) -> NewBreak { NewBreak { section, repair_minutes: 5 } }

test "the example town is valid" {
  expect blamed(_ => {}) == "nothing"
}

test "names are unique" {
  expect blamed(town => town.sources[1].name = "North") == "sources[1]"
  expect blamed(town => town.sections[2].name = each("North", "Mill Street")) == "sections[2]"
  expect blamed(town => town.switches[3].name = "N1") == "switches[3]"
  expect blamed(town => town.crews[1].name = "Red") == "crews[1]"
}

test "a switch joins two places that exist" {
  expect blamed(town => town.switches[0].from = "Nowhere") == "switches[0].from"
  expect blamed(town => town.switches[0].to = "Nowhere") == "switches[0].to"
  expect blamed(town => town.switches[0].to = "North") == "switches[0]"
}

test "the town has to work before the storm" {
  expect blamed(town => town.switches[12].kind = :manual) == "switches"
  expect blamed(town => town.switches[3].kind = :spare) == "sections[5]"
  expect blamed(town => town.sections[5].capacity_kw = 399) == "sections[5]"
  expect blamed(town => town.sources[1].capacity_kw = 0) == "sources[1]"
}

test "there's at least one break, and at most one on each section" {
  expect blamed(town => town.random_breaks = each(0, 13)) == "random_breaks"
  expect blamed(town => town.breaks = [break_at("North")]) == "breaks[0].section"
  expect blamed(town => town.breaks = [break_at("Hospital"), break_at("Hospital")]) == "breaks[1]"
}

test "random breaks avoid each other and the trainer's" {
  town = Scenario {
    ..json.decode<Scenario>(frostford),
    random_breaks: 11,
    breaks: [break_at("Hospital")],
  }

  grid = town.new_game().grid
  breaks = grid.unrepaired_breaks()
  expect breaks.map(hidden => hidden.section).sorted() == grid.circuit.network.sections()
  expect breaks[0].repair_minutes == 5
    and breaks[1..].all(hidden => 30 <= hidden.repair_minutes <= 90)
}

test "a random break can be on any section" {
  town = Scenario { ..json.decode<Scenario>(frostford), random_breaks: 1 }
  var seen = Set<PlaceId>()
  for _ in 0..500 {
    seen.add(town.new_game().grid.unrepaired_breaks()[0].section)
  }

  expect seen.size == 12
}
