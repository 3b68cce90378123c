// What a trainer sends to set up a drill, and the checks that make sure that it can be won.
import error
import json { Json }
import ./circuit { Circuit }
import ./game { Game }
import ./grid { Break, Grid, RepairMinutes }
import ./network {
  Block, Customers, Kilowatts, Name, Network, Place, PlaceId, Point, Switch, SwitchKind,
}

pub type Title = Text
  where not it.is_blank() and it.char_count() <= 100, "must have 1 to 100 characters"

pub data NewSource { name: Name, at: Point, capacity_kw: Kilowatts }

pub data NewSection {
  name: Name,
  at: Point,
  customers: Customers,
  demand_kw: Kilowatts,
  capacity_kw: Kilowatts,
}

pub data NewSwitch { name: Name, from: Name, to: Name, kind: SwitchKind = :manual }
pub data NewCrew { name: Name, at: Point }
pub data NewBreak { section: Name, repair_minutes: RepairMinutes }

pub type Sources = List<NewSource> where 1 <= it.size <= 20, "must have 1 to 20 sources"
pub type Sections = List<NewSection> where 1 <= it.size <= 200, "must have 1 to 200 sections"
pub type Switches = List<NewSwitch> where it.size <= 400, "must have at most 400 switches"
pub type Crews = List<NewCrew> where 1 <= it.size <= 20, "must have 1 to 20 crews"
pub type Breaks = List<NewBreak> where it.size <= 200, "must have at most 200 breaks"

// The service hides `random_breaks` breaks, on top of any `breaks` that the trainer places.
pub data Scenario {
  title: Title,
  sources: Sources,
  sections: Sections,
  switches: Switches,
  crews: Crews,
  random_breaks: Size = 0,
  breaks: Breaks = [],
}

pub Scenario is Json

// Returns the game as it stands just after the storm, or fails with a 400 that names the field.
pub fn Scenario.new_game(self) -> Game {
  check_unique("sources", @sources.map(source => source.name))
  check_unique(
    "sections",
    @sections.map(section => section.name),
    @sources.map(source => source.name),
  )
  check_unique("switches", @switches.map(switch => switch.name))
  check_unique("crews", @crews.map(crew => crew.name))
  check_unique("breaks", @breaks.map(placed => placed.section))

  network = @network()
  grid = Grid(@before_the_storm(network), @hide_breaks(network))
  Game(grid, @crews.map(crew => (crew.name, crew.at)))
}

fn Scenario.network(self) -> Network {
  sources = @sources.map(source => Place {
    name: source.name,
    at: source.at,
    is_source: true,
    capacity_kw: source.capacity_kw,
  })

  sections = @sections.map((NewSection { name, at, customers, demand_kw, capacity_kw }) => {
    Place { name, at, is_source: false, customers, demand_kw, capacity_kw }
  })

  places = sources + sections
  var switches = List<Switch>()
  for i, switch in @switches {
    from = place_named(places, switch.from, "switches[{i}].from")
    to = place_named(places, switch.to, "switches[{i}].to")
    if from == to {
      fail invalid("switches[{i}]", "a switch must join two different places")
    }

    switches.push(Switch { name: switch.name, from, to, kind: switch.kind })
  }

  Network { places, switches }
}

// The town has to work on an ordinary day, so that putting everything back always restores it.
fn Scenario.before_the_storm(self, network: Network) -> Circuit {
  normal = circuit.normal(network) catch problem {
    fail match problem {
      :parallel =>
        invalid("switches", "only a spare connection may complete a loop or join two sources")
      :overload(place) => invalid(@field_of(place), "this is overloaded even before the storm")
    }
  }

  if normal.feeds.find(:dead) is some(place) {
    fail invalid(@field_of(place), "this has no power even before the storm")
  }

  normal
}

fn Scenario.hide_breaks(self, network: Network) -> List<Break> {
  var breaks = List<Break>()
  for i, placed in @breaks {
    section = network.find_section(placed.section)
      else fail invalid("breaks[{i}].section", "there's no such section")
    breaks.push(Break { section, repair_minutes: placed.repair_minutes })
  }

  var intact = network.sections().filter(section => breaks.all(placed => placed.section != section))
  if @random_breaks > intact.size {
    fail invalid("random_breaks", "a section can have only one break")
  }

  for _ in 0..@random_breaks {
    section = intact.swap_remove(Random.below(intact.size))
    breaks.push(Break { section, repair_minutes: 30 + Random.below(61) })
  }

  if breaks.is_empty() {
    fail invalid("random_breaks", "a drill needs at least one break")
  }

  breaks
}

fn Scenario.field_of(self, place: PlaceId) -> Text {
  if place < @sources.size { "sources[{place}]" } else { "sections[{place - @sources.size}]" }
}

fn place_named(places: [Place], name: Str, field: Str) -> PlaceId {
  places.find_where(place => place.name == name)
    else fail invalid(field, "there's no such source or section")
}

fn check_unique(list: Str, names: [Name], taken: [Name] = []) {
  for i, name in names {
    if taken.has(name) or names[..i].has(name) {
      fail invalid("{list}[{i}]", "this name is used twice")
    }
  }
}

fn invalid(field: Str, take reason: error.Sentence) -> error.Error {
  error.with_field(error.bad_request(reason, code: "invalid_scenario"), field)
}
