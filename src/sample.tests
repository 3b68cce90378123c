// The town that most tests use. A fuse is drawn as ~, and the spare connection as dots.
//
//     North -- Mill -- Church -- Farm .. Dock -- South
//                        ~
//                      Orchard
import ./circuit
import ./grid { Break, Grid }
import ./network { PlaceId, Customers, Kilowatts, Name, Network, Place, Point, Switch }

pub const north = 0
pub const south = 1
pub const mill = 2
pub const church = 3
pub const farm = 4
pub const orchard = 5
pub const dock = 6

pub const north_mill = 0
pub const mill_church = 1
pub const church_farm = 2
pub const church_orchard = 3
pub const south_dock = 4
pub const farm_dock = 5

fn source(name: Name, at: Point, capacity_kw: Kilowatts) -> Place {
  Place { name, at, is_source: true, capacity_kw }
}

// Each customer draws 2 kW.
fn line(name: Name, at: Point, customers: Customers, capacity_kw: Kilowatts) -> Place {
  Place { name, at, is_source: false, capacity_kw, customers, demand_kw: 2 * customers }
}

// Dock has just enough room to carry Farm too.
pub const town = Network {
  places: [
    source("North", Point { x: 0, y: 0 }, 2000),
    source("South", Point { x: 50, y: 0 }, 2000),
    line("Mill", Point { x: 10, y: 0 }, 300, 1500),
    line("Church", Point { x: 20, y: 0 }, 100, 1000),
    line("Farm", Point { x: 30, y: 0 }, 20, 1000),
    line("Orchard", Point { x: 20, y: 10 }, 5, 100),
    line("Dock", Point { x: 40, y: 0 }, 200, 440),
  ],
  switches: [
    Switch { name: "north-mill", from: north, to: mill, kind: :manual },
    Switch { name: "mill-church", from: mill, to: church, kind: :manual },
    Switch { name: "church-farm", from: church, to: farm, kind: :manual },
    Switch { name: "church-orchard", from: church, to: orchard, kind: :fuse },
    Switch { name: "south-dock", from: south, to: dock, kind: :manual },
    Switch { name: "farm-dock", from: farm, to: dock, kind: :spare },
  ],
}

// The town with those sections broken. Each takes an hour to repair.
pub fn after_storm(broken: [PlaceId]) -> Grid {
  Grid(circuit.normal(town), broken.map(section => Break { section, repair_minutes: 60 }))
}
