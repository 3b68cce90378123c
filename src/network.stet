// A town's power network as it was built. Nothing here changes during a drill.

// These are positions in a Network's lists.
pub type PlaceId = Size
pub type SwitchId = Size

pub type Name = Text
  where not it.is_blank() and it.char_count() <= 40, "must have 1 to 40 characters"

pub type Kilowatts = Int where 0 <= it <= 10_000_000
pub type Customers = Int where 0 <= it <= 10_000
pub type Block = Int where 0 <= it <= 100

pub data Point { x: Block, y: Block }

// A source, or a section of line with the customers who hang on it. `demand_kw` is what those
// customers draw, and `capacity_kw` is the most that it can carry for them and everyone beyond.
pub data Place {
  name: Name,
  at: Point,
  is_source: Bool,
  capacity_kw: Kilowatts,
  customers: Customers = 0,
  demand_kw: Kilowatts = 0,
}

// A fuse opens by itself when there's a break beyond it. A spare connection is normally open.
pub type SwitchKind = manual | fuse | spare

// Power can cross a closed switch in either direction.
pub data Switch { name: Name, from: PlaceId, to: PlaceId, kind: SwitchKind }

pub fn Switch.joins(self, a: PlaceId, b: PlaceId) -> Bool {
  (@from == a and @to == b) or (@from == b and @to == a)
}

pub data Network { places: List<Place>, switches: List<Switch> }
  where every switch in switches { switch.from < places.size and switch.to < places.size }

pub fn Network.sources(self) -> List<PlaceId> {
  claim every id: PlaceId { result.has(id) == (@places.get(id)?.is_source == true) }

  @place_ids().filter(id => @places[id].is_source)
}

pub fn Network.sections(self) -> List<PlaceId> {
  claim every id: PlaceId { result.has(id) == (@places.get(id)?.is_source == false) }

  @place_ids().filter(id => not @places[id].is_source)
}

fn Network.place_ids(self) -> List<PlaceId> { List<PlaceId>.filled_by(@places.size, id => id) }

// For each place, lists those that share a switch with it. Two switches may join the same pair.
pub fn Network.neighbors(self) -> List<List<PlaceId>> {
  var neighbors = List.filled(@places.size, List<PlaceId>())
  for switch in @switches {
    neighbors[switch.from].push_unique(switch.to)
    neighbors[switch.to].push_unique(switch.from)
  }

  neighbors
}

pub fn Network.find_section(self, name: Str) -> PlaceId? {
  @places.find_where(place => not place.is_source and place.name == name)
}

pub fn Network.find_switch(self, name: Str) -> SwitchId? {
  @switches.find_where(switch => switch.name == name)
}
