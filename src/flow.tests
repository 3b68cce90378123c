import ./network { Kilowatts, Place, Point, Switch }

// The places that draw nothing are sources.
fn network_of(demands: [Kilowatts], ends: [(PlaceId, PlaceId)]) -> Network {
  Network {
    places: demands.map(demand_kw => Place {
      name: "place",
      at: Point { x: 0, y: 0 },
      is_source: demand_kw == 0,
      capacity_kw: 0,
      demand_kw,
    }),
    switches: ends.map(((from, to)) => Switch { name: "switch", from, to, kind: :manual }),
  }
}

// Sources 0 and 4 are at the ends of the line 0, 1, 2, 4, and 3 is a branch from 1.
const two_sources = network_of([0, 1, 10, 100, 0], [(0, 1), (1, 2), (1, 3), (2, 4)])

fn loads_with(closed: [Bool]) -> List<Size> {
  loads_for(two_sources, trace_feeds(two_sources, closed))
}

test "a line carries its own demand and all that's beyond it, from either side" {
  expect loads_with([true, true, true, false]) == [111, 111, 10, 100, 0]
  expect loads_with([false, true, true, true]) == [0, 101, 111, 100, 111]
}

test "power stops at an open switch" {
  feeds = trace_feeds(two_sources, [false, false, true, true])
  expect feeds.map(feed => feed.is_live()) == [true, false, true, false, true]
  expect loads_for(two_sources, feeds) == [0, 0, 10, 0, 10]
}

test "two sources that are joined aren't radial" {
  closed = [true, each(true, false), true, true]
  expect is_radial(two_sources, closed, trace_feeds(two_sources, closed)) == not closed[1]
}

test "a loop is only radial while it's dead" {
  ring = network_of([0, 1, 1, 1], [(0, 1), (1, 2), (2, 3), (3, 1)])
  closed = [each(true, false), true, true, true]
  expect is_radial(ring, closed, trace_feeds(ring, closed)) == not closed[0]
}
