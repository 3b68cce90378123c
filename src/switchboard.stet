// Customers' calls, which are the dispatchers' only clue to where in an outage the breaks are.
import server/store
import ./grid { Grid }
import ./network { Customers, PlaceId }

// `wires_down` is the number of breaks on the caller's section and those next to it.
pub data Call { minute: Size, wires_down: Size }

// Each section calls once in each outage. `latest` has its most recent call.
pub type Switchboard {
  pub readonly latest: Map<PlaceId, Call> = Map(),
  dark_since: Map<PlaceId, Size> = Map(),
}

pub Switchboard is store.Row

pub fn Switchboard.new() -> Switchboard { Switchboard {} }

// The more customers a section has, the sooner one of them picks up the phone.
fn minutes_until_call(customers: Customers) -> Int {
  require customers > 0

  min(Int(600).ceil_div(customers), 60)
}

// Takes the calls that come after minute `from` and up to `to`, while the grid stays as it is.
pub fn Switchboard.take_calls(edit self, grid: Grid, from: Size, to: Size) {
  var callers = List<(PlaceId, Size)>()
  for section, place in grid.circuit.network.places {
    if place.customers == 0 or not grid.circuit.is_dark(section) {
      _ = @dark_since.swap_remove(section)
      continue
    }

    minute = @dark_since.get_or_insert(section, from) + minutes_until_call(place.customers)
    if from < minute <= to { callers.push((section, minute)) }
  }

  if callers.is_empty() { return }

  // Counting goes through the whole network, so it's done once for all of the callers.
  wires_down = grid.count_nearby_breaks()
  for (section, minute) in callers {
    @latest[section] = Call { minute, wires_down: wires_down[section] }
  }
}
