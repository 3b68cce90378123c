// Where a drill's total came from. Like the board, it's the same for every role, and has nothing
// that's still hidden.
import json { Json }
import ./game { Game }
import ./history { CurvePoint, History, Outages }
import ./network { Name, Place }

pub data Debrief {
  minute: Int,
  dark_minutes: Int,
  is_restored: Bool,
  curve: List<CurvePoint>,
  sections: List<SectionDebrief>,
}

pub Debrief is Json

// Returns none for a game that was begun before games kept a history.
pub fn debrief_of(game: Game) -> Debrief? {
  history = try game.history
  circuit = game.grid.circuit
  network = circuit.network
  Debrief {
    minute: game.minute,
    dark_minutes: game.dark_minutes,
    is_restored: game.grid.is_restored(),
    curve: history.curve_until(game.minute, circuit.dark_customers()),
    sections: network.sections()
      .map(id => section_debrief(network.places[id], history.outages[id])),
  }
}

pub data SectionDebrief {
  name: Name,
  minutes_out: Int,
  dark_minutes: Int,
  outages: Int,
  longest_outage: Int,
}

fn section_debrief(section: Place, outages: Outages) -> SectionDebrief {
  SectionDebrief {
    name: section.name,
    minutes_out: outages.minutes,
    dark_minutes: outages.minutes * section.customers,
    outages: outages.count,
    longest_outage: outages.longest,
  }
}
