// What a game remembers of its past, since the grid and the crews only show the present.
import server/store
import ./circuit { Circuit }
import ./crew { Crew, Job, Stage, Task }
import ./game { CrewId }
import ./network { Customers, Name, Network, Place, Point }

pub type Command = order(CrewId, Task) | cancel(CrewId, Job)

// A command that was accepted in that minute.
pub data Given { minute: Size, command: Command }

// From that minute on, that many customers were dark.
pub data CurvePoint { minute: Size, dark_customers: Size }

// A place's time without power. `present` is how long its latest outage has lasted, or 0 if it had
// power in the last minute.
pub data Outages {
  minutes: Size = 0,
  dark_minutes: Size = 0,
  count: Size = 0,
  longest: Size = 0,
  present: Size = 0,
}

// A crew's minutes, whatever came of its jobs.
pub data Timesheet { traveling: Size = 0, working: Size = 0, idle: Size = 0 }

// `outages` has an item for each place, and `timesheets` has one for each crew. The `curve` covers
// only the minutes that have passed. `depots` says where the crews began.
pub type History {
  pub readonly depots: List<(Name, Point)>,
  pub readonly commands: List<Given> = [],
  curve: List<CurvePoint> = [],
  pub readonly outages: List<Outages>,
  pub readonly timesheets: List<Timesheet>,
}

pub History is store.Row

pub fn History.new(place_count: Size, depots: [(Name, Point)]) -> History {
  History {
    depots: copy depots,
    outages: List.filled(place_count, Outages {}),
    timesheets: List.filled(depots.size, Timesheet {}),
  }
}

// Whether the sections' outages add up to that total, and each crew's minutes to that minute.
pub spec fn History.adds_up(self, network: Network, minute: Int, total: Int) -> Bool {
  @outages.size == network.places.size
    and (every id, outages in @outages { outages.fits(network.places[id]) })
    and @outages.sum(outages => outages.dark_minutes) == total
    and every sheet in @timesheets { sheet.traveling + sheet.working + sheet.idle == minute }
}

// A source is never out, so a debrief loses nothing by leaving it out.
pub spec fn Outages.fits(self, place: Place) -> Bool {
  @dark_minutes == @minutes * place.customers and (@minutes == 0 or not place.is_source)
}

pub fn History.note(edit self, minute: Size, command: Command) {
  @commands.push(Given { minute, command })
}

// Records the minutes from `from` until `to`, in which the circuit and the crews stay as they are.
// What comes and goes within a minute never gets here, so it doesn't count.
pub fn History.pass_minutes(edit self, circuit: Circuit, crews: [Crew], from: Size, to: Size) {
  require from < to, crews.size == @timesheets.size
  claim every total: Int {
    if (old self).adds_up(circuit.network, from, total) {
      @adds_up(circuit.network, to, total + (to - from) * circuit.customers_without_power())
    }
  }

  extend_curve(edit @curve, from, circuit.dark_customers())
  add_outages(edit @outages, circuit, to - from)
  for id, crew in crews {
    @timesheets[id] = @timesheets[id].after(to - from, crew.current?.stage)
  }
}

fn add_outages(edit outages: [Outages], circuit: Circuit, minutes: Size) {
  require outages.size == circuit.network.places.size
  claim outages.sum(it => it.dark_minutes)
    == (old outages).sum(it => it.dark_minutes) + minutes * circuit.customers_without_power()
  claim every id, place in circuit.network.places {
    if (old outages)[id].fits(place) { outages[id].fits(place) }
  }

  for id, place in circuit.network.places {
    invariant outages.sum(it => it.dark_minutes)
      == (old outages).sum(it => it.dark_minutes)
        + minutes * range_list(0, id).sum(done => if circuit.is_dark(done) {
          circuit.network.places[done].customers
        } else {
          0
        })

    if circuit.is_dark(id) {
      outages[id].go_on(minutes, place.customers)
    } else {
      outages[id].present = 0
    }
  }
}

// The curve, up to and including the present minute.
pub fn History.curve_until(self, minute: Size, dark_customers: Size) -> List<CurvePoint> {
  var curve = copy @curve
  extend_curve(edit curve, minute, dark_customers)
  curve
}

fn extend_curve(edit curve: List<CurvePoint>, minute: Size, dark_customers: Size) {
  if curve.last()?.dark_customers != dark_customers {
    curve.push(CurvePoint { minute, dark_customers })
  }
}

fn Outages.go_on(edit self, minutes: Size, customers: Customers) {
  if @present == 0 { @count += 1 }
  @present += minutes
  @longest = max(@longest, @present)
  @minutes += minutes
  @dark_minutes += minutes * customers
}

fn Timesheet.after(self, minutes: Size, stage: Stage?) -> Timesheet {
  match stage {
    some(:traveling) => Timesheet { ..self, traveling: @traveling + minutes }
    some(:working) => Timesheet { ..self, working: @working + minutes }
    none => Timesheet { ..self, idle: @idle + minutes }
  }
}
