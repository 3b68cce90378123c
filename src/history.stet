// What a game remembers of its past, since the grid and the crews only show the present.
import server/store
import ./circuit { Circuit }
import ./crew { Crew, Job, Stage, Task }
import ./game { CrewId }
import ./network { Name, Point }

pub type Command = order(CrewId, Task) | cancel(CrewId, Job)

// A command that was accepted in that minute.
pub data Given { minute: Size, command: Command }

// From that minute on, that many customers were dark.
pub data CurvePoint { minute: Size, dark_customers: Size }

// A place's time without power. `present` is how long its latest outage has lasted, or 0 if it had
// power in the last minute.
pub data Outages { minutes: Size = 0, count: Size = 0, longest: Size = 0, present: Size = 0 }

// A crew's minutes, whatever came of its jobs.
pub data Timesheet { traveling: Size = 0, working: Size = 0, idle: Size = 0 }

// `outages` has an item for each place, and `timesheets` has one for each crew. The `curve` covers
// only the minutes that have passed. `depots` says where the crews began.
pub type History {
  pub readonly depots: List<(Name, Point)>,
  pub readonly commands: List<Given> = [],
  curve: List<CurvePoint> = [],
  pub readonly outages: List<Outages>,
  pub readonly timesheets: List<Timesheet>,
}

pub History is store.Row

pub fn History.new(place_count: Size, depots: [(Name, Point)]) -> History {
  History {
    depots: copy depots,
    outages: List.filled(place_count, Outages {}),
    timesheets: List.filled(depots.size, Timesheet {}),
  }
}

pub fn History.note(edit self, minute: Size, command: Command) {
  @commands.push(Given { minute, command })
}

// Records the minutes from `from` until `to`, in which the circuit and the crews stay as they are.
// What comes and goes within a minute never gets here, so it doesn't count.
pub fn History.pass_minutes(edit self, circuit: Circuit, crews: [Crew], from: Size, to: Size) {
  require from < to

  extend_curve(edit @curve, from, circuit.dark_customers())
  for place in 0..@outages.size {
    @outages[place] = @outages[place].after(to - from, circuit.is_dark(place))
  }

  for id, crew in crews {
    @timesheets[id] = @timesheets[id].after(to - from, crew.current?.stage)
  }
}

// The curve, up to and including the present minute.
pub fn History.curve_until(self, minute: Size, dark_customers: Size) -> List<CurvePoint> {
  var curve = copy @curve
  extend_curve(edit curve, minute, dark_customers)
  curve
}

fn extend_curve(edit curve: List<CurvePoint>, minute: Size, dark_customers: Size) {
  if curve.last()?.dark_customers != dark_customers {
    curve.push(CurvePoint { minute, dark_customers })
  }
}

fn Outages.after(self, minutes: Size, is_dark: Bool) -> Outages {
  if not is_dark { return Outages { ..self, present: 0 } }

  present = @present + minutes
  Outages {
    minutes: @minutes + minutes,
    count: if @present == 0 { @count + 1 } else { @count },
    longest: max(@longest, present),
    present,
  }
}

fn Timesheet.after(self, minutes: Size, stage: Stage?) -> Timesheet {
  match stage {
    some(:traveling) => Timesheet { ..self, traveling: @traveling + minutes }
    some(:working) => Timesheet { ..self, working: @working + minutes }
    none => Timesheet { ..self, idle: @idle + minutes }
  }
}
