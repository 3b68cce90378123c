// Plays random orders on a random town, in both the real game and the model.
import random
import ./circuit
import ./crew { Task }
import ./game { Game }
import ./grid { Break, Grid }
import ./model { Model }
import ./network { Name, Network, Place, Point, Switch, SwitchId }

fn random_point(edit rng: random.Rng) -> Point { Point { x: rng.below(4), y: rng.below(4) } }

// Two sources and six sections, with three spare connections. Each line has little room to spare.
fn random_town(edit rng: random.Rng) -> Network {
  var places = List<Place>(), switches = List<Switch>()
  for id in 0..8 {
    places.push(Place {
      name: "place {id}",
      at: random_point(edit rng),
      is_source: id < 2,
      capacity_kw: 1000,
    })

    if id < 2 { continue }

    places[id].customers = rng.below(if rng.below(3) == 0 { 700 } else { 20 })
    places[id].demand_kw = rng.below(5)
    upstream = rng.below(id)
    (from, to) = if rng.below(2) == 0 { (upstream, id) } else { (id, upstream) }
    switches.push(Switch {
      name: "switch {id}",
      from,
      to,
      kind: if rng.below(3) == 0 { :fuse } else { :manual },
    })
  }

  for to in 5..8 {
    switches.push(Switch { name: "spare {to}", from: rng.below(to), to, kind: :spare })
  }

  ordinary_day = Model(Network { places, switches }, [], [])
  for id in 0..8 {
    places[id].capacity_kw = ordinary_day.load(id) + rng.below(8)
  }

  Network { places, switches }
}

// Orders that are mostly at random, but often enough go to a break, and may isolate it first.
fn random_tasks(edit rng: random.Rng, breaks: [Break], blown: [SwitchId]) -> List<Task> {
  (section, switch, broken) =
    (2 + rng.below(6), rng.below(9), breaks[rng.below(breaks.size)].section)
  match rng.below(10) {
    0 => [:patrol(section)]
    1 => [:repair(section)]
    2 | 3 => [:patrol(broken), :repair(broken)]
    4 => [:open(switch)]
    5 | 6 => blown.map(id => Task.open(id)) + [:patrol(broken), :repair(broken)]
    else => [:close(switch)]
  }
}

fn random_storm(edit rng: random.Rng) -> (Game, Model) {
  town = random_town(edit rng)
  breaks = [2 + rng.below(3), 5 + rng.below(3)].map(section => Break {
    section,
    repair_minutes: 1 + rng.below(40),
  })

  depots = List.filled_by(3, _ => random_point(edit rng))
  crews = List.filled_by(3, id => (Name("crew {id}"), depots[id]))
  (Game(Grid(circuit.normal(town), breaks), crews), Model(town, breaks, depots))
}

// The game that `play` begins with.
pub fn start(seed: u64) -> Game {
  var rng = random.new(seed)
  random_storm(edit rng).0
}

// Calls `check` after each round of orders and minutes, and returns the game as it ends.
pub fn play(seed: u64, check: fn(Game, Model)) -> Game {
  var rng = random.new(seed)
  var (game, model) = random_storm(edit rng)
  breaks = copy model.breaks
  for _ in 0..50 {
    if model.is_over() { break }

    crew = rng.below(3)
    jobs = model.crews[crew].jobs
    if rng.below(7) == 0 and not jobs.is_empty() {
      position = if rng.below(2) == 0 { 0 } else { rng.below(jobs.size) }
      game.cancel(jobs[position].id)
      model.cancel(crew, position)
    }

    for task in random_tasks(edit rng, breaks, model.blown.keys()) {
      expect game.order(crew, task) == model.order(crew, task)
    }

    minutes = rng.below(16)
    game.advance_to(game.minute + minutes)
    for _ in 0..minutes { model.tick() }
    check(game, model)
  }

  game
}
