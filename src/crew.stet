// A line crew, and the jobs that it drives to and works on, one after another.
import ./network { Name, Network, PlaceId, Point, SwitchId }

pub const patrol_minutes = 10
pub const switching_minutes = 5

pub type Task = patrol(PlaceId) | open(SwitchId) | close(SwitchId) | repair(PlaceId)

// Where the work is done. A switch stands halfway between the places that it joins.
pub fn Task.site(self, network: Network) -> Point {
  match self {
    :patrol(section) | :repair(section) => network.places[section].at
    :open(id) | :close(id) => {
      switch = network.switches[id]
      (a, b) = (network.places[switch.from].at, network.places[switch.to].at)
      Point { x: (a.x + b.x) / 2, y: (a.y + b.y) / 2 }
    }
  }
}

// It takes a minute to set out, and one for each block of streets.
pub fn travel_minutes(from: Point, to: Point) -> Int {
  1 + (to.x - from.x).abs() + (to.y - from.y).abs()
}

pub data Job { id: Size, task: Task }
pub type Stage = traveling | working

// The job that a crew is on. `until` is the minute at which this stage of it ends.
pub data Assignment { job: Job, stage: Stage, until: Size }

// `at` is the last place that the crew arrived at.
pub data Crew { name: Name, at: Point, current: Assignment? = none, queue: List<Job> = [] }

// A crew holds a section for as long as it's working on a repair there.
pub fn Crew.held_section(self) -> PlaceId? {
  current = try @current
  if current.stage is :working and current.job.task is :repair(section) { section } else { none }
}

pub fn sections_held_by(crews: [Crew]) -> List<PlaceId> {
  crews.filter_map(crew => crew.held_section())
}

// Whether the crew is on site for that task, and its work is done by that minute.
pub spec fn Crew.finishes(self, task: Task, minute: Int) -> Bool {
  @current is some(current)
    and current.stage is :working
    and current.job.task == task
    and current.until <= minute
}

// Leaves the current job, if there is one, and sets out for the next in the queue.
pub fn Crew.move_on(edit self, network: Network, minute: Size) {
  claim @held_section() is none

  @current = none
  if @queue.is_empty() { return }

  job = @queue.remove(0)
  until = minute + travel_minutes(@at, job.task.site(network))
  @current = Assignment { job, stage: :traveling, until }
}
