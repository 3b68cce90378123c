// A drill as it's played. This has no clock of its own, and is told what minute it is.
part saved_game, timeline, upgrade/old_rule

import server/store
import ./crew { Assignment, Crew, Job, Task, patrol_minutes, sections_held_by, switching_minutes }
import ./grid { Grid, Hazard }
import ./history { Command, History }
import ./network { Name, PlaceId, Point, SwitchId }
import ./switchboard { Switchboard }

const max_jobs = 2000

// A position in a Game's list of crews.
pub type CrewId = Size

pub type Refusal = not_isolated | no_break_found | unsafe(Hazard)

// A job is `dropped` when one that was ahead of it is refused.
pub type Outcome =
  | done
  | found_break
  | found_nothing
  | blew_fuse
  | refused(Refusal)
  | dropped
  | canceled

// How a job ended.
pub data Report { minute: Size, crew: CrewId, job: Job, outcome: Outcome }

pub type OrderError = game_over | too_many_jobs | no_such_job

// `minute` is the time since the storm, and `dark_minutes` is the total that customers have spent
// without power. A game has no `history` if it began before the debrief was added, on the first or
// second of the versions that README.md lists.
pub type Game {
  pub readonly grid: Grid,
  pub readonly crews: List<Crew>,
  pub readonly calls: Switchboard = Switchboard(),
  pub readonly reports: List<Report> = [],
  pub readonly minute: Size = 0,
  pub readonly dark_minutes: Size = 0,
  job_count: Size = 0,
  pub readonly history: History? = none,
}
  // A section that a crew holds has an open switch on every path to a source, from the first minute
  // to the last.
  claim every crew in @crews {
    if crew.held_section() is some(section) { @grid.is_behind_open_switches(section) }
  }

  // Nobody repairs a live line, whatever `held_section` and `is_behind_open_switches` may say.
  claim every crew in @crews {
    if crew.current
        is some(Assignment { stage: :working, job: Job { task: :repair(section), .. }, .. }) {
      @grid.circuit.feeds.get(section) is some(:dead)
    }
  }

  // The history accounts for the whole total, and for each minute of each crew.
  claim if @history is some(history) {
    history.adds_up(@grid.circuit.network, @minute, @dark_minutes)
  }

  // Only the passing of time changes the total.
  claim every method except [advance_to, play_until, wait_until] {
    @minute == old @minute and @dark_minutes == old @dark_minutes
  }

  // Only a crew's work changes the grid.
  claim every method except [advance_to, play_until, act_if_due, carry_out] {
    identical(@grid, old @grid)
  }

pub fn Game.new(take grid: Grid, crews: [(Name, Point)]) -> Game {
  history = History(grid.circuit.network.places.size, crews)
  Game { grid, crews: crews.map(((name, at)) => Crew { name, at }), history }
}

pub fn Game.find_crew(self, name: Str) -> CrewId? { @crews.find_where(crew => crew.name == name) }

// Whether the two games differ only in breaks that are still hidden.
pub spec fn Game.looks_like(self, other: Game) -> Bool {
  Game { grid, crews, calls, reports, minute, dark_minutes, job_count, history } = other
  @grid.looks_like(grid)
    and identical(@calls, calls)
    and @crews == crews
    and @reports == reports
    and @minute == minute
    and @dark_minutes == dark_minutes
    and @job_count == job_count
    and identical(@history, history)
}

// ## Orders

// Adds a job to the end of a crew's queue, and returns its id. Whether it's safe is decided on
// site, since the grid may change before the crew gets there.
pub fn Game.order(edit self, crew: CrewId, task: Task) -> Size {
  claim if (old self).is_over() {
    fails :game_over
  } else if old @job_count >= max_jobs {
    fails :too_many_jobs
  } else {
    succeeds and result == old @job_count + 1
  }

  if @grid.is_restored() { fail OrderError.game_over }
  if @job_count >= max_jobs { fail OrderError.too_many_jobs }

  @obey(:order(crew, task))
  @job_count
}

// Finds a job that hasn't ended, and the crew that has it.
pub fn Game.find_job(self, id: Int) -> (CrewId, Job)? { find_job_among(@crews, id) }

// This takes only the crews, so that a proof can see that it doesn't depend on the breaks.
fn find_job_among(crews: [Crew], id: Int) -> (CrewId, Job)? {
  for crew_id, crew in crews {
    if crew.current is some(current) and current.job.id == id { return (crew_id, current.job) }
    if crew.queue.first_where(job => job.id == id) is some(job) { return (crew_id, job) }
  }

  none
}

// Calls a job off. Any travel or work that it had under way is lost, and a held section is
// released.
pub fn Game.cancel(edit self, id: Int) {
  claim if (old self).is_over() {
    fails :game_over
  } else if (old self).find_job(id) is none {
    fails :no_such_job
  } else {
    succeeds
  }

  if @grid.is_restored() { fail OrderError.game_over }
  (crew, job) = @find_job(id) else fail OrderError.no_such_job
  @obey(:cancel(crew, job))
}

// Every command takes effect here, so that none is missing from the history.
fn Game.obey(edit self, command: Command) {
  if edit @history is some(history) { history.note(@minute, command) }

  match command {
    :order(crew, task) => {
      @job_count += 1
      @crews[crew].queue.push(Job { id: @job_count, task })
      if @crews[crew].current is none { @crews[crew].move_on(@grid.circuit.network, @minute) }
    }
    :cancel(crew, job) if @crews[crew].current?.job == job => @end_job(crew, job, :canceled)
    :cancel(crew, job) => {
      @crews[crew].queue.retain(queued => queued != job)
      @report(crew, job, :canceled)
    }
  }
}

// ## Time

// Plays up to that minute, or until the town is restored, which ends the game.
pub fn Game.advance_to(edit self, minute: Size) {
  claim @minute >= old @minute and @dark_minutes >= old @dark_minutes
  claim @minute == max(minute, old @minute) or @grid.is_restored()
  claim @minute <= max(minute, old @minute)

  // It reaches the same state as going minute by minute does, and each of those minutes adds
  // exactly its dark customers to the total.
  claim (old self).as_of(minute) is some(slow) and @is_in_step_with(slow)
  claim @dark_minutes == old @dark_minutes + (old self).dark_minutes_until(minute)
  claim @has_played_on_from(old self)

  spec start = self
  while @minute < minute and not @grid.is_restored() {
    invariant start.minute <= @minute <= max(minute, start.minute)
    invariant start.as_of(@minute) is some(slow)
      and @is_in_step_with(slow)
      and (@minute == minute or identical(self, slow))
    invariant @dark_minutes == start.dark_minutes + start.dark_minutes_until(@minute)

    stop = @next_stop(minute)
    proof quiet_minutes(start, self, @minute, stop - 1)
    prove stop <= @minute
      or start.dark_minutes_until(stop)
        == start.dark_minutes_until(@minute)
          + (stop - @minute) * @grid.circuit.customers_without_power()
    @play_until(stop)
  }

  proof quiet_minutes(start, self, @minute, minute)
}

// The next minute in which a crew is due, or `limit` if that comes first.
fn Game.next_stop(self, limit: Size) -> Size {
  next_due = @crews.filter_map(crew => crew.current?.until).min() else limit
  min(next_due, limit)
}

// Waits for that minute, and then has the crews that are due act, in the town's order.
fn Game.play_until(edit self, minute: Size) {
  require minute > @minute
  claim @minute == minute
  claim @dark_minutes
    == old @dark_minutes + (minute - old @minute) * (old @grid).circuit.customers_without_power()
  claim (old self).has_crew_due_by(minute) or @is_in_step_with(old self)
  claim @follows_from_work(old self, minute)

  @wait_until(minute)
  for crew in 0..@crews.size {
    invariant @follows_from_work(old self, minute) and @minute == minute
    invariant @crews.size == old @crews.size
      and every later in crew..@crews.size { @crews[later] == (old @crews)[later] }

    @act_if_due(crew)
  }
}

// Since `earlier`, no section has been revealed or mended unless a crew was on site for just that,
// and had done the work by that minute.
spec fn Game.follows_from_work(self, earlier: Game, minute: Int) -> Bool {
  every section: PlaceId {
    (@grid.is_patrolled(section) == earlier.grid.is_patrolled(section)
        or any crew in earlier.crews { crew.finishes(:patrol(section), minute) })
      and (@grid.is_broken(section) == earlier.grid.is_broken(section)
        or any crew in earlier.crews { crew.finishes(:repair(section), minute) })
  }
}

// Passes minutes in which the grid doesn't change.
fn Game.wait_until(edit self, minute: Size) {
  require minute > @minute

  // Each dark customer adds exactly one to the total per minute.
  claim @dark_minutes == old @dark_minutes + (minute - old @minute) * @grid.circuit.dark_customers()
  claim @minute == minute and identical(@grid, old @grid)

  @calls.take_calls(@grid, @minute, minute)
  if edit @history is some(history) { history.pass_minutes(@grid.circuit, @crews, @minute, minute) }
  @dark_minutes += (minute - @minute) * @grid.circuit.dark_customers()
  @minute = minute
}

// The game as it stood in that minute, once the crews had acted and before any command was given.
// It's played again from the storm, so it knows nothing of what came later.
pub fn Game.rewound_to(self, minute: Size) -> Game {
  require minute <= @minute
  claim result.minute == minute or (result.minute < minute and result.is_over())

  history = @history else panic("only a game with a history is rewound")
  var game = Game(@grid.just_after_the_storm(), history.depots)
  for given in history.commands {
    if given.minute >= minute { break }
    game.advance_to(given.minute)
    game.obey(given.command)
  }

  game.advance_to(minute)
  game
}

// ## Work

fn Game.act_if_due(edit self, crew: CrewId) {
  claim every section: PlaceId {
    @grid.is_patrolled(section) == (old @grid).is_patrolled(section)
      or (old @crews)[crew].finishes(:patrol(section), @minute)
  }

  claim every section: PlaceId {
    @grid.is_broken(section) == (old @grid).is_broken(section)
      or (old @crews)[crew].finishes(:repair(section), @minute)
  }

  claim @crews.size == old @crews.size
    and every id, other in @crews { id == crew or other == (old @crews)[id] }

  current = @crews[crew].current else return
  if current.until > @minute { return }

  {
    match current.stage {
      :traveling => @arrive(crew, current.job)
      :working => @end_job(crew, current.job, @carry_out(current.job.task))
    }
  } catch refusal {
    @end_job(crew, current.job, :refused(refusal))
  }
}

// Starts work on the site, or fails with a Refusal.
fn Game.arrive(edit self, crew: CrewId, job: Job) {
  @crews[crew].at = job.task.site(@grid.circuit.network)
  minutes = match job.task {
    :patrol(_) => patrol_minutes
    :open(_) | :close(_) => switching_minutes
    :repair(section) => @permit_repair(section)
  }

  @crews[crew].current = Assignment { job, stage: :working, until: @minute + minutes }
}

// Returns how long a repair will take, or fails with the reason why it can't begin.
fn Game.permit_repair(self, section: PlaceId) -> Int {
  // The answer depends only on what the board shows, and a repair that's safe always begins.
  claim if not @grid.is_isolated(section) {
    fails :not_isolated
  } else if any crew in @crews { crew.held_section() == section } {
    fails :unsafe(:held(section))
  } else if @grid.finding(section) is :broken(needed) {
    succeeds and result == needed
  } else {
    fails :no_break_found
  }

  if not @grid.is_isolated(section) { fail Refusal.not_isolated }
  if @held_sections().has(section) { fail Refusal.unsafe(:held(section)) }

  // A break that no patrol has found gets the same answer as no break, or this would reveal it.
  :broken(minutes) = @grid.finding(section) else fail Refusal.no_break_found
  minutes
}

// Makes the change that a task's work ends with, or fails with a Refusal.
fn Game.carry_out(edit self, task: Task) -> Outcome {
  claim every section: PlaceId {
    @grid.is_patrolled(section) == (task == :patrol(section) or (old @grid).is_patrolled(section))
  }

  claim every section: PlaceId {
    @grid.is_broken(section) == (task != :repair(section) and (old @grid).is_broken(section))
  }

  match task {
    :patrol(section) => {
      @grid.patrol(section)
      return if @grid.finding(section) is :broken(_) { :found_break } else { :found_nothing }
    }
    :close(switch) => {
      stayed_on = @grid.close(switch, @held_sections()) catch hazard { fail Refusal.unsafe(hazard) }
      if not stayed_on { return :blew_fuse }
    }
    :open(switch) => @grid.open(switch)
    :repair(section) => @grid.repair(section)
  }

  :done
}

fn Game.end_job(edit self, crew: CrewId, job: Job, outcome: Outcome) {
  @report(crew, job, outcome)

  // The switching and repairs that come next may have counted on this step. Patrols are harmless.
  if outcome is :refused(_) {
    for later in @crews[crew].queue.filter(queued => queued.task is not :patrol(_)) {
      @report(crew, later, :dropped)
    }

    @crews[crew].queue.retain(queued => queued.task is :patrol(_))
  }

  @crews[crew].move_on(@grid.circuit.network, @minute)
}

fn Game.report(edit self, crew: CrewId, job: Job, outcome: Outcome) {
  @reports.push(Report { minute: @minute, crew, job, outcome })
}

fn Game.held_sections(self) -> List<PlaceId> { sections_held_by(@crews) }
