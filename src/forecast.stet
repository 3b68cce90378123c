// When a crew's jobs should end, if they all go ahead. This is given the findings and not the grid,
// so a time can't tell of a break that's still hidden.
import ./crew { Crew, Task, patrol_minutes, switching_minutes, travel_minutes }
import ./grid { Finding }
import ./network { Network }

// `ends` has a minute for the current job and then for each queued one. It stops at the first job
// that has no time to give, and then there's no `free_at`.
pub data Forecast { ends: List<Int> = [], free_at: Int? = none }

// `findings` has an item for each place.
pub fn forecast_for(crew: Crew, network: Network, findings: [Finding], minute: Int) -> Forecast {
  current = crew.current else return Forecast { free_at: minute }
  var end: Int = current.until
  if current.stage is :traveling {
    end += work_minutes(current.job.task, findings) else return Forecast {}
  }

  var ends: List<Int> = [end], from = current.job.task.site(network)
  for job in crew.queue {
    work = work_minutes(job.task, findings) else return Forecast { ends }
    site = job.task.site(network)
    end += travel_minutes(from, site) + work
    ends.push(end)
    from = site
  }

  Forecast { ends, free_at: end }
}

// A repair has a time only while its section has a break that a patrol has found.
fn work_minutes(task: Task, findings: [Finding]) -> Int? {
  match task {
    :patrol(_) => patrol_minutes
    :open(_) | :close(_) => switching_minutes
    :repair(section) => if findings[section] is :broken(minutes) { minutes } else { none }
  }
}
