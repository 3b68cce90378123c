// What each person in a drill may do.
import ./crew { Task }
import ./game { CrewId }

pub type Role = trainer | dispatcher | crew_leader(List<CrewId>)

// To `supervise` is to run the clock or skip ahead, choose the players, see the hidden breaks, set
// up a rematch or delete the drill.
pub type Action = look | supervise | order(CrewId, Task)

pub fn Role.may(self, action: Action) -> Bool {
  claim if self is :trainer or action is :look { result }
  claim if action is :supervise { result == (self is :trainer) }

  // A dispatcher may send any crew on a patrol, and a leader may send none.
  claim if action is :order(_, :patrol(_)) { result == (self is :trainer | :dispatcher) }

  // A leader may always send their own crews to switch or repair.
  claim if self is :crew_leader(crews) and action is :order(crew, task) and task is not :patrol(_) {
    result == crews.has(crew)
  }

  // Nobody but the trainer sends a crew to switch or repair unless they lead it.
  claim if result and action is :order(crew, task) and task is not :patrol(_) {
    self is :trainer or (self is :crew_leader(crews) and crews.has(crew))
  }

  match (self, action) {
    (:trainer, _) | (_, :look) => true
    (_, :supervise) => false
    (:dispatcher, :order(_, task)) => task is :patrol(_)
    (:crew_leader(crews), :order(crew, task)) => crews.has(crew) and task is not :patrol(_)
  }
}
