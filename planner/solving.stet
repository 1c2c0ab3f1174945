// Plans a task as a whole, by searching for a sequence of events and then giving them times.

import ../replaying { Run }
import ./budgets { Budget, NoPlan }
import ./numbering { EventId, Task }
import ./scheduling { Schedule }
import ./search
import ./trimming

pub fn solve(task: Task, edit budget: Budget) -> List<Run> fails NoPlan {
  runs_of(task, search.find_sequence(task, edit budget))
}

// Returns none if the task isn't easy.
pub fn try_briefly(task: Task, edit budget: Budget) -> List<Run>? fails NoPlan {
  runs_of(task, try search.try_briefly(task, edit budget))
}

// Returns none if there's no plan, or if it takes more than this many states to find.
pub fn try_within(task: Task, states: Size, edit budget: Budget) -> List<Run>? {
  found = budget.lend(states, (edit loan) => search.find_sequence(task, edit loan)) catch _ { none }
  runs_of(task, try found)
}

fn runs_of(task: Task, take sequence: List<EventId>) -> List<Run> {
  Schedule.new(task, trimming.trim(task, sequence)).earliest_runs(task)
}
