// Takes a valid problem through the planner's stages, to the runs of a plan.

import ../problems { Problem }
import ../replaying { Flaw, Run }
import ./numbering { EventId, Task }
import ./scheduling { Schedule }
import ./search { Budget, NoPlan }
import ./splitting { Split }
import ./trimming

// A search tries every mix of unrelated work before it takes back a mistake, so separate parts are
// best planned separately. But each part then has to wait through the outside events by itself, so
// we first see whether the whole is easy.
pub fn find_runs(problem: Problem, max_states: Size?) -> List<Run> fails NoPlan {
  var budget = Budget { limit: max_states }
  task = Task.new(problem)
  split = Split.new(problem)
  if split.groups.size > 1 {
    if search.try_briefly(task, edit budget) is some(sequence) { return runs_of(task, sequence) }

    var runs = List<Run>()
    for group in split.groups {
      part = Task.new(split.part_for(problem, group))
      runs.append(runs_of(part, search.find_sequence(part, edit budget)))
    }

    if reach_goal_together(problem, runs) { return runs }
  }

  runs_of(task, search.find_sequence(task, edit budget))
}

fn runs_of(task: Task, take sequence: List<EventId>) -> List<Run> {
  Schedule.new(task, trimming.trim(task, sequence)).earliest_runs(task)
}

// An outside event may undo one part's share of the goal before another part is done.
fn reach_goal_together(problem: Problem, runs: [Run]) -> Bool {
  _ = replaying.replay(problem, runs) catch reason {
    if reason is Flaw(:goal_not_reached) { return false }
    panic("each part's plan keeps the rules, whatever the others do")
  }

  true
}
