// Work that has nothing to do with the rest shouldn't make the rest any harder to plan.

import overlap { OutsideEvent, Problem }
import ./samples { job }

// Adds twelve short jobs to the goal.
fn with_chores(take problem: Problem) -> Problem {
  for i in 0..12 {
    problem.actions.push(job("chore {i}", 1))
    problem.goal.push("chore {i} done")
  }

  problem
}

test "chores don't hide that a job has to start a little later" {
  // If it started at once, it would end at the tick of the second event, which interferes.
  problem = Problem {
    initial: ["power"],
    actions: [job("weld", 5, ["power"])],
    outside_events: [
      OutsideEvent { at: 1, adds: ["power"] },
      OutsideEvent { at: 5, adds: ["power"] },
      OutsideEvent { at: 8, removes: ["power"] },
    ],
    goal: ["weld done"],
  }

  expect overlap.find_plan(with_chores(problem), max_states: 1000).finish == 7
}
