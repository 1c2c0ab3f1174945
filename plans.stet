// What the planner returns.

import ./planner/network
import ./problems { InvalidProblem, Problem, Tick }
import ./replaying { Flaw, Run }

pub data Step {
  action: Text,
  start: Tick,
  end: Tick,
  // How many ticks late this step can start, if no other step moves.
  free_slack: Tick,
  // How many ticks late it can start, if the others may be put off too, as by `Plan.runs`.
  total_slack: Tick,
}

pub data Plan {
  // In order of their starts.
  steps: List<Step>,
  // The first tick at which every step has ended and the goal holds.
  finish: Tick,
}

// Returns the steps in the form that `replay` takes. Each is put off by `delay` ticks, or by its
// total slack if that's less, so they work whatever the delay is.
pub fn Plan.runs(self, delay: Tick = 0) -> List<Run> {
  @steps.map(step => Run { action: step.action, start: step.start + min(delay, step.total_slack) })
}

// Checks the runs, and gives each its slack.
pub fn plan_of(problem: Problem, runs: [Run]) -> Plan fails InvalidProblem | Flaw {
  finish = replaying.replay(problem, runs)
  spans = replaying.spans_of(problem.actions, runs)
  leeway = replaying.leeway_of(problem, runs, problem.horizon(finish))
  free = network.free_slacks(List.filled(runs.size, 0), leeway.ceilings, leeway.links)
  total = network.latest(leeway.ceilings, leeway.links)
    else panic("runs that are on time respect the links")

  steps = List.filled_by(runs.size, i => Step {
    action: runs[i].action,
    start: runs[i].start,
    end: spans[i].end(),
    free_slack: free[i],
    total_slack: total[i],
  })

  Plan { steps, finish }
}
