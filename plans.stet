// What the planner returns.

import ./problems { Tick }
import ./replaying { Run }

pub data Step {
  action: Text,
  start: Tick,
  end: Tick,
  // How many ticks late this step can start, if no other step moves.
  free_slack: Tick,
  // How many ticks late it can start, if the others may be put off too, as by `Plan.runs`.
  total_slack: Tick,
}

pub data Plan {
  // In order of their starts.
  steps: List<Step>,
  // The first tick at which every step has ended and the goal holds.
  finish: Tick,
}

// Returns the steps in the form that `replay` takes. Each is put off by `delay` ticks, or by its
// total slack if that's less, so they work whatever the delay is.
pub fn Plan.runs(self, delay: Tick = 0) -> List<Run> {
  @steps.map(step => Run { action: step.action, start: step.start + min(delay, step.total_slack) })
}
