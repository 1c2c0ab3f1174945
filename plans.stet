// What the planner returns.

import ./problems { Tick }
import ./replaying { Run }

pub data Step { action: Text, start: Tick, end: Tick }

pub data Plan {
  // In order of their starts.
  steps: List<Step>,
  // The first tick at which every step has ended and the goal holds.
  finish: Tick,
}

// Returns the steps in the form that `replay` takes.
pub fn Plan.runs(self) -> List<Run> {
  @steps.map(step => Run { action: step.action, start: step.start })
}
