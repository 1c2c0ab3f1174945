// The work of finding a plan shouldn't depend on how far off the problem's other ticks are.

import overlap { OutsideEvent, Problem }
import ./samples { watch }

test "an outside event on the next day doesn't hold up a plan of two short steps" {
  problem = Problem {
    actions: [watch("a", 5), watch("b", 5)],
    outside_events: [5, 86_400].map(at => OutsideEvent { at, removes: ["lit"] }),
    goal: ["a done", "b done"],
  }

  expect overlap.find_plan(problem, max_states: 1000).finish == 17
}
