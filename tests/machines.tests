// A machine with more work than there's time for should be noticed without a search.

import overlap { Action, Endpoint, OutsideEvent }
import ./samples { workshop }

test "a machine with too many jobs for the deadline is noticed" {
  set_time_limit(120s)
  expect overlap.find_plan(workshop(13, 1, 100)) fails :impossible
  expect overlap.find_plan(workshop(30, 1, 328)) fails :impossible
  expect overlap.find_plan(workshop(30, 1, 329)).finish == 329
}

test "jobs may overlap if something else frees the machine" {
  var problem = workshop(2, 1, 12)
  problem.outside_events.push(OutsideEvent { at: 1, adds: ["machine 0 free"] })
  expect overlap.find_plan(problem).steps.map(step => (step.start, step.end)) == [(0, 10), (2, 12)]
}

test "a job needn't fit if there's another way to get its result" {
  var problem = workshop(13, 1, 131)
  problem.actions.push(Action {
    name: "buy in",
    duration: 10,
    at_end: Endpoint { adds: ["done 0"] },
  })

  expect overlap.find_plan(problem).finish == 131
}
