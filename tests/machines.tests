// A machine with more work than there's time for should be noticed without a search.

import overlap { Action, Endpoint, OutsideEvent, Problem }
import random
import ../bench/actions { job }
import ./helpers/rewording { jumbled }
import ./helpers/samples { workshop }

test "a machine with too many jobs for the deadline is noticed" {
  set_time_limit(120s)
  expect overlap.find_plan(workshop(13, 1, 100)) fails :impossible
  expect overlap.find_plan(workshop(30, 1, 328)) fails :impossible
  expect overlap.find_plan(workshop(30, 1, 329)).finish == 329
}

test "jobs may overlap if something else frees the machine" {
  var problem = workshop(2, 1, 12)
  problem.outside_events.push(OutsideEvent { at: 1, adds: ["machine 0 free"] })
  expect overlap.find_plan(problem).steps.map(step => (step.start, step.end)) == [(0, 10), (2, 12)]
}

test "a job needn't fit if there's another way to get its result" {
  var problem = workshop(13, 1, 131)
  problem.actions.push(Action {
    name: "buy in",
    duration: 10,
    at_end: Endpoint { adds: ["done 0"] },
  })

  expect overlap.find_plan(problem).finish == 131
}

test "the jobs that have to run are ruled out at once just when they don't fit" (seed: u64) {
  set_time_limit(120s)
  var rng = random.new(seed), problem = workshop(rng.between(2, 40), 1), busy_until = -1
  for i, edit action in problem.actions {
    action.duration = rng.between(1, 1 << rng.between(1, 50))
    if rng.chance(0.3) { action.at_start.adds.push("begun {i}") }
    problem.goal.extend(action.at_start.adds)
    busy_until += action.duration + 1
  }

  // This job's result is there from the start, and the chore doesn't need the machine.
  problem.actions.push(Action {
    name: "restock",
    duration: 1,
    at_start: Endpoint { needs: ["machine 0 free"], removes: ["machine 0 free"] },
    at_end: Endpoint { adds: ["machine 0 free", "stocked"] },
  })

  problem.actions.push(job("chore", busy_until - 1))
  problem.initial.push("stocked")
  problem.goal.extend(["stocked", "chore done"])
  problem = jumbled(problem, edit rng)

  late = Problem { ..problem, deadline: busy_until - 1 }
  expect overlap.find_plan(late, max_states: 0) fails :impossible
  expect overlap.find_plan(Problem { ..problem, deadline: busy_until }).finish == busy_until
}

test "that holds however many jobs there are, and however long" {
  var problem = workshop(2000, 1, 11 * 2000 - 2)
  expect overlap.find_plan(problem, max_states: 0) fails :impossible

  problem.deadline = none
  for edit action in problem.actions { action.duration = overlap.max_tick }
  expect overlap.find_plan(problem, max_states: 0) fails :impossible
}

test "jobs that overfill their window are ruled out at once, whatever the others' windows are" {
  var problem = workshop(30, 1)
  for edit action in problem.actions[..5] { action.earliest_start = 1000 }
  for i, edit action in problem.actions[10..] {
    action.earliest_start = 100 + i
    action.due = 300 + i
  }

  expect overlap.find_plan(problem).finish == 1054

  problem.actions[29].due = 318
  expect overlap.find_plan(problem, max_states: 0) fails :impossible
}

test "the bound counts a machine's work from when its jobs can start" {
  var problem = workshop(30, 1)
  for edit action in problem.actions[10..] { action.earliest_start = 200 }

  best = overlap.find_shortest_plan(problem, max_states: 100)
  expect best.is_shortest() and best.bound == 419
  expect overlap.find_plan(Problem { ..problem, deadline: 418 }, max_states: 0) fails :impossible
}
