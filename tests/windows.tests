// Examples of actions that have an earliest start or a due tick.

import overlap { Action, Endpoint, Plan, Problem, Run, Tick, max_tick }
import ./samples { holder, two_ways }

fn summary(plan: Plan) -> Text {
  steps = plan.steps.map(step => "{step.action} {step.start}-{step.end}")
  "{steps.join(", ")}, done at {plan.finish}"
}

fn shortest(problem: Problem) -> Text {
  best = overlap.find_shortest_plan(problem)
  expect best.bound == best.plan.finish
  summary(best.plan)
}

// Both planning calls have to give this answer.
fn planned(problem: Problem) -> Text {
  plan = overlap.find_plan(problem) catch :impossible {
    expect overlap.find_shortest_plan(problem) fails :impossible
    return "no plan"
  }

  expect shortest(problem) == summary(plan)
  summary(plan)
}

fn cutting(earliest_start: Tick) -> Problem {
  at_end = Endpoint { adds: ["piece"] }
  Problem {
    actions: [Action { name: "cut", duration: 5, at_end, earliest_start }],
    goal: ["piece"],
  }
}

fn cuts_at(starts: [Tick]) -> List<Run> { starts.map(start => Run { action: "cut", start }) }

test "a job waits for its earliest start, and the deadline still holds" {
  expect planned(Problem { ..cutting(10), deadline: each(none, 15) }) == "cut 10-15, done at 15"
  expect planned(Problem { ..cutting(10), deadline: 14 }) == "no plan"
}

test "an earliest start may be at the end of time" {
  expect planned(cutting(max_tick - 5)) == "cut {max_tick - 5}-{max_tick}, done at {max_tick}"
  expect planned(cutting(each(max_tick - 4, max_tick))) == "no plan"
}

test "a pour that has to wait puts off its hold" {
  pour = Action {
    name: "pour",
    duration: 5,
    at_start: Endpoint { needs: ["tank empty"], removes: ["tank empty"] },
    throughout: ["valve open", "water on"],
    at_end: Endpoint { adds: ["tank full"] },
    earliest_start: 11,
  }

  problem = Problem {
    initial: ["tank empty", "water on"],
    actions: [holder("hold valve", 8, "valve open"), pour],
    goal: ["tank full"],
  }

  expect planned(problem) == "hold valve 9-17, pour 11-16, done at 17"
}

test "the shortest plan waits for the quick way only if that's worth it" {
  var problem = two_ways(100)
  problem.actions[2].earliest_start = 50
  expect shortest(problem) == "prepare 0-1, rush 50-51, done at 51"

  problem.actions[2].earliest_start = each(200, max_tick - 1, max_tick)
  expect shortest(problem) == "slow 0-100, done at 100"
}

test "replay rejects a run that starts too early" {
  expect overlap.replay(cutting(10), cuts_at([10])) == 15
  expect overlap.replay(cutting(10), cuts_at([15, 9])) fails :starts_too_early(Run {
    action: "cut",
    start: 9,
  })

  expect "{overlap.Flaw.starts_too_early(Run { action: "cut", start: 9 })}"
    == `"cut" starts at tick 9, before its earliest start`
}
