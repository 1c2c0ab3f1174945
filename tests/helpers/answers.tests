// Gives the planning calls' answers as text, for a test to compare.

import overlap { Plan, Problem }

// Whether each step's times are followed by its slack, as "FREE/TOTAL".
pub type Detail = times | with_slack

// As in "hold 0-7, pour 1-6, done at 7".
fn summary(plan: Plan, detail: Detail) -> Text {
  steps = plan.steps.map(step => {
    times = "{step.action} {step.start}-{step.end}"
    if detail == :with_slack { "{times} {step.free_slack}/{step.total_slack}" } else { times }
  })

  (steps + ["done at {plan.finish}"]).join(", ")
}

pub fn first_plan(problem: Problem, detail: Detail = :times, max_states: Size? = none) -> Text {
  plan = overlap.find_plan(problem, max_states) catch :impossible { return "no plan" }
  summary(plan, detail)
}

// The bound has to show that it's the shortest.
pub fn shortest_plan(problem: Problem, detail: Detail = :times) -> Text {
  best = overlap.find_shortest_plan(problem) catch :impossible { return "no plan" }
  expect best.bound == best.plan.finish
  summary(best.plan, detail)
}

// Both planning calls have to give this answer, within their default limit.
pub fn agreed_plan(problem: Problem, detail: Detail = :times) -> Text {
  answer = first_plan(problem, detail, max_states: 100_000)
  expect shortest_plan(problem, detail) == answer
  answer
}
