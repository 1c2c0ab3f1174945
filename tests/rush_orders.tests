// A due tick on an order's last operation should be enough, wherever the order is listed.

import overlap { Plan, Problem, Tick }
import random
import ../bench/workloads { rush_orders }

// The orders are listed last, first, and then shuffled among the plain jobs.
fn listings(due: Tick) -> List<Problem> {
  var rng = random.new(1), problem = rush_orders(30, 4, 2, due)
  orders_first = Problem { ..problem, actions: problem.actions[30..] + problem.actions[..30] }
  var problems: List<Problem> = [problem, orders_first]
  for _ in 0..20 {
    rng.shuffle(edit problem.actions)
    problems.push(problem)
  }

  problems
}

// Returns each planning call's plan. The limit is a few times what the largest takes.
fn both_plans(problem: Problem) -> List<Plan> {
  best = overlap.find_shortest_plan(problem, max_states: 1000)
  plans: List<Plan> = [overlap.find_plan(problem, max_states: 1000), best.plan]
  for plan in plans { expect overlap.replay(problem, plan.runs()) == plan.finish }
  plans
}

test "rush orders are done in time, even if they need the machine's first eight turns" {
  due: Tick = each(150, 87)
  for plan in listings(due).flat_map(problem => both_plans(problem)) {
    expect plan.steps.size == 38 and plan.finish == 417
    expect plan.steps.all(step => step.action.starts_with("job") or step.end <= due)
  }
}

test "so are longer orders, and more of them" {
  expect both_plans(rush_orders(30, 4, 3, 200)).all(plan => plan.finish == 461)
  expect both_plans(rush_orders(100, 10, 2, 300)).all(plan => plan.finish == 1319)
}
