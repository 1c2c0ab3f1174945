// A due tick on an order's last operation should be enough, wherever the order is listed.

import overlap { Action, OutsideEvent, Plan, Problem, Tick }
import random { Rng }
import ../bench/actions { machine_job }
import ../bench/workloads { rush_orders }
import ./helpers/rewording { jumbled }

// The orders are listed last, first, and then shuffled among the plain jobs.
fn listings(due: Tick) -> List<Problem> {
  var rng = random.new(1), problem = rush_orders(30, 4, 2, due)
  orders_first = Problem { ..problem, actions: problem.actions[30..] + problem.actions[..30] }
  var problems: List<Problem> = [problem, orders_first]
  for _ in 0..20 {
    rng.shuffle(edit problem.actions)
    problems.push(problem)
  }

  problems
}

// Returns each planning call's plan. The limit is a few times what the largest takes.
fn both_plans(problem: Problem) -> List<Plan> {
  best = overlap.find_shortest_plan(problem, max_states: 1000)
  expect best.is_shortest()

  plans: List<Plan> = [overlap.find_plan(problem, max_states: 1000), best.plan]
  for plan in plans { expect overlap.replay(problem, plan.runs()) == plan.finish }
  plans
}

test "rush orders are done in time, even if they need the machine's first eight turns" {
  due: Tick = each(150, 87)
  for plan in listings(due).flat_map(problem => both_plans(problem)) {
    expect plan.steps.size == 38 and plan.finish == 417
    expect plan.steps.all(step => step.action.starts_with("job") or step.end <= due)
  }
}

test "so are longer orders, and more of them" {
  expect both_plans(rush_orders(30, 4, 3, 200)).all(plan => plan.finish == 461)
  expect both_plans(rush_orders(100, 10, 2, 300)).all(plan => plan.finish == 1319)
}

test "orders that are due a tick too soon are ruled out at once" {
  for problem in listings(86) {
    expect overlap.find_plan(problem, max_states: 0) fails :impossible
    expect overlap.find_shortest_plan(problem, max_states: 0) fails :impossible
  }
}

// No mistake is possible if the orders go first, so each start and each end should take a state.
test "whatever leads up to urgent work is done first, however it's written" (seed: u64) {
  set_time_limit(120s)
  var rng = random.new(seed)
  problem = jumbled(busy_shop(edit rng), edit rng)
  expect overlap.find_plan(problem, max_states: 3 * problem.actions.size) succeeds
}

// The plain jobs would keep the machines busy until after the orders are due. But there's time for
// the operations to run one at a time, even if each has to wait for a plain job.
fn busy_shop(edit rng: Rng) -> Problem {
  machines = List.filled_by(rng.between(1, 2), i => "machine {i}")
  var problem = Problem { initial: machines, goal: [] }
  for i in 0..30 * machines.size {
    machine = machines[i % machines.size]
    problem.actions.push(machine_job("job {i}", rng.between(quickest, longest), machine))
    problem.goal.push("job {i} done")
  }

  lengths = List.filled_by(rng.between(2, 3), _ => rng.between(2, 3))
  due = lengths.sum() * (longest + 1) * machines.size
  for order, length in lengths {
    for i in 0..length {
      machine = machines[rng.below(machines.size)]
      var operation = machine_job("order {order}, {i}", rng.between(quickest, longest), machine)
      if i > 0 {
        follow(edit operation, "order {order}, {i - 1} done", edit rng)
      }

      if i == length - 1 { make_due(edit problem, edit operation, due, edit rng) }
      problem.actions.push(operation)

      // There may be another way to begin an order.
      if i == 0 and rng.chance(0.3) {
        other_machine = machines[rng.below(machines.size)]
        twin = machine_job(operation.name, rng.between(quickest, longest), other_machine)
        problem.actions.push(Action { ..twin, name: "{twin.name}, another way" })
      }
    }

    problem.goal.push("order {order}, {length - 1} done")
  }

  problem
}

// The range of the jobs' durations.
const quickest = 6
const longest = 12

// The operation may use the fact up, or need it throughout.
fn follow(edit operation: Action, fact: Str, edit rng: Rng) {
  if rng.chance(0.3) {
    operation.throughout.push(fact)
  } else {
    operation.at_start.needs.push(fact)
    if rng.chance(0.5) { operation.at_start.removes.push(fact) }
  }
}

// An outside event that takes away what an operation needs is as good as a due tick.
fn make_due(edit problem: Problem, edit operation: Action, due: Tick, edit rng: Rng) {
  if rng.chance(0.7) {
    operation.due = due
  } else {
    van = "van for {operation.name}"
    operation.at_end.needs.push(van)
    problem.initial.push(van)
    problem.outside_events.push(OutsideEvent { at: due + 1, removes: [van] })
  }
}
