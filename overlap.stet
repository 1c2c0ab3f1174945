// Plans actions that take time and may have to overlap, such as pouring while a valve is held open.

pub module

import ./network { Times }
import ./planner/budgets { Budget }
import ./planner/planning
import ./planner/shortening
import ./plans
import ./problems
import ./replaying

pub const max_tick = problems.max_tick

pub type Tick = problems.Tick
pub type Length = problems.Length
pub type Fact = problems.Fact
pub type Endpoint = problems.Endpoint
pub type Action = problems.Action
pub type OutsideEvent = problems.OutsideEvent
pub type Problem = problems.Problem
pub type InvalidProblem = problems.InvalidProblem

pub type Run = replaying.Run
pub type Cause = replaying.Cause
pub type Flaw = replaying.Flaw

pub type Plan = plans.Plan
pub type Step = plans.Step
pub type BestPlan = plans.BestPlan
pub type NoPlan = budgets.NoPlan

// Finds a plan that reaches the goal by its deadline, though not always the shortest. A hard
// problem can take exponential time and memory, and `max_states` says when to give up. Pass `none`
// for no limit.
pub fn find_plan(problem: Problem, max_states: Size? = 100_000) -> Plan
    fails InvalidProblem | NoPlan {
  claim (fails InvalidProblem) == not problems.is_valid(problem)
  claim if succeeds { keeps_promises(result, problem) }

  problems.validate(problem)
  var budget = Budget { limit: max_states }
  plan_for(problem, planning.find_runs(problem, edit budget).sorted_by(run => run.start))
}

// Looks for the plan with the earliest finish. It stops once that finish is within `tolerance`
// ticks of the bound, or once it has tried `max_states` states in all, and returns the best that it
// has.
pub fn find_shortest_plan(
  problem: Problem,
  max_states: Size? = 100_000,
  tolerance: Tick = 0,
) -> BestPlan fails InvalidProblem | NoPlan {
  claim (fails InvalidProblem) == not problems.is_valid(problem)
  claim if succeeds { result.bound <= result.plan.finish }
  claim if succeeds and max_states is none { result.plan.finish <= result.bound + tolerance }
  claim if succeeds { keeps_promises(result.plan, problem) }

  problems.validate(problem)
  var budget = Budget { limit: max_states }
  best = shortening.shorten(problem, tolerance, edit budget)
  BestPlan { plan: plan_for(problem, best.runs), bound: best.bound }
}

// Checks a plan that you wrote or changed, whose runs may be in any order. Returns the first tick
// at which they've all ended and the goal holds.
pub fn replay(problem: Problem, runs: [Run]) -> Tick fails InvalidProblem | Flaw {
  claim same as replaying.replay
  claim if succeeds { replaying.are_in_windows(runs, problem.actions) }

  replaying.replay(problem, runs)
}

// What both planning calls promise of a plan, for the problem as it was given.
spec fn keeps_promises(plan: Plan, problem: Problem) -> Bool {
  // Running late within either kind of slack never breaks the plan, or takes it past this tick.
  horizon = problem.horizon(plan.finish)

  replaying.solves(problem, plan.runs(), plan.finish)
    and plan.is_well_listed(problem.actions)
    and plan.is_punctual(problem.actions)
    and problem.may_slip(plan.finish, horizon)
    and (every late: List<Run> {
      if plan.has_slack_for(late) { replaying.works_by(problem, late, horizon) }
    })
    and (every delay: Tick { plan.has_slack_for(plan.runs(delay)) })
    and plan.withholds_no_slack(problem, plan.runs(), horizon)
}

fn plan_for(problem: Problem, runs: [Run]) -> Plan {
  proved require every i in 1..runs.size { runs[i - 1].start <= runs[i].start }
  claim keeps_promises(result, problem)
  claim replaying.solves(problem, runs, result.finish)

  plans.plan_of(problem, runs) catch _ { panic("runs that have been replayed name their actions") }
}
