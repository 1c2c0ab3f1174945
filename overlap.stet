// Plans actions that take time and may have to overlap, such as pouring while a valve is held open.

pub module

import ./network { Times }
import ./planner/budgets { Budget }
import ./planner/planning
import ./planner/shortening
import ./plans
import ./problems
import ./replaying

pub const max_tick = problems.max_tick

pub type Tick = problems.Tick
pub type Length = problems.Length
pub type Fact = problems.Fact
pub type Endpoint = problems.Endpoint
pub type Action = problems.Action
pub type OutsideEvent = problems.OutsideEvent
pub type Problem = problems.Problem
pub type InvalidProblem = problems.InvalidProblem

pub type Run = replaying.Run
pub type Cause = replaying.Cause
pub type Flaw = replaying.Flaw

pub type Plan = plans.Plan
pub type Step = plans.Step
pub type BestPlan = plans.BestPlan
pub type NoPlan = budgets.NoPlan

// Finds a plan that reaches the goal by its deadline, though not always the shortest. A hard
// problem can take exponential time and memory, and `max_states` says when to give up. Pass `none`
// for no limit.
pub fn find_plan(problem: Problem, max_states: Size? = 100_000) -> Plan
    fails InvalidProblem | NoPlan {
  claim (fails InvalidProblem) == not problems.is_valid(problem)
  claim if succeeds { replaying.solves(problem, result.runs(), result.finish) }
  claim if succeeds { result.is_well_listed(problem.actions) }
  claim if succeeds { result.is_punctual(problem.actions) }

  // Running late within either kind of slack never breaks the plan. With no deadline, it doesn't
  // put off the finish.
  claim if succeeds {
    horizon = problem.horizon(result.finish)
    problem.may_slip(result.finish, horizon) and every late: List<Run> {
      if result.has_slack_for(late) { replaying.works_by(problem, late, horizon) }
    }
  }

  claim if succeeds {
    every delay: Tick { result.has_slack_for(result.runs(delay)) }
  }

  claim if succeeds {
    result.withholds_no_slack(problem, result.runs(), problem.horizon(result.finish))
  }

  problems.validate(problem)
  var budget = Budget { limit: max_states }
  runs = planning.find_runs(problem, edit budget).sorted_by(run => run.start)
  plans.plan_of(problem, runs) catch _ {
    panic("the planner broke a rule, which is a bug in this package")
  }
}

// Looks for the plan with the earliest finish. It stops once that finish is within `tolerance`
// ticks of the bound, or once it has tried `max_states` states in all, and returns the best that it
// has.
pub fn find_shortest_plan(
  problem: Problem,
  max_states: Size? = 100_000,
  tolerance: Tick = 0,
) -> BestPlan fails InvalidProblem | NoPlan {
  claim (fails InvalidProblem) == not problems.is_valid(problem)
  claim if succeeds { result.bound <= result.plan.finish }
  claim if succeeds and max_states is none { result.plan.finish <= result.bound + tolerance }

  // The plan keeps all the promises that `find_plan` makes, for the problem as it was given.
  claim if succeeds {
    replaying.solves(problem, result.plan.runs(), result.plan.finish)
  }

  claim if succeeds { result.plan.is_well_listed(problem.actions) }
  claim if succeeds { result.plan.is_punctual(problem.actions) }
  claim if succeeds {
    horizon = problem.horizon(result.plan.finish)
    problem.may_slip(result.plan.finish, horizon) and every late: List<Run> {
      if result.plan.has_slack_for(late) { replaying.works_by(problem, late, horizon) }
    }
  }

  claim if succeeds {
    every delay: Tick { result.plan.has_slack_for(result.plan.runs(delay)) }
  }

  claim if succeeds {
    result.plan.withholds_no_slack(problem, result.plan.runs(), problem.horizon(result.plan.finish))
  }

  problems.validate(problem)
  var budget = Budget { limit: max_states }
  best = shortening.shorten(problem, tolerance, edit budget)
  plan = plans.plan_of(problem, best.runs) catch _ {
    panic("these runs have already been replayed")
  }

  BestPlan { plan, bound: best.bound }
}

// Checks a plan that you wrote or changed, whose runs may be in any order. Returns the first tick
// at which they've all ended and the goal holds.
pub fn replay(problem: Problem, runs: [Run]) -> Tick fails InvalidProblem | Flaw {
  claim same as replaying.replay
  claim if succeeds { replaying.are_in_windows(runs, problem.actions) }

  replaying.replay(problem, runs)
}
