// What the planner returns.

import ./planner/network { Times }
import ./problems { Action, InvalidProblem, Problem, Tick }
import ./replaying { Flaw, Leeway, Run }

pub data Step {
  action: Text,
  start: Tick,
  end: Tick,
  // How many ticks late this step can start, if no other step moves.
  free_slack: Tick,
  // How many ticks late it can start, if the others may be put off too, as by `Plan.runs`.
  total_slack: Tick,
}

pub data Plan {
  // In order of their starts.
  steps: List<Step>,
  // The first tick at which every step has ended and the goal holds.
  finish: Tick,
}

// Returns the steps in the form that `replay` takes. Each is put off by `delay` ticks, or by its
// total slack if that's less, so they work whatever the delay is.
pub fn Plan.runs(self, delay: Tick = 0) -> List<Run> {
  require every step in @steps {
    step.start + min(delay, step.total_slack) <= problems.max_tick
  }

  claim never panics
  claim @is_put_off_to(result, delay)

  @steps.map(step => Run { action: step.action, start: step.start + min(delay, step.total_slack) })
}

spec fn Plan.is_put_off_to(self, runs: [Run], delay: Int) -> Bool {
  runs.size == @steps.size and every i, step in @steps {
    runs[i].action == step.action
      and runs[i].start == min(step.start + delay, step.start + step.total_slack)
  }
}

// Each step may use any of its free slack, whatever the others do with theirs.
spec fn Plan.has_free_slack_for(self, runs: [Run]) -> Bool {
  runs.size == @steps.size and every i, step in @steps {
    runs[i].action == step.action and step.start <= runs[i].start <= step.start + step.free_slack
  }
}

// Whether the runs are this plan's steps, running late within either kind of slack.
internal spec fn Plan.has_slack_for(self, runs: [Run]) -> Bool {
  @has_free_slack_for(runs) or any delay: Tick { @is_put_off_to(runs, delay) }
}

// Checks the runs, and gives each its slack.
pub fn plan_of(problem: Problem, runs: [Run]) -> Plan fails InvalidProblem | Flaw {
  claim if succeeds {
    result.runs() == runs and replaying.solves(problem, runs, result.finish)
  }

  claim if succeeds {
    every late: List<Run> {
      if result.has_slack_for(late) {
        replaying.works_by(problem, late, problem.horizon(result.finish))
      }
    }
  }

  finish = replaying.replay(problem, runs)
  horizon = problem.horizon(finish)
  leeway = replaying.leeway_of(problem, runs, horizon)
  plan = Plan { steps: steps_of(problem.actions, runs, leeway), finish }

  prove plan.is_put_off_to(runs, 0)
  prove every late: List<Run> {
    if plan.has_slack_for(late) { replaying.works_by(problem, late, horizon) }
  } by {
    delays = delays_between(runs, late)
    slack_is_admitted(plan, leeway, runs, late)
    replaying.late_runs_work(problem, runs, finish, late, delays.all, horizon)
  }

  plan
}

fn steps_of(actions: [Action], runs: [Run], leeway: Leeway) -> List<Step> fails Flaw {
  proved require leeway.ceilings.size == runs.size
  claim if succeeds {
    result.size == runs.size and every i, step in result {
      step.action == runs[i].action and step.start == runs[i].start
    }
  }

  claim if succeeds { fit_within(result, leeway) }

  spans = replaying.spans_of(actions, runs)
  free = network.free_slacks(List.filled(runs.size, 0), leeway.ceilings, leeway.links)
  total = network.latest(leeway.ceilings, leeway.links)
    else panic("runs that are on time respect the links")

  List.filled_by(runs.size, i => Step {
    action: runs[i].action,
    start: runs[i].start,
    end: spans[i].end(),
    free_slack: free[i],
    total_slack: total[i],
  })
}

spec fn fit_within(steps: [Step], leeway: Leeway) -> Bool {
  steps.size == leeway.ceilings.size
    and (every i, step in steps { max(step.free_slack, step.total_slack) <= leeway.ceilings[i] })
    and every link in leeway.links {
      link.from < steps.size
        and link.to < steps.size
        and steps[link.from].free_slack + link.lag <= 0
        and steps[link.from].total_slack + link.lag <= steps[link.to].total_slack
    }
}

spec fn delays_between(runs: [Run], late: [Run]) -> Times {
  require late.size == runs.size

  Times { all: range_list(0, runs.size).map(i => late[i].start - runs[i].start) }
}

proof fn slack_is_admitted(plan: Plan, leeway: Leeway, runs: [Run], late: [Run]) {
  require fit_within(plan.steps, leeway), plan.is_put_off_to(runs, 0), plan.has_slack_for(late)

  spec delays = delays_between(runs, late).all
  claim replaying.are_delays(delays, runs.size) and replaying.are_put_off(late, runs, delays)
  claim leeway.admits(delays)
}
