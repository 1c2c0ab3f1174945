// What the planner returns.

part proofs/slack

import ./network { Times }
import ./problems { Action, Problem, Tick }
import ./replaying { Flaw, Leeway, Run }

pub data Step {
  action: Text,
  start: Tick,
  end: Tick,
  // How many ticks late this step can start, if no other step moves.
  free_slack: Tick,
  // How many ticks late it can start, if the others may be put off too, as by `Plan.runs`.
  total_slack: Tick,
}

pub data Plan {
  // In order of their starts.
  steps: List<Step>,
  // The first tick at which every step has ended and the goal holds.
  finish: Tick,
}

pub data BestPlan {
  plan: Plan,
  // No plan for the problem can finish before this tick.
  bound: Tick,
}

// Whether the plan is known to be the shortest. If this is false, it still may be.
pub fn BestPlan.is_shortest(self) -> Bool { @bound == @plan.finish }

// Returns the steps in the form that `replay` takes. Each is put off by `delay` ticks, or by its
// total slack if that's less, so they work whatever the delay is.
pub fn Plan.runs(self, delay: Tick = 0) -> List<Run> {
  require every step in @steps {
    step.start + min(delay, step.total_slack) <= problems.max_tick
  }

  claim never panics
  claim @is_put_off_to(result, delay)

  @steps.map(step => Run { action: step.action, start: step.start + min(delay, step.total_slack) })
}

spec fn Plan.is_put_off_to(self, runs: [Run], delay: Int) -> Bool {
  runs.size == @steps.size and every i, step in @steps {
    runs[i].action == step.action
      and runs[i].start == min(step.start + delay, step.start + step.total_slack)
  }
}

// Each step may use any of its free slack, whatever the others do with theirs.
spec fn Plan.has_free_slack_for(self, runs: [Run]) -> Bool {
  runs.size == @steps.size and every i, step in @steps {
    runs[i].action == step.action and step.start <= runs[i].start <= step.start + step.free_slack
  }
}

// Whether the runs are this plan's steps, running late within either kind of slack.
internal spec fn Plan.has_slack_for(self, runs: [Run]) -> Bool {
  @has_free_slack_for(runs) or any delay: Tick { @is_put_off_to(runs, delay) }
}

// Whether the steps are listed by their starts, and each lasts as long as its action.
internal spec fn Plan.is_well_listed(self, actions: [Action]) -> Bool {
  (every i in 1..@steps.size { @steps[i - 1].start <= @steps[i].start })
    and every step in @steps { step.has_its_duration(actions) }
}

spec fn Step.has_its_duration(self, actions: [Action]) -> Bool {
  any action in actions { action.name == @action and @end == @start + action.duration }
}

// No step starts before its earliest start, or ends after it's due, even with all of its slack.
internal spec fn Plan.is_punctual(self, actions: [Action]) -> Bool {
  every step in @steps {
    every action in actions {
      if action.name == step.action { step.is_punctual_for(action) }
    }
  }
}

spec fn Step.is_punctual_for(self, action: Action) -> Bool {
  @start >= action.earliest_start
    and if action.due is some(due) { @end + max(@free_slack, @total_slack) <= due }
}

// Whether these delays are within the total slack, and within the free slack if just one step
// moves.
spec fn Plan.covers(self, delays: [Int]) -> Bool {
  delays.size == @steps.size and every i, step in @steps {
    delays[i] <= step.total_slack
      and if every j, delay in delays { j == i or delay == 0 } { delays[i] <= step.free_slack }
  }
}

spec fn Plan.total_slacks(self) -> Times {
  Times { all: @steps.map(step => Int(step.total_slack)) }
}

// Of all the ways to put the runs off with their events still in order, the slack is the latest.
internal spec fn Plan.withholds_no_slack(
  self,
  problem: Problem,
  runs: [Run],
  horizon: Int,
) -> Bool {
  replaying.can_put_off(problem, runs, @total_slacks().all, horizon) and every delays: Times {
    if replaying.can_put_off(problem, runs, delays.all, horizon) { @covers(delays.all) }
  }
}

// Checks what the planner found, since nothing is proved about how it was found.
pub fn finish_of(problem: Problem, runs: [Run]) -> Tick {
  claim problems.is_valid(problem) and replaying.solves(problem, runs, result)

  replaying.replay(problem, runs) catch _ {
    panic("the planner broke a rule, which is a bug in this package")
  }
}

// Checks the runs, and gives each its slack.
pub fn plan_of(problem: Problem, runs: [Run]) -> Plan fails Flaw {
  claim if succeeds {
    result.runs() == runs and replaying.solves(problem, runs, result.finish)
  }

  claim if succeeds {
    every late: List<Run> {
      if result.has_slack_for(late) {
        replaying.works_by(problem, late, problem.horizon(result.finish))
      }
    }
  }

  claim if succeeds {
    every step in result.steps {
      step.has_its_duration(problem.actions) and step.start + step.total_slack <= problems.max_tick
    }
  }

  claim if succeeds {
    result.withholds_no_slack(problem, runs, problem.horizon(result.finish))
  }

  claim if succeeds { result.is_punctual(problem.actions) }

  finish = finish_of(problem, runs)
  horizon = problem.horizon(finish)
  leeway = replaying.leeway_of(problem, runs, horizon)
  plan = Plan { steps: steps_of(problem.actions, runs, leeway), finish }

  prove every late: List<Run> {
    if plan.has_slack_for(late) { replaying.works_by(problem, late, horizon) }
  } by {
    delays = delays_between(runs, late)

    // Either kind of slack stays within the leeway, which keeps the events in order.
    slack_is_admitted(plan, leeway, runs, late)
    replaying.late_runs_work(problem, runs, finish, late, delays.all, horizon)
  }

  spec totals = plan.total_slacks()

  // This is why `Plan.runs` can't put a step off past the end of time.
  proof replaying.stays_within_horizon(problem, runs, totals.all, horizon)

  plan
}

fn steps_of(actions: [Action], runs: [Run], leeway: Leeway) -> List<Step> fails Flaw {
  proved require leeway.ceilings.size == runs.size
  claim if succeeds {
    result.size == runs.size and every i, step in result {
      step.action == runs[i].action and step.start == runs[i].start
    }
  }

  claim if succeeds {
    every step in result { step.has_its_duration(actions) }
  }

  claim if succeeds { fit_within(result, leeway) and use_up(result, leeway) }

  spans = replaying.spans_of(actions, runs)
  free = network.free_slacks(List.filled(runs.size, 0), leeway.ceilings, leeway.links)
  total = network.latest(leeway.ceilings, leeway.links)
    else panic("runs that are on time respect the links")

  List.filled_by(runs.size, i => Step {
    action: runs[i].action,
    start: runs[i].start,
    end: spans[i].end(),
    free_slack: free[i],
    total_slack: total[i],
  })
}
