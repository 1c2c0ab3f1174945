// The steps of `plan_of`'s claims, which tie a plan's slack to its leeway.

part of plans

spec fn fit_within(steps: [Step], leeway: Leeway) -> Bool {
  steps.size == leeway.ceilings.size
    and (every i, step in steps { max(step.free_slack, step.total_slack) <= leeway.ceilings[i] })
    and every link in leeway.links {
      link.from < steps.size
        and link.to < steps.size
        and steps[link.from].free_slack + link.lag <= 0
        and steps[link.from].total_slack + link.lag <= steps[link.to].total_slack
    }
}

spec fn use_up(steps: [Step], leeway: Leeway) -> Bool {
  steps.size == leeway.ceilings.size
    and (every delays: Times {
      if leeway.admits(delays.all) {
        every i, step in steps { delays.all[i] <= step.total_slack }
      }
    })
    and every i, step in steps {
      step.free_slack == leeway.ceilings[i]
        or any link in leeway.links { link.from == i and step.free_slack + link.lag == 0 }
    }
}

spec fn delays_between(runs: [Run], late: [Run]) -> Times {
  require late.size == runs.size

  Times { all: range_list(0, runs.size).map(i => late[i].start - runs[i].start) }
}

proof fn slack_is_admitted(plan: Plan, leeway: Leeway, runs: [Run], late: [Run]) {
  require fit_within(plan.steps, leeway), plan.is_put_off_to(runs, 0), plan.has_slack_for(late)

  spec delays = delays_between(runs, late).all
  claim replaying.are_delays(delays, runs.size) and replaying.are_put_off(late, runs, delays)
  claim leeway.admits(delays)
}
