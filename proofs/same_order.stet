// Why a plan still works when it runs late. Each rule depends only on the order of the events that
// interfere.

part of replaying

pub spec fn are_put_off(late: [Run], runs: [Run], delays: [Int]) -> Bool {
  late.size == runs.size == delays.size and every i, run in runs {
    late[i].action == run.action and late[i].start == run.start + delays[i]
  }
}

pub proof fn stays_within_horizon(problem: Problem, runs: [Run], delays: [Int], horizon: Int) {
  require can_put_off(problem, runs, delays, horizon)
  claim are_delays(delays, runs.size) and every i, run in runs { run.start + delays[i] <= horizon }
}

// A working plan still works once it has been put off in this way.
pub proof fn late_runs_work(
  problem: Problem,
  runs: [Run],
  finish: Tick,
  late_runs: [Run],
  delays: [Int],
  horizon: Int,
) {
  require problems.is_valid(problem),
    solves(problem, runs, finish),
    problem.may_slip(finish, horizon)
  require can_put_off(problem, runs, delays, horizon), are_put_off(late_runs, runs, delays)
  claim works_by(problem, late_runs, horizon)

  if timeline_of(problem, runs) returns early and timeline_of(problem, late_runs) returns late {
    events_move_with_their_runs(problem, early, late, delays)
    still_works(problem, early, late, delays, finish, horizon)
  }
}

spec fn Timeline.is_put_off(self, early: Timeline, delays: [Int]) -> Bool {
  @initial == early.initial
    and @spans.size == early.spans.size == delays.size
    and @events.size == early.events.size
    and (every i, span in @spans {
      span.action == early.spans[i].action and span.start == early.spans[i].start + delays[i]
    })
    and every i, event in @events {
      event.at == early.events[i].at + delay_of(i, delays) and event.is_like(early.events[i])
    }
}

spec fn Event.is_like(self, other: Event) -> Bool {
  @adds == other.adds
    and @removes == other.removes
    and (every fact in @needs { other.needs.has(fact) })
    and every fact in other.needs { @needs.has(fact) }
}

// The events are the same, and those that interfere are apart and in the same order.
spec fn Timeline.has_order_of(self, early: Timeline) -> Bool {
  @initial == early.initial
    and @events.size == early.events.size
    and (every i in 0..@events.size { @events[i].is_like(early.events[i]) })
    and every i in 0..@events.size {
      every j in 0..@events.size {
        if i != j and interfere(early.events[i], early.events[j]) {
          (early.events[i].at < early.events[j].at and @events[i].at < @events[j].at)
            or (early.events[i].at > early.events[j].at and @events[i].at > @events[j].at)
        }
      }
    }
}

proof fn events_move_with_their_runs(
  problem: Problem,
  early: Timeline,
  late: Timeline,
  delays: [Int],
) {
  require early.follows(problem),
    late.follows(problem),
    late.spans.size == early.spans.size == delays.size
  require every i, span in late.spans {
    span.action == early.spans[i].action and span.start == early.spans[i].start + delays[i]
  }

  claim late.is_put_off(early, delays)
}

proof fn events_stay_apart(early: Timeline, late: Timeline) {
  require late.has_order_of(early)
  claim late.separates_interference()
}

proof fn needs_are_still_met(early: Timeline, late: Timeline) {
  require late.has_order_of(early), early.meets_needs()
  claim late.meets_needs()
}

proof fn nothing_is_interrupted(problem: Problem, early: Timeline, late: Timeline) {
  require late.has_order_of(early), early.keeps_facts_throughout()
  require early.follows(problem), late.follows(problem)
  require every i, span in late.spans { span.action == early.spans[i].action }
  claim late.keeps_facts_throughout()
}

proof fn goal_is_still_reached(
  problem: Problem,
  early: Timeline,
  late: Timeline,
  finish: Int,
  horizon: Int,
) {
  require late.has_order_of(early), early.follows(problem), late.follows(problem)
  require early.reaches(problem.goal, finish), problem.may_slip(finish, horizon)
  require every span in late.spans { span.start + span.action.duration <= horizon }
  claim late.reaches(problem.goal, horizon)

  only_outside_events_remain(problem, early, finish)
  only_outside_events_remain(problem, late, horizon)
  prove every fact in problem.goal { late.is_true_after(fact, horizon) }
}

proof fn only_outside_events_remain(problem: Problem, timeline: Timeline, tick: Int) {
  require timeline.follows(problem)
  require every span in timeline.spans { span.start + span.action.duration <= tick }
  claim every i, event in timeline.events {
    if i < 2 * timeline.spans.size {
      event.at <= tick
    } else {
      outside = problem.outside_events[i - 2 * timeline.spans.size]
      event.at == outside.at and event.removes == outside.removes
    }
  }
}

proof fn still_works(
  problem: Problem,
  early: Timeline,
  late: Timeline,
  delays: [Int],
  finish: Int,
  horizon: Int,
) {
  require early.follows(problem), early.is_lawful(), early.reaches(problem.goal, finish)
  require late.follows(problem), late.is_put_off(early, delays)
  require early.allows(delays, horizon), problem.may_slip(finish, horizon)
  claim late.is_lawful() and late.reaches(problem.goal, horizon)

  // The delays keep the order, and the rules follow from that alone.
  prove late.has_order_of(early)

  events_stay_apart(early, late)
  needs_are_still_met(early, late)
  nothing_is_interrupted(problem, early, late)
  goal_is_still_reached(problem, early, late, finish, horizon)
}
