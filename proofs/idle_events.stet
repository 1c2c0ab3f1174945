// Why runs can be judged, and given their slack, without the outside events that are idle.

part of replaying

// The timelines are the same, except that this one may lack some idle outside events.
spec fn Timeline.abridges(self, whole: Timeline, scope: Scope) -> Bool {
  first_outside = 2 * @spans.size
  @initial == whole.initial
    and @spans == whole.spans
    and first_outside <= @events.size
    and first_outside <= whole.events.size
    and (every i in 0..first_outside { @events[i] == whole.events[i] })
    and (every i in first_outside..@events.size {
      any j in first_outside..whole.events.size { @events[i] == whole.events[j] }
    })
    and every j in first_outside..whole.events.size {
      whole.events[j].is_idle(scope)
        or any i in first_outside..@events.size { @events[i] == whole.events[j] }
    }
}

spec fn Event.is_idle(self, scope: Scope) -> Bool {
  @at > scope.last_tick
    or ((every fact in @adds { not scope.facts.has(fact) })
      and every fact in @removes { not scope.facts.has(fact) })
}

spec fn Timeline.runs_name_only(self, facts: Set<Fact>) -> Bool {
  every span in @spans {
    every fact: Fact {
      if span.action.names(fact) { facts.has(fact) }
    }
  }
}

spec fn Timeline.is_over_by(self, tick: Int) -> Bool {
  every span in @spans { span.start + span.action.duration <= tick }
}

proof fn idle_events_change_nothing(
  problem: Problem,
  whole: Timeline,
  brief: Timeline,
  scope: Scope,
) {
  require problems.is_valid(problem), whole.follows(problem), brief.abridges(whole, scope)
  require whole.runs_name_only(scope.facts), scope.covers(problem)
  claim brief.has_every_end()
  claim if whole.is_over_by(scope.last_tick) { brief.meets_needs() == whole.meets_needs() }
  claim if whole.is_over_by(scope.last_tick) {
    brief.keeps_facts_throughout() == whole.keeps_facts_throughout()
  }

  claim if whole.is_over_by(scope.last_tick) {
    brief.separates_interference() == whole.separates_interference()
  }

  claim every tick in 0..=scope.last_tick {
    brief.reaches(problem.goal, tick) == whole.reaches(problem.goal, tick)
  }
}

proof fn idle_events_limit_no_delay(
  problem: Problem,
  whole: Timeline,
  brief: Timeline,
  scope: Scope,
  horizon: Int,
) {
  require whole.follows(problem), brief.abridges(whole, scope), whole.runs_name_only(scope.facts)
  require horizon <= scope.last_tick
  claim every delays: Times {
    brief.allows(delays.all, horizon) == whole.allows(delays.all, horizon)
  }
}
