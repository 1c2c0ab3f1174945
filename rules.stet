// What makes a plan work, stated for every tick. These definitions are only used in proofs.

part of replaying

// Whether the runs are a working plan, which first reaches the goal at `finish`.
pub spec fn solves(problem: Problem, runs: [Run], finish: Int) -> Bool {
  timeline_of(problem, runs) returns timeline
    and timeline.is_lawful()
    and timeline.first_reaches(problem.goal, finish)
    and if problem.deadline is some(deadline) { finish <= deadline }
}

// Whether the runs keep the rules, and the goal holds at `due`, though perhaps not for the first
// time. Unlike `solves`, this doesn't say that their timeline fits in memory.
pub spec fn works_by(problem: Problem, runs: [Run], due: Int) -> Bool {
  opaque

  are_declared(runs, problem.actions)
    and if timeline_of(problem, runs) returns timeline {
      timeline.is_lawful() and timeline.reaches(problem.goal, due)
    }
}

spec fn are_declared(runs: [Run], actions: [Action]) -> Bool {
  every run in runs {
    any action in actions { action.name == run.action }
  }
}

pub spec fn are_in_windows(runs: [Run], actions: [Action]) -> Bool {
  every run in runs {
    every action in actions {
      if action.name == run.action { action.window_covers(run.start, run.start + action.duration) }
    }
  }
}

spec fn stand_for(spans: [Span], actions: [Action], runs: [Run]) -> Bool {
  spans.size == runs.size and every i, span in spans {
    span.start == runs[i].start and span.action.name == runs[i].action and actions.has(span.action)
  }
}

// The events are just the spans' starts, then their ends, and then the outside events.
spec fn Timeline.follows(self, problem: Problem) -> Bool {
  @initial == problem.initial
    and @events.size == 2 * @spans.size + problem.outside_events.size
    and (every i, span in @spans { @events[i].starts(span) })
    and (every i, span in @spans { @events[@spans.size + i].ends(span) })
    and every i, outside in problem.outside_events {
      event = @events[2 * @spans.size + i]
      event.changes(outside.at, outside.adds, outside.removes) and event.needs.is_empty()
    }
}

spec fn Event.changes(self, at: Int, adds: [Fact], removes: [Fact]) -> Bool {
  @at == at and @adds == adds and @removes == removes
}

spec fn Event.starts(self, span: Span) -> Bool {
  @changes(span.start, span.action.at_start.adds, span.action.at_start.removes)
    and (every fact in span.action.at_start.needs { @needs.has(fact) })
    and (every fact in span.action.throughout { @needs.has(fact) or @adds.has(fact) })
    and every fact in @needs {
      span.action.at_start.needs.has(fact)
        or (span.action.throughout.has(fact) and not @adds.has(fact))
    }
}

spec fn Event.ends(self, span: Span) -> Bool {
  @changes(span.start + span.action.duration, span.action.at_end.adds, span.action.at_end.removes)
    and @needs == span.action.at_end.needs + span.action.throughout
}

spec fn Timeline.is_lawful(self) -> Bool {
  @meets_needs()
    and @keeps_facts_throughout()
    and @separates_interference()
    and @spaces_repeats()
    and @keeps_windows()
}

spec fn Timeline.keeps_windows(self) -> Bool {
  every span in @spans {
    span.action.window_covers(span.start, span.start + span.action.duration)
  }
}

// A fact holds if it held at first or has been added, and nothing has removed it since.
spec fn Timeline.is_true_after(self, fact: Fact, tick: Int) -> Bool {
  (@initial.has(fact) and @is_left_alone(fact, 0, tick)) or any event in @events {
    event.at <= tick and event.adds.has(fact) and @is_left_alone(fact, event.at, tick)
  }
}

spec fn Timeline.is_left_alone(self, fact: Fact, from: Int, to: Int) -> Bool {
  every event in @events { not (from <= event.at <= to and event.removes.has(fact)) }
}

spec fn Timeline.meets_needs(self) -> Bool {
  every event in @events {
    every fact in event.needs { @is_true_after(fact, event.at - 1) }
  }
}

spec fn Timeline.keeps_facts_throughout(self) -> Bool {
  every span in @spans {
    every fact in span.action.throughout {
      @is_left_alone(fact, span.start, span.start + span.action.duration - 1)
    }
  }
}

spec fn interfere(a: Event, b: Event) -> Bool {
  (any fact in a.adds { b.needs.has(fact) })
    or any fact in a.removes { b.needs.has(fact) or b.adds.has(fact) }
}

spec fn Timeline.separates_interference(self) -> Bool {
  every i, a in @events {
    every j, b in @events {
      if i != j and a.at == b.at { not interfere(a, b) }
    }
  }
}

spec fn Timeline.spaces_repeats(self) -> Bool {
  every i, a in @spans {
    every j, b in @spans {
      if i != j and a.action.name == b.action.name and a.start <= b.start {
        a.start + a.action.duration <= b.start
      }
    }
  }
}

spec fn Timeline.reaches(self, goal: [Fact], tick: Int) -> Bool {
  (every span in @spans { span.start + span.action.duration <= tick })
    and every fact in goal { @is_true_after(fact, tick) }
}

spec fn Timeline.first_reaches(self, goal: [Fact], finish: Int) -> Bool {
  finish >= 0 and @reaches(goal, finish) and every tick in 0..finish { not @reaches(goal, tick) }
}

spec fn Timeline.has_event_at(self, tick: Int) -> Bool {
  any event in @events { event.at == tick }
}

spec fn Timeline.has_every_end(self) -> Bool {
  every span in @spans { @has_event_at(span.start + span.action.duration) }
}

// The harm that the rules are there to prevent, in the terms that the user declared.
spec fn Timeline.provides_for(self, action: Action, start: Int) -> Bool {
  end = start + action.duration
  (every fact in action.at_start.needs { @is_true_after(fact, start - 1) })
    and (every fact in action.at_end.needs { @is_true_after(fact, end - 1) })
    and every fact in action.throughout {
      every tick in start..end { @is_true_after(fact, tick) }
    }
}

pub proof fn no_action_goes_without(problem: Problem, runs: [Run], finish: Int) {
  require solves(problem, runs, finish)

  claim timeline_of(problem, runs) returns timeline
    and every i, run in runs { timeline.provides_for(timeline.spans[i].action, run.start) }
}
