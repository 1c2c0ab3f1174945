// Tells which outside events are idle, which means that they can't matter to any plan. One is idle
// if it's after the deadline, or if no action or goal names any of its facts.
//
// The planner leaves them out of a problem, and `replay` leaves them out of its timeline. Each does
// so by a method named `without_idle_events`. proofs/idle_events.stet shows that it's safe for
// `replay`.

part of problems

// What an outside event has to touch if it's to matter to any plan.
internal data Scope { facts: Set<Fact>, last_tick: Tick }

internal fn Problem.scope(self) -> Scope {
  claim result.covers(self)

  var facts = Set.of(@goal)
  for action in @actions { facts.extend(action.facts()) }
  Scope { facts, last_tick: @last_tick() }
}

internal spec fn Scope.covers(self, problem: Problem) -> Bool {
  @last_tick == problem.last_tick()
    and (every fact in problem.goal { @facts.has(fact) })
    and every action in problem.actions {
      every fact: Fact {
        if action.names(fact) { @facts.has(fact) }
      }
    }
}

internal fn Scope.is_touched_by(self, at: Int, adds: [Fact], removes: [Fact]) -> Bool {
  at <= @last_tick and (adds.any(fact => @facts.has(fact)) or removes.any(fact => @facts.has(fact)))
}

internal fn Problem.without_idle_events(self) -> Problem {
  scope = @scope()
  outside_events =
    @outside_events.filter(event => scope.is_touched_by(event.at, event.adds, event.removes))
  Problem { ..self, outside_events }
}
