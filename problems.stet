// What a user declares: actions, outside events and a goal.

part idle_events

// The end of time. It leaves room to add up a few ticks and durations in an Int.
pub const max_tick = 1 << 60

pub type Tick = Int where 0 <= it <= max_tick
pub type Length = Int where 1 <= it <= max_tick

// The name of something that either holds or doesn't, such as "valve open".
pub type Fact = Text

// The start or the end of an action. What it needs has to hold just before it.
pub data Endpoint { needs: List<Fact> = [], adds: List<Fact> = [], removes: List<Fact> = [] }

pub data Action {
  name: Text,
  duration: Length,
  at_start: Endpoint = Endpoint {},
  throughout: List<Fact> = [],
  at_end: Endpoint = Endpoint {},
  // Every run starts at or after this tick.
  earliest_start: Tick = 0,
  // Every run ends at or before this tick. It doesn't force the action to run.
  due: Tick? = none,
}

// Something that happens at a known tick, whatever the plan does.
pub data OutsideEvent { at: Tick, adds: List<Fact> = [], removes: List<Fact> = [] }

pub data Problem {
  // The facts that hold before tick 0. No others do.
  initial: List<Fact> = [],
  actions: List<Action> = [],
  outside_events: List<OutsideEvent> = [],
  // The facts that have to hold together, once every action has ended.
  goal: List<Fact>,
  // The last tick at which the goal may be reached.
  deadline: Tick? = none,
}

// Why a problem has no clear meaning.
pub type InvalidProblem =
  | duplicate_action(Text)
  | contradictory_action(Text, Fact)
  | self_defeating_action(Text, Fact)
  | contradictory_outside_events(Tick, Fact)

InvalidProblem is Shown {
  fn text(self) -> Text {
    match self {
      :duplicate_action(name) => "two actions are named \"{name}\""
      :contradictory_action(name, fact) => "\"{name}\" adds and removes \"{fact}\" at once"
      :self_defeating_action(name, fact) =>
        "\"{name}\" starts by removing \"{fact}\", which it needs throughout"
      :contradictory_outside_events(tick, fact) =>
        "outside events both add and remove \"{fact}\" at tick {tick}"
    }
  }
}

// A fact that's needed throughout is needed at the start too, unless the start provides it.
internal fn Action.start_needs(self) -> List<Fact> {
  @at_start.needs + @throughout.filter(fact => not @at_start.adds.has(fact))
}

internal fn Action.end_needs(self) -> List<Fact> { @at_end.needs + @throughout }

internal fn Action.changes(self) -> List<Fact> {
  @at_start.adds + @at_start.removes + @at_end.adds + @at_end.removes
}

// Every fact that the action needs or changes.
internal fn Action.facts(self) -> List<Fact> {
  claim every fact: Fact {
    if @names(fact) { result.has(fact) }
  }

  @at_start.needs + @end_needs() + @changes()
}

internal spec fn Action.names(self, fact: Fact) -> Bool {
  @at_start.names(fact) or @throughout.has(fact) or @at_end.names(fact)
}

spec fn Endpoint.names(self, fact: Fact) -> Bool {
  @needs.has(fact) or @adds.has(fact) or @removes.has(fact)
}

internal spec fn Action.window_covers(self, start: Int, end: Int) -> Bool {
  @earliest_start <= start and if @due is some(due) { end <= due }
}

// The last tick at which a run may end, leaving the deadline aside.
internal fn Action.latest_end(self) -> Tick { @due else max_tick }

// The last tick that a plan may use.
internal fn Problem.last_tick(self) -> Tick {
  claim every tick: Tick {
    (tick > result) == (@deadline is some(deadline) and tick > deadline)
  }

  @deadline else max_tick
}

// A plan's finish may slip to the deadline, but not as far as an outside event that undoes the
// goal. With no deadline, it may not slip at all.
internal spec fn Problem.may_slip(self, finish: Int, to: Int) -> Bool {
  finish <= to
    and (if @deadline is some(deadline) { to <= deadline } else { to == finish })
    and every event in @outside_events {
      if finish < event.at <= to { are_disjoint(event.removes, @goal) }
    }
}

// The last tick that a plan's finish may slip to.
internal fn Problem.horizon(self, finish: Tick) -> Tick {
  claim if finish <= @last_tick() {
    @may_slip(finish, result) and not @may_slip(finish, result + 1)
  }

  goal = Set.of(@goal)
  var horizon = @deadline else finish
  for event in @outside_events {
    if finish < event.at <= horizon and event.removes.any(fact => goal.has(fact)) {
      horizon = event.at - 1
    }
  }

  horizon
}

// Whether the problem has one clear meaning.
pub spec fn is_valid(problem: Problem) -> Bool {
  (every i, action in problem.actions {
    every earlier in problem.actions[..i] { earlier.name != action.name }
  })
    and (every action in problem.actions { action.is_consistent() })
    and every event in problem.outside_events {
      every other in problem.outside_events {
        if event.at == other.at { are_disjoint(event.removes, other.adds) }
      }
    }
}

spec fn Action.is_consistent(self) -> Bool {
  are_disjoint(@at_start.adds, @at_start.removes)
    and are_disjoint(@at_end.adds, @at_end.removes)
    and are_disjoint(@at_start.removes, @throughout)
}

spec fn are_disjoint(facts: [Fact], others: [Fact]) -> Bool {
  every fact in facts { not others.has(fact) }
}

pub fn validate(problem: Problem) fails InvalidProblem {
  claim succeeds == is_valid(problem)

  var names = Set<Text>()
  for action in problem.actions {
    if not names.add(action.name) { fail :duplicate_action(action.name) }
    for endpoint in [action.at_start, action.at_end] {
      if endpoint.adds.first_where(fact => endpoint.removes.has(fact)) is some(fact) {
        fail :contradictory_action(action.name, fact)
      }
    }

    if action.at_start.removes.first_where(fact => action.throughout.has(fact)) is some(fact) {
      fail :self_defeating_action(action.name, fact)
    }
  }

  added = Set.of(problem.outside_events.flat_map(event => event.adds.map(fact => (event.at, fact))))
  for event in problem.outside_events {
    if event.removes.first_where(fact => added.has((event.at, fact))) is some(fact) {
      fail :contradictory_outside_events(event.at, fact)
    }
  }
}
