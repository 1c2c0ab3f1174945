// Judges a list of timed actions by the rules, and says how late they can run. It knows nothing of
// how plans are found.

part histories, lateness, leeway, rules, proofs/finish, proofs/idle_events, proofs/same_order

import ./network { Link, Times }
import ./problems { Action, Fact, InvalidProblem, Problem, Scope, Tick }

// One run of the action with this name.
pub data Run { action: Text, start: Tick }

pub type Cause = start_of(Text) | end_of(Text) | outside

// Why some runs aren't a working plan.
pub type Flaw =
  | unknown_action(Text)
  | ends_late(Run)
  | overlaps_itself(Run)
  | interference(Tick, Cause, Cause, Fact)
  | unmet_need(Tick, Cause, Fact)
  | interrupted(Tick, Run, Fact)
  | goal_not_reached
  | starts_too_early(Run)
  | ends_after_due(Run)

Cause is Shown {
  fn text(self) -> Text {
    match self {
      :start_of(action) => "the start of \"{action}\""
      :end_of(action) => "the end of \"{action}\""
      :outside => "an outside event"
    }
  }
}

Flaw is Shown {
  fn text(self) -> Text {
    match self {
      :unknown_action(name) => "no action is named \"{name}\""
      :ends_late(run) => "\"{run.action}\" starts at tick {run.start}, too late to end in time"
      :overlaps_itself(run) => "\"{run.action}\" starts at tick {run.start}, while it's running"
      :interference(tick, first, second, fact) =>
        "at tick {tick}, {first} and {second} interfere over \"{fact}\""
      :unmet_need(tick, cause, fact) => "at tick {tick}, {cause} lacks \"{fact}\""
      :interrupted(tick, run, fact) => "at tick {tick}, \"{run.action}\" loses \"{fact}\""
      :goal_not_reached => "the goal isn't reached in time"
      :starts_too_early(run) =>
        "\"{run.action}\" starts at tick {run.start}, before its earliest start"
      :ends_after_due(run) =>
        "\"{run.action}\" starts at tick {run.start}, so it ends after it's due"
    }
  }
}

// A run, with the action that it names.
pub data Span { action: Action, start: Tick }

data Event { at: Int, cause: Cause, needs: List<Fact>, adds: List<Fact>, removes: List<Fact> }
  where at >= 0

// Everything that happens. The events are the spans' starts, their ends, and then the outside ones.
data Timeline { initial: List<Fact>, spans: List<Span>, events: List<Event> }

// Returns the first tick at which every run has ended and the goal holds.
pub fn replay(problem: Problem, runs: [Run]) -> Tick fails InvalidProblem | Flaw {
  claim if succeeds { solves(problem, runs, result) }
  claim (fails InvalidProblem) == not problems.is_valid(problem)
  claim if fails and problems.is_valid(problem) {
    every finish: Tick { not solves(problem, runs, finish) }
  }

  claim every due in 0..=problem.last_tick() {
    if problems.is_valid(problem) and works_by(problem, runs, due) { succeeds and result <= due }
  }

  problems.validate(problem)
  whole = timeline_of(problem, runs)
  timeline = whole.without_idle_events(problem.scope())
  proof idle_events_change_nothing(problem, whole, timeline, problem.scope())

  timeline.check_windows()
  timeline.check_ends(problem.last_tick())
  timeline.check_repeats()
  timeline.check_instants()
  timeline.check_throughout()

  history = timeline.history()
  timeline.check_needs(history)
  timeline.finish(history, problem.goal, problem.last_tick()) else fail Flaw.goal_not_reached
}

pub fn spans_of(actions: [Action], runs: [Run]) -> List<Span> fails Flaw {
  claim succeeds == are_declared(runs, actions)
  claim if succeeds { stand_for(result, actions, runs) }

  var spans = List<Span>()
  for run in runs {
    action =
      actions.first_where(each => each.name == run.action) else fail :unknown_action(run.action)
    spans.push(Span { action, start: run.start })
  }

  spans
}

pub fn Span.end(self) -> Int { @start + @action.duration }

fn Span.run(self) -> Run { Run { action: @action.name, start: @start } }

fn Span.start_event(self) -> Event {
  claim result.starts(self)

  Event {
    at: @start,
    cause: :start_of(@action.name),
    needs: @action.start_needs(),
    adds: @action.at_start.adds,
    removes: @action.at_start.removes,
  }
}

fn Span.end_event(self) -> Event {
  claim result.ends(self)

  Event {
    at: @end(),
    cause: :end_of(@action.name),
    needs: @action.end_needs(),
    adds: @action.at_end.adds,
    removes: @action.at_end.removes,
  }
}

fn timeline_of(problem: Problem, runs: [Run]) -> Timeline fails Flaw {
  claim succeeds == are_declared(runs, problem.actions)
  claim if succeeds {
    stand_for(result.spans, problem.actions, runs) and result.follows(problem)
  }

  claim if succeeds { result.has_every_end() }

  spans = spans_of(problem.actions, runs)
  outside = problem.outside_events.map(event => Event {
    at: event.at,
    cause: :outside,
    needs: [],
    adds: event.adds,
    removes: event.removes,
  })

  events = spans.map(span => span.start_event()) + spans.map(span => span.end_event()) + outside
  Timeline { initial: problem.initial, spans, events }
}

// The checks compare events in pairs, so idle outside events would be costly.
fn Timeline.without_idle_events(self, scope: Scope) -> Timeline {
  proved require @events.size >= 2 * @spans.size
  claim result.abridges(self, scope)

  var events = copy @events[..2 * @spans.size]
  for event in @events[2 * @spans.size..] {
    if scope.is_touched_by(event.at, event.adds, event.removes) { events.push(event) }
  }

  Timeline { ..self, events }
}

fn Timeline.check_windows(self) fails Flaw {
  claim succeeds == @keeps_windows()

  for span in @spans {
    if span.start < span.action.earliest_start { fail :starts_too_early(span.run()) }
    if span.action.due is some(due) and span.end() > due { fail :ends_after_due(span.run()) }
  }
}

fn Timeline.check_ends(self, last_tick: Tick) fails Flaw {
  claim succeeds == every span in @spans { span.start + span.action.duration <= last_tick }

  for span in @spans {
    if span.end() > last_tick { fail :ends_late(span.run()) }
  }
}

fn Timeline.check_repeats(self) fails Flaw {
  claim succeeds == @spaces_repeats()

  for i, span in @spans {
    for j, again in @spans {
      if i != j
          and span.start <= again.start < span.end()
          and span.action.name == again.action.name {
        fail :overlaps_itself(again.run())
      }
    }
  }
}

fn Timeline.check_instants(self) fails Flaw {
  claim succeeds == @separates_interference()

  for i, event in @events {
    for j, other in @events {
      if i != j and event.at == other.at and event.disturbs(other) is some(fact) {
        fail :interference(event.at, event.cause, other.cause, fact)
      }
    }
  }
}

// Returns a fact that this event changes and the other needs, or that it removes and the other
// adds.
fn Event.disturbs(self, other: Event) -> read Fact? {
  claim (result is not none) == interfere(self, other)

  @removes.first_where(fact => other.needs.has(fact) or other.adds.has(fact))
    else @adds.first_where(fact => other.needs.has(fact))
}

fn Timeline.check_throughout(self) fails Flaw {
  claim succeeds == @keeps_facts_throughout()

  for span in @spans {
    for fact in span.action.throughout {
      for event in @events {
        if span.start <= event.at < span.end() and event.removes.has(fact) {
          fail :interrupted(event.at, span.run(), fact)
        }
      }
    }
  }
}

fn Timeline.check_needs(self, history: History) fails Flaw {
  proved require history.is_of(self)
  claim succeeds == @meets_needs()

  for event in @events {
    for fact in event.needs {
      if not history.holds_after(fact, event.at - 1) {
        fail :unmet_need(event.at, event.cause, fact)
      }
    }
  }
}

// Nothing changes between events, so the goal is first reached at one of them, or at tick 0.
fn Timeline.finish(self, history: History, goal: [Fact], last_tick: Tick) -> Tick? {
  proved require @has_every_end() and history.is_of(self)

  claim if result is some(finish) {
    finish <= last_tick and @first_reaches(goal, finish)
  } else {
    every tick in 0..=last_tick { not @reaches(goal, tick) }
  }

  if @is_done(history, goal, 0) { return 0 }

  var first = last_tick + 1
  for event in @events {
    if event.at < first and @is_done(history, goal, event.at) { first = event.at }
  }

  prove every tick in 0..first { not @reaches(goal, tick) } by {
    only_events_reach_the_goal(self, goal, tick)
  }

  if first <= last_tick { first } else { none }
}

fn Timeline.is_done(self, history: History, goal: [Fact], tick: Int) -> Bool {
  proved require history.is_of(self)
  claim result == @reaches(goal, tick)

  @spans.all(span => span.end() <= tick) and goal.all(fact => history.holds_after(fact, tick))
}
