// Finds how far the runs of a working plan can be put off, while its events keep their order.

part of replaying

// Limits on a list of delays, which has one for each run.
pub data Leeway { ceilings: List<Int>, links: List<Link> }

pub spec fn Leeway.is_for(self, run_count: Int) -> Bool {
  @ceilings.size == run_count and every link in @links { link.from != link.to }
}

pub spec fn Leeway.admits(self, delays: [Int]) -> Bool {
  network.is_no_later(delays, @ceilings) and network.respects(delays, @links)
}

// Every run has to end by the horizon, and by its due tick.
pub fn leeway_of(problem: Problem, runs: [Run], horizon: Tick) -> Leeway fails Flaw {
  proved require horizon <= problem.last_tick()
  claim if succeeds { result.is_for(runs.size) }
  claim if succeeds {
    every delays: Times {
      if are_delays(delays.all, runs.size) {
        result.admits(delays.all) == can_put_off(problem, runs, delays.all, horizon)
      }
    }
  }

  claim if succeeds and problems.is_valid(problem) {
    every i, run in runs {
      every action in problem.actions {
        if action.name == run.action {
          run.start + result.ceilings[i] + action.duration <= action.latest_end()
        }
      }
    }
  }

  whole = timeline_of(problem, runs)
  timeline = whole.without_idle_events(problem.scope())
  proof idle_events_limit_no_delay(problem, whole, timeline, problem.scope(), horizon)

  timeline.leeway(horizon)
}

fn Timeline.leeway(self, horizon: Tick) -> Leeway {
  proved require @events.size >= 2 * @spans.size
  claim result.is_for(@spans.size)
  claim every i, span in @spans { span.end() + result.ceilings[i] <= span.action.latest_end() }
  claim every delays: Times {
    if are_delays(delays.all, @spans.size) {
      result.admits(delays.all) == @allows(delays.all, horizon)
    }
  }

  ceilings = @spans.map(span => min(horizon, span.action.latest_end()) - span.end())
  var leeway = Leeway { ceilings, links: [] }
  for run in 0..@spans.size {
    invariant every delays: Times {
      if are_delays(delays.all, @spans.size) {
        leeway.admits(delays.all)
          == (@ends_by(delays.all, horizon) and every i in 0..run { @stays_ahead(i, delays.all) })
      }
    }

    leeway.keep_run_ahead(self, run)
    leeway.keep_event_ahead(self, run, @events[run])
    leeway.keep_event_ahead(self, run, @events[@spans.size + run])
  }

  leeway
}

// Keeps a run from overlapping the later runs of its action.
fn Leeway.keep_run_ahead(edit self, timeline: Timeline, run: Size) {
  proved require run < timeline.spans.size and @is_for(timeline.spans.size)
  claim @is_for(timeline.spans.size) and network.is_no_later(@ceilings, old @ceilings)
  claim every delays: Times {
    if are_delays(delays.all, @ceilings.size) {
      @admits(delays.all)
        == ((old self).admits(delays.all)
          and timeline.run_stays_ahead(timeline.spans[run], delays.all[run], delays.all))
    }
  }

  span = timeline.spans[run]
  for to, again in timeline.spans {
    if span.start < again.start and span.action.name == again.action.name {
      @links.push(Link { from: run, to, lag: span.end() - again.start })
    }
  }
}

// Keeps a run's start or end before the later events that interfere with it.
fn Leeway.keep_event_ahead(edit self, timeline: Timeline, run: Size, event: Event) {
  proved require run < timeline.spans.size and @is_for(timeline.spans.size)
  claim @is_for(timeline.spans.size) and network.is_no_later(@ceilings, old @ceilings)
  claim every delays: Times {
    if are_delays(delays.all, @ceilings.size) {
      @admits(delays.all)
        == ((old self).admits(delays.all)
          and timeline.event_stays_ahead(event, delays.all[run], delays.all))
    }
  }

  for position, other in timeline.events {
    if not event.must_precede(other) { continue }

    gap = other.at - event.at - 1
    match timeline.run_of(position) {
      some(to) => if to != run { @links.push(Link { from: run, to, lag: -gap }) }
      none => @ceilings[run] = min(@ceilings[run], gap)
    }
  }
}

fn Event.must_precede(self, other: Event) -> Bool {
  claim result == is_ordered(self, other)

  @at < other.at and (@disturbs(other) is not none or other.disturbs(self) is not none)
}

// Returns none for an outside event.
fn Timeline.run_of(self, position: Size) -> Size? {
  if position < @spans.size { return position }
  if position < 2 * @spans.size { position - @spans.size } else { none }
}
