// What it means to put off a plan's runs and keep their order. These definitions are only used in
// proofs.

part of replaying

// Whether each run can be put off by its delay, with interfering events still in the same order,
// no action overlapping itself or ending after it's due, and everything over by the horizon.
pub spec fn can_put_off(problem: Problem, runs: [Run], delays: [Int], horizon: Int) -> Bool {
  opaque

  timeline_of(problem, runs) returns _
    and if timeline_of(problem, runs) returns timeline { timeline.allows(delays, horizon) }
}

spec fn Timeline.allows(self, delays: [Int], horizon: Int) -> Bool {
  are_delays(delays, @spans.size)
    and @ends_by(delays, horizon)
    and every run in 0..@spans.size { @stays_ahead(run, delays) }
}

spec fn Timeline.ends_by(self, delays: [Int], horizon: Int) -> Bool {
  every i, span in @spans {
    end = span.start + delay_of(i, delays) + span.action.duration
    end <= horizon and if span.action.due is some(due) { end <= due }
  }
}

spec fn Timeline.stays_ahead(self, run: Int, delays: [Int]) -> Bool {
  0 <= run < @spans.size
    and 2 * @spans.size <= @events.size
    and @run_stays_ahead(@spans[run], delay_of(run, delays), delays)
    and @event_stays_ahead(@events[run], delay_of(run, delays), delays)
    and @event_stays_ahead(@events[@spans.size + run], delay_of(run, delays), delays)
}

pub spec fn are_delays(delays: [Int], count: Int) -> Bool {
  delays.size == count and every delay in delays { delay >= 0 }
}

spec fn Timeline.run_stays_ahead(self, span: Span, delay: Int, delays: [Int]) -> Bool {
  every j, again in @spans {
    if span.start < again.start and span.action.name == again.action.name {
      span.start + delay + span.action.duration <= again.start + delay_of(j, delays)
    }
  }
}

spec fn Timeline.event_stays_ahead(self, event: Event, delay: Int, delays: [Int]) -> Bool {
  every j, other in @events {
    if is_ordered(event, other) { event.at + delay < other.at + delay_of(j, delays) }
  }
}

spec fn is_ordered(a: Event, b: Event) -> Bool {
  a.at < b.at and (interfere(a, b) or interfere(b, a))
}

// A start and an end move with their run, and an outside event stays where it is.
spec fn delay_of(position: Int, delays: [Int]) -> Int {
  if 0 <= position < delays.size { return delays[position] }
  if delays.size <= position < 2 * delays.size { delays[position - delays.size] } else { 0 }
}
