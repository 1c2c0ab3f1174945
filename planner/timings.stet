// Checks, an event at a time, that a sequence can still be given times.
//
// A running job's start isn't fixed, since its end may yet have to wait, and would pull the start
// along, with all that depends on it. That's the only way for the future to move the past. So of
// the whole temporal network, we only keep the longest paths from tick 0 and from each of those
// starts.
//
// Every plan has a sorted sequence, in which no event is earlier than those before it. So a
// shortcut loses no plan as long as it keeps the sorted sequences.

import ../problems { Tick }
import ./forecasts { Forecast }
import ./gating { Delay, Gate, Gates }
import ./numbering { EventId, JobId, Task, end_of }
import ./situations { Situation }

// A point in time, and what has to come after it.
pub type Anchor {
  // The last tick that this point can move to.
  latest: Int,
  // How soon after this point each gate can open. A gate that isn't here doesn't depend on it.
  lags: Map<Gate, Int> = Map(),
}

pub type Timing {
  origin: Anchor = Anchor { latest: 0 },
  // The start of each job that's running.
  starts: Map<JobId, Anchor> = Map(),
}

// No times fit the sequence.
data Impossible {}

pub fn Timing.new() -> Timing { Timing {} }

// Returns the timing with one more event, or none if that's impossible.
pub fn Timing.after(self, task: Task, gates: Gates, id: EventId, next_outside: EventId) -> Timing? {
  var next = copy self
  {
    match task.events[id].kind {
      :start(job) => next.start(task, gates, job, gates.latest(task, id, next_outside))
      :end(job) => next.end(task, gates, job, gates.latest(task, id, next_outside))
      :outside(tick) => next.origin.record(gates.delays[id], tick, task.last_tick)
    }

    next.pull_starts(task, gates)
  } catch Impossible(_) {
    return none
  }

  next
}

// Forgets the gates that can no longer hold anything up, so that timings differ only where it
// matters. Returns the forecast from tick 0, or none if a running job can't end.
pub fn Timing.look_ahead(edit self, task: Task, gates: Gates, situation: Situation) -> Forecast? {
  forecast = Forecast.new(task, gates, situation, :tick_zero, @origin.lags)
  @origin.forget_idle_gates(gates, forecast)

  for job, edit start in @starts {
    duration = task.jobs[job].duration
    end_tick = try forecast.time_of(task, end_of(job))
    if end_tick > start.latest + duration { return none }

    from_start = Forecast.new(task, gates, situation, :running_start, start.lags)
    end_lag = try from_start.time_of(task, end_of(job))
    if end_lag > duration { return none }
    start.forget_idle_gates(gates, from_start)
  }

  forecast
}

// The first tick by which everything in the sequence can be over.
pub fn Timing.finish(self) -> Int { @origin.opening([gating.finish_gate]) else 0 }

// Whether this can stand in for `other`, which has to be in the same situation. `pending` is the
// tick of the next outside event, and `last_release` is the last of the jobs' earliest starts.
pub fn Timing.is_as_loose_as(self, other: Timing, pending: Tick?, last_release: Tick) -> Bool {
  if not @origin.opens_as_soon_as(other.origin) { return false }

  @starts.all((job, start) => {
    theirs = other.starts[job]
    if not start.opens_as_soon_as(theirs) { return false }
    if start.latest >= theirs.latest { return true }

    // In a sorted sequence, a job that's running started no later than the next outside event.
    if pending is some(tick) { return start.latest >= tick }

    // The rest of a plan can't slide to before an earliest start.
    if start.latest < last_release { return false }
    @origin.leaves_as_much_room(start.latest, other.origin, theirs.latest)
  })
}

// Whether this could stand in for `other` if the rest of the plan were free to happen any time
// later.
pub fn Timing.can_catch_up_with(self, other: Timing) -> Bool {
  @starts.all(
    (job, start) => start.latest >= numbering.far_future
      and start.opens_as_soon_as(other.starts[job])
  )
}

// Makes this able to stand in wherever `other` can too, which has to be in the same situation. No
// sequence need have the timing that results.
pub fn Timing.loosen_to(edit self, other: Timing) {
  @origin.loosen_to(other.origin)
  for job, edit start in @starts { start.loosen_to(other.starts[job]) }
}

// Sorts similar timings together: first by which gates they have, and then by their ticks.
pub fn Timing.sort_key(self) -> (List<List<Gate>>, List<Int>) {
  var gates = List<List<Gate>>(), ticks = List<Int>()
  for anchor in @starts.keys().sorted().map(job => @starts[job]) + [@origin] {
    shut = anchor.lags.keys().sorted()
    for gate in shut { ticks.push(anchor.lags[gate]) }
    ticks.push(anchor.latest)
    gates.push(shut)
  }

  (gates, ticks)
}

fn Timing.start(edit self, task: Task, gates: Gates, job: JobId, latest: Int) {
  id = numbering.start_of(job)
  var start = Anchor { latest }
  start.record(gates.delays[id], 0, latest)
  @wait_for(gates.waits[id], start, 0)
  @origin.precede(start, task.jobs[job].earliest_start)
  @starts[job] = start
}

fn Timing.end(edit self, task: Task, gates: Gates, job: JobId, latest: Int) {
  duration = task.jobs[job].duration
  var start = @starts.swap_remove(job) else panic("only a running job ends")
  start.record(gates.delays[end_of(job)], duration, latest)
  @wait_for(gates.waits[end_of(job)], start, duration)

  // The job's next start will set this gate afresh.
  @origin.lags.swap_remove(gating.end_gate(job))
  for _, edit other in @starts { other.lags.swap_remove(gating.end_gate(job)) }
}

// Every running job will end, so we make each end wait for its gates now, and find conflicts early.
fn Timing.pull_starts(edit self, task: Task, gates: Gates) {
  for job in @starts.keys() {
    @wait_for(gates.waits[end_of(job)], @starts[job], task.jobs[job].duration)
  }

  for job, start in @starts {
    if start.opening(gates.waits[end_of(job)]) is some(lag) and lag > task.jobs[job].duration {
      fail Impossible {}
    }
  }
}

// Makes the event that's `offset` ticks after `start` wait for some gates.
fn Timing.wait_for(edit self, waits: [Gate], start: Anchor, offset: Int) {
  @origin.precede(start, (@origin.opening(waits) else 0) - offset)
  for _, edit other in @starts {
    if other.opening(waits) is some(lag) { other.precede(start, lag - offset) }
  }
}

// Returns how soon after this point the gates can all be open, or none if none depends on it.
fn Anchor.opening(self, waits: [Gate]) -> Int? {
  var longest: Int? = none
  for gate in waits {
    if @lags.get(gate) is some(lag) { longest = max(longest else lag, lag) }
  }

  longest
}

// Adds an event that's exactly `offset` ticks after this point, and no later than `latest`.
fn Anchor.record(edit self, delays: [Delay], offset: Int, latest: Int) {
  @limit(latest - offset)
  for delay in delays { @delay(delay.gate, offset + delay.lag) }
}

// Adds another point that's at least `lag` ticks after this one.
fn Anchor.precede(edit self, later: Anchor, lag: Int) {
  @limit(later.latest - lag)
  for gate, further in later.lags { @delay(gate, lag + further) }
}

fn Anchor.limit(edit self, latest: Int) {
  if latest < 0 { fail Impossible {} }
  @latest = min(@latest, latest)
}

// A negative lag is raised to 0, or else lags could shrink forever, and the search might never end.
// In a sorted sequence, no later event is before this point anyway.
fn Anchor.delay(edit self, gate: Gate, lag: Int) {
  edit known = @lags.get_or_insert(gate, 0)
  known = max(known, lag)
}

fn Anchor.forget_idle_gates(edit self, gates: Gates, forecast: Forecast) {
  @lags =
    @lags.filter((gate, lag) => gate == gating.finish_gate or forecast.is_held_by(gates, gate, lag))
}

fn Anchor.loosen_to(edit self, other: Anchor) {
  @latest = max(@latest, other.latest)
  @lags.retain((gate, _) => other.lags.has(gate))
  for gate, edit lag in @lags { lag = min(lag, other.lags[gate]) }
}

fn Anchor.opens_as_soon_as(self, other: Anchor) -> Bool {
  @lags.all((gate, lag) => other.lags.get(gate) is some(theirs) and lag <= theirs)
}

// Once the outside events are over, the rest of a plan can slide earlier as a whole. So a start's
// limit only matters in relation to the gates that open after it. Without this, jobs that keep each
// other going would lead to new states forever, each with a later limit than the last.
fn Anchor.leaves_as_much_room(self, limit: Int, other: Anchor, other_limit: Int) -> Bool {
  @lags.all((gate, tick) => tick - limit <= max(0, other.lags[gate] - other_limit))
}
