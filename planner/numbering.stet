// A problem in the form that the planner works on, with numbers in place of names.

import bitset { BitSet }
import ../problems { Fact, Length, OutsideEvent, Problem, Tick }
import ./expiring { find_expiries }
import ./usefulness { useful_actions }

// In an open-ended task, a limit that's this late is as good as none.
pub const far_future = problems.max_tick / 2

pub type FactId = Size
pub type JobId = Size
pub type EventId = Size

pub type Kind = start(JobId) | end(JobId) | outside(Tick)

pub data Event { kind: Kind, needs: List<FactId>, adds: List<FactId>, removes: List<FactId> }

// An action that could help to reach the goal.
pub data Job {
  name: Text,
  duration: Length,
  throughout: List<FactId>,
  earliest_start: Tick,
  latest_end: Tick,
}

pub data Task {
  fact_count: Size,
  initial: BitSet,
  jobs: List<Job>,
  // Each job's start and end, and then the outside events in order of time, one for each tick.
  // None is after the last tick.
  events: List<Event>,
  // For each event, a tick after which no plan can have it. It's negative if none ever can.
  expiries: List<Int>,
  goal: List<FactId>,
  last_tick: Tick,
}

pub fn Task.new(problem: Problem) -> Task {
  var ids = Map<Fact, FactId>(), jobs = List<Job>(), events = List<Event>()
  for job, action in useful_actions(problem) {
    jobs.push(Job {
      name: action.name,
      duration: action.duration,
      throughout: number(edit ids, action.throughout),
      earliest_start: action.earliest_start,
      latest_end: action.latest_end(),
    })

    events.push(Event {
      kind: :start(job),
      needs: number(edit ids, action.start_needs()),
      adds: number(edit ids, action.at_start.adds),
      removes: number(edit ids, action.at_start.removes),
    })

    events.push(Event {
      kind: :end(job),
      needs: number(edit ids, action.end_needs()),
      adds: number(edit ids, action.at_end.adds),
      removes: number(edit ids, action.at_end.removes),
    })
  }

  last_tick = problem.last_tick()
  for outside in merge_by_tick(problem.outside_events) {
    // `find_runs` has dropped these, but `plain_bound` tries earlier deadlines with the same
    // events.
    if outside.at > last_tick { break }

    events.push(Event {
      kind: :outside(outside.at),
      needs: [],
      adds: number(edit ids, outside.adds),
      removes: number(edit ids, outside.removes),
    })
  }

  initial = BitSet.of(number(edit ids, problem.initial))
  goal = number(edit ids, problem.goal)
  var task = Task { fact_count: ids.size, initial, jobs, events, expiries: [], goal, last_tick }
  task.expiries = find_expiries(task)
  task
}

pub fn start_of(job: JobId) -> EventId { 2 * job }

pub fn end_of(job: JobId) -> EventId { 2 * job + 1 }

// Returns the other end of the same job.
pub fn Task.partner_of(self, id: EventId) -> EventId? {
  match @events[id].kind {
    :start(job) => end_of(job)
    :end(job) => start_of(job)
    :outside(_) => none
  }
}

// Whether nothing is due, and no sequence that fits in memory could get as far as `far_future`.
// With these sizes it would take over 2^32 jobs, one after another.
pub fn Task.is_open_ended(self) -> Bool {
  @last_tick == problems.max_tick
    and @jobs.all(job => job.latest_end == problems.max_tick)
    and @jobs.all(job => job.duration < 1 << 25 and job.earliest_start <= far_future / 2)
    and not @events.any(event => event.kind is :outside(tick) and tick > far_future / 2)
}

// From this tick on, no job that could run has to wait for its earliest start.
pub fn Task.last_release(self) -> Tick {
  var last: Tick = 0
  for id, job in @jobs {
    if job.earliest_start <= @expiries[start_of(id)] { last = max(last, job.earliest_start) }
  }

  last
}

pub fn Task.first_outside(self) -> EventId { 2 * @jobs.size }

// The event can't happen before this tick, even if nothing else holds it up.
pub fn Task.first_tick_of(self, id: EventId) -> Tick {
  match @events[id].kind {
    :start(job) => @jobs[job].earliest_start
    :end(_) => 0
    :outside(tick) => tick
  }
}

// Returns none if the id isn't an outside event's, as when it's past the last of them.
pub fn Task.outside_tick(self, id: EventId) -> Tick? {
  if (try @events.get(id)).kind is :outside(tick) { tick } else { none }
}

// Returns the facts' ids, without repeats, and gives an id to each fact that's new.
fn number(edit ids: Map<Fact, FactId>, facts: [Fact]) -> List<FactId> {
  var found = facts.map(fact => ids.get_or_insert(fact, ids.size))
  found.sort()
  found.dedup()
  found
}

// The goal can't be reached between two outside events that share a tick, so they count as one.
pub fn merge_by_tick(events: [OutsideEvent]) -> List<OutsideEvent> {
  var merged = Map<Tick, OutsideEvent>()
  for event in events {
    edit whole = merged.get_or_insert(event.at, OutsideEvent { at: event.at })
    whole.adds.extend(event.adds)
    whole.removes.extend(event.removes)
  }

  merged.values().sorted_by(event => event.at)
}
