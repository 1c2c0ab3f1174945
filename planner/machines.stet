// Notices a machine that has more work than there's time for. The search would only find that out
// by trying the jobs in every order.

import bitset { BitSet }
import ../problems { Tick }
import ./numbering { EventId, FactId, JobId, Task, end_of, start_of }

// A machine is a fact that's only added by the ends of jobs whose starts use it up. So those jobs
// run one at a time, and since adding a fact interferes with needing it, a tick apart.
pub fn is_any_overbooked(task: Task) -> Bool {
  adders = adders_in_time(task)
  essential = essential_jobs(task, adders)
  for fact, events in adders {
    jobs = events.filter_map(id => job_giving_back(task, id, fact))
    if jobs.size < events.size { continue }

    booked = jobs.filter(job => essential.has(job)).sorted_by(job => task.jobs[job].latest_end)
    for from in Set.of(booked.map(job => task.jobs[job].earliest_start)) {
      if is_overbooked_from(task, booked, from) { return true }
    }
  }

  false
}

// Whether the jobs that can't start before this tick would be late, even if they could all start at
// it. They have to be listed by when they're due, since no other order would then do better.
fn is_overbooked_from(task: Task, booked: [JobId], from: Tick) -> Bool {
  var start: Int = from
  for id in booked {
    job = task.jobs[id]
    if job.earliest_start < from { continue }
    if start + job.duration > min(job.latest_end, task.last_tick) { return true }
    start += job.duration + 1
  }

  false
}

// For each fact, the events that add it, leaving out any outside events after the deadline.
fn adders_in_time(task: Task) -> List<List<EventId>> {
  var adders = List.filled(task.fact_count, List<EventId>())
  for id, event in task.events {
    if event.kind is :outside(tick) and tick > task.last_tick { break }
    for fact in event.adds { adders[fact].push(id) }
  }

  adders
}

// The jobs that are each the only way to get one of the goal's facts.
fn essential_jobs(task: Task, adders: [List<EventId>]) -> BitSet {
  var essential = BitSet.new()
  for fact in task.goal {
    if task.initial.has(fact) { continue }
    first = adders[fact].first() else continue
    (:start(job) | :end(job)) = task.events[first].kind else continue
    if adders[fact].all(id => id == start_of(job) or id == end_of(job)) { essential.add(job) }
  }

  essential
}

// Returns the job that this event ends, if its start needs and removes the fact.
fn job_giving_back(task: Task, id: EventId, fact: FactId) -> JobId? {
  :end(job) = task.events[id].kind else return none
  start = task.events[start_of(job)]
  if start.needs.has(fact) and start.removes.has(fact) { job } else { none }
}
