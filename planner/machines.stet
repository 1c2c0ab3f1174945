// Notices a machine that has more work than there's time for. The search would only find that out
// by trying the jobs in every order.

import bitset { BitSet }
import ./numbering { EventId, FactId, JobId, Task, end_of, start_of }

// A machine is a fact that's only added by the ends of jobs whose starts use it up. So those jobs
// run one at a time, and since adding a fact interferes with needing it, a tick apart.
pub fn is_any_overbooked(task: Task) -> Bool {
  adders = adders_in_time(task)
  essential = essential_jobs(task, adders)
  for fact, events in adders {
    jobs = events.filter_map(id => job_giving_back(task, id, fact))
    if jobs.size < events.size { continue }

    load = jobs.filter(job => essential.has(job)).sum(job => i128(task.jobs[job].duration) + 1)
    if load - 1 > task.last_tick { return true }
  }

  false
}

// For each fact, the events that add it, leaving out any outside events after the deadline.
fn adders_in_time(task: Task) -> List<List<EventId>> {
  var adders = List.filled(task.fact_count, List<EventId>())
  for id, event in task.events {
    if event.kind is :outside(tick) and tick > task.last_tick { break }
    for fact in event.adds { adders[fact].push(id) }
  }

  adders
}

// The jobs that are each the only way to get one of the goal's facts.
fn essential_jobs(task: Task, adders: [List<EventId>]) -> BitSet {
  var essential = BitSet.new()
  for fact in task.goal {
    if task.initial.has(fact) { continue }
    first = adders[fact].first() else continue
    (:start(job) | :end(job)) = task.events[first].kind else continue
    if adders[fact].all(id => id == start_of(job) or id == end_of(job)) { essential.add(job) }
  }

  essential
}

// Returns the job that this event ends, if its start needs and removes the fact.
fn job_giving_back(task: Task, id: EventId, fact: FactId) -> JobId? {
  :end(job) = task.events[id].kind else return none
  start = task.events[start_of(job)]
  if start.needs.has(fact) and start.removes.has(fact) { job } else { none }
}
