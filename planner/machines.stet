// Notices a machine that has more work than there's time for. The search would only find that out
// by trying the jobs in every order.

import graph { Graph }
import ../problems { Tick }
import ./numbering { EventId, FactId, JobId, Task, end_of, start_of }

// A machine is a fact that's only added by the ends of jobs whose starts use it up. So those jobs
// run one at a time, and since adding a fact interferes with needing it, a tick apart.
pub fn is_any_overbooked(task: Task) -> Bool {
  adders = adders_by_fact(task)
  due = essential_jobs(task, adders)
  for fact, events in adders {
    jobs = events.filter_map(id => job_giving_back(task, id, fact))
    if jobs.size < events.size { continue }

    booked = jobs.filter(job => due.has(job)).sorted_by(job => due[job])
    for from in Set.of(booked.map(job => task.jobs[job].earliest_start)) {
      if is_overbooked_from(task, booked, due, from) { return true }
    }
  }

  false
}

// Whether the jobs that can't start before this tick would be late, even if they could all start at
// it. They have to be listed by when they're due, since no other order would then do better.
fn is_overbooked_from(task: Task, booked: [JobId], due: Map<JobId, Int>, from: Tick) -> Bool {
  var start: Int = from
  for id in booked {
    job = task.jobs[id]
    if job.earliest_start < from { continue }
    if start + job.duration > due[id] { return true }
    start += job.duration + 1
  }

  false
}

// For each fact, the events that add it.
fn adders_by_fact(task: Task) -> List<List<EventId>> {
  var adders = List.filled(task.fact_count, List<EventId>())
  for id, event in task.events {
    for fact in event.adds { adders[fact].push(id) }
  }

  adders
}

// Returns the jobs that have to run, and for each, a tick by which its first run has to end. Each
// is the only way to get a fact that the goal needs, or that another of them does.
fn essential_jobs(task: Task, adders: [List<EventId>]) -> Map<JobId, Int> {
  sources = List.filled_by(task.fact_count, fact => only_source(task, adders[fact], fact))
  waits_for = Graph.filled_by(task.jobs.size, (edit graph, job) => {
    for fact in task.events[start_of(job)].needs + task.events[end_of(job)].needs {
      if sources[fact] is some(source) { graph.add(source) }
    }
  })

  // Backward, a job comes before those that it waits for, unless they also wait for it.
  // allow(slow-guard): it takes one pass over the goal.
  order = waits_for.postorder(task.goal.filter_map(fact => sources[fact].map(job => Int(job))))
  var due = Map.of(order, job => (JobId(job), min(task.jobs[job].latest_end, task.last_tick)))
  for _, job in reverse order {
    for (id, tick) in [
      (start_of(job), due[job] - task.jobs[job].duration),
      (end_of(job), due[job]),
    ] {
      for fact in task.events[id].needs {
        source = sources[fact] else continue
        lead = if adders[fact].has(start_of(source)) { task.jobs[source].duration } else { 0 }
        due[source] = min(due[source], max(tick - 1 + lead, 0))
      }
    }
  }

  due
}

// Returns the job without which the fact can't hold, given the events that add it.
fn only_source(task: Task, adders: [EventId], fact: FactId) -> JobId? {
  if task.initial.has(fact) { return none }
  (:start(job) | :end(job)) = task.events[try adders.first()].kind else return none
  if adders.all(id => id == start_of(job) or id == end_of(job)) { job } else { none }
}

// Returns the job that this event ends, if its start needs and removes the fact.
fn job_giving_back(task: Task, id: EventId, fact: FactId) -> JobId? {
  :end(job) = task.events[id].kind else return none
  start = task.events[start_of(job)]
  if start.needs.has(fact) and start.removes.has(fact) { job } else { none }
}
