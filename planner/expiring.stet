// Finds, for each of a task's events, a tick after which no plan can have it.

import ./numbering { Task, end_of, start_of }

// An event expires at the deadline, when its job is due, or when a fact that it needs is removed
// for good.
pub fn find_expiries(task: Task) -> List<Int> {
  last_uses = last_usable_ticks(task)
  var expiries =
    task.events.map(event => event.needs.map(fact => last_uses[fact]).min() else task.last_tick)
  for id, job in task.jobs {
    expiries[end_of(id)] = min(expiries[end_of(id)], job.latest_end)
    expiries[start_of(id)] = min(expiries[start_of(id)], expiries[end_of(id)] - job.duration)
  }

  rule_out_overlong_jobs(task, edit expiries)
  expiries
}

// For each fact, the last tick at which an event could use it.
fn last_usable_ticks(task: Task) -> List<Int> {
  var usable_until = List.filled(task.fact_count, Int(task.last_tick))
  for event in task.events {
    :outside(tick) = event.kind else continue
    for fact in event.removes { usable_until[fact] = tick - 1 }
    for fact in event.adds { usable_until[fact] = task.last_tick }
  }

  for event in task.events {
    if event.kind is :outside(_) { continue }
    for fact in event.adds { usable_until[fact] = task.last_tick }
  }

  usable_until
}

// A job can't run if it outlasts every job or window that could hold a fact for it. That's an easy
// mistake to make, and the search would only find it out by trying everything else.
fn rule_out_overlong_jobs(task: Task, edit expiries: List<Int>) {
  holds = longest_holds(task)
  for id, job in task.jobs {
    for fact in job.throughout {
      // The hold has to start a tick sooner, and end a tick later.
      if task.events[start_of(id)].needs.has(fact) and holds[fact] < job.duration + 2 {
        expiries[start_of(id)] = -1
      }
    }
  }
}

// For each fact, the most ticks from an event that adds it until it's certain to be lost. The
// initial facts count as added at tick -1, and every fact as lost once the last tick is over.
fn longest_holds(task: Task) -> List<Int> {
  var longest = List.filled(task.fact_count, 0)
  var lost_at = List.filled(task.fact_count, task.last_tick + 1)
  for _, event in reverse task.events {
    for fact in event.adds {
      hold = match event.kind {
        :outside(tick) => lost_at[fact] - tick
        :start(job) if task.events[end_of(job)].removes.has(fact) => Int(task.jobs[job].duration)
        else => Int.max_value()
      }

      longest[fact] = max(longest[fact], hold)
    }

    if event.kind is :outside(tick) {
      for fact in event.removes { lost_at[fact] = min(lost_at[fact], tick) }
    }
  }

  for fact in task.initial.list() { longest[fact] = max(longest[fact], lost_at[fact] + 1) }
  longest
}
