// Which sequences of events make sense, if we leave time aside.

import bitset { BitSet }
import ./numbering { EventId, FactId, JobId, Task }

// Where a sequence of events leads.
pub data Situation {
  facts: BitSet,
  running: List<JobId>,  // In ascending order, so that equal situations have equal keys.
  next_outside: EventId,
}

pub type SituationKey = (List<u64>, List<JobId>, EventId)

pub fn Situation.new(task: Task) -> Situation {
  Situation { facts: task.initial, running: [], next_outside: task.first_outside() }
}

pub fn Situation.key(self) -> SituationKey { (copy @facts.key(), @running, @next_outside) }

// Whether the event can come next.
pub fn Situation.allows(self, task: Task, id: EventId) -> Bool {
  // The outside events have the highest ids, so the first test just keeps them in order.
  id <= @next_outside
    and @count_missing(task, id) == 0
    and @running.all(job => not interrupts(task, id, job))
}

// Counts the facts that the event lacks, and one more if it isn't its turn.
pub fn Situation.count_missing(self, task: Task, id: EventId) -> Size {
  task.events[id].needs.count(fact => not @facts.has(fact)) + Int(not @is_turn_of(task, id))
}

// A job's starts and ends take turns, and an outside event only has one.
pub fn Situation.is_turn_of(self, task: Task, id: EventId) -> Bool {
  match task.events[id].kind {
    :start(job) => not @running.has(job)
    :end(job) => @running.has(job)
    :outside(_) => id >= @next_outside
  }
}

// The events that could make a difference if nothing were removed from here on. An outside event
// then only counts if it's the first to bring some fact, which leaves out most of a calendar.
pub fn Situation.prospects(self, task: Task) -> List<EventId> {
  var ids = List.filled_by(task.first_outside(), id => EventId(id)), brought = copy @facts
  for id in @next_outside..task.events.size {
    var is_first = false
    for fact in task.events[id].adds {
      if brought.add(fact) { is_first = true }
    }

    if is_first { ids.push(id) }
  }

  ids
}

pub fn Situation.apply(edit self, task: Task, id: EventId) {
  event = task.events[id]
  for fact in event.removes { @facts.remove(fact) }
  for fact in event.adds { @facts.add(fact) }

  match event.kind {
    :start(job) => @running.insert(@running.partition_point(other => other < job), job)
    :end(job) => @running.retain(other => other != job)
    :outside(_) => @next_outside += 1
  }
}

pub fn Situation.is_goal(self, task: Task) -> Bool {
  @running.is_empty() and task.goal.all(fact => @facts.has(fact))
}

// A job's own end may use up a fact that the job needs throughout.
fn interrupts(task: Task, id: EventId, job: JobId) -> Bool {
  id != numbering.end_of(job)
    and task.events[id].removes.any(fact => task.jobs[job].throughout.has(fact))
}
