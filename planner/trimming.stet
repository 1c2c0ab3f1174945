// Takes the search's detours out of a sequence. With fewer events there are fewer constraints, so
// what's left can still be timed.

import ./numbering { EventId, Task, end_of }
import ./situations { Situation }

pub fn trim(task: Task, take sequence: List<EventId>) -> List<EventId> {
  loop {
    size_before = sequence.size
    var position = 0
    while position < sequence.size {
      if without_run(task, sequence, position) is some(shorter) {
        sequence = shorter
      } else {
        position += 1
      }
    }

    if sequence.size == size_before { return sequence }
  }
}

// Leaves out the run that starts at this position, and those that then can't start. Returns none if
// no run starts there, or if the rest doesn't reach the goal.
fn without_run(task: Task, sequence: [EventId], position: Size) -> List<EventId>? {
  if task.events[sequence[position]].kind is not :start(_) { return none }

  var situation = Situation.new(task), kept = List<EventId>()
  for at, id in sequence {
    if at != position and situation.allows(task, id) {
      situation.apply(task, id)
      kept.push(id)
    } else if not can_skip(task, situation, id) {
      return none
    }
  }

  if situation.is_goal(task) { kept } else { none }
}

fn can_skip(task: Task, situation: Situation, id: EventId) -> Bool {
  match task.events[id].kind {
    :start(_) => true
    :end(job) => not situation.running.has(job)
    :outside(_) => false
  }
}
