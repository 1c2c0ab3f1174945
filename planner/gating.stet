// Says how each event holds up those that come after it in a sequence.
//
// A gate is something that later events wait for, such as "the valve may be closed". An event can't
// happen until all its gates are open, and it then keeps others shut for a while. So the search can
// remember when each gate opens, and forget the events that shut it.

import ../problems { Tick }
import ./numbering { EventId, FactId, JobId, Task }

pub type Gate = Size

// Two events interfere if they use the same fact in different ways.
type Use = need | add | remove

// The gate stays shut until `lag` ticks after the event.
pub data Delay { gate: Gate, lag: Int }

pub type Gates {
  // These two have an item for each event.
  pub readonly waits: List<List<Gate>>,
  pub readonly delays: List<List<Delay>>,
  // For each gate, the starts and ends that wait for it.
  pub readonly waiters: List<List<EventId>>,
  // For each gate, the ticks of the outside events that use it, in order.
  appointments: List<List<Tick>>,
}

// A plan can't finish until this gate opens.
pub const finish_gate: Gate = 0

// Each event has a gate of its own, which keeps a job's starts and ends in step.
fn event_gate(id: EventId) -> Gate { 1 + id }

pub fn start_gate(job: JobId) -> Gate { event_gate(numbering.start_of(job)) }

pub fn end_gate(job: JobId) -> Gate { event_gate(numbering.end_of(job)) }

pub fn need_gate(task: Task, fact: FactId) -> Gate { fact_gate(task, fact, :need) }

fn fact_gate(task: Task, fact: FactId, use: Use) -> Gate {
  1 + task.events.size + fact * Use.all.size + Int(use)
}

pub fn Gates.new(task: Task) -> Gates {
  waits = List.filled_by(task.events.size, id => waits_of(task, id))
  delays = List.filled_by(task.events.size, id => delays_of(task, id))

  gate_count = 1 + task.events.size + task.fact_count * Use.all.size
  var appointments = List.filled(gate_count, List<Tick>())
  var waiters = List.filled(gate_count, List<EventId>())
  for id, event in task.events {
    for gate in waits[id] {
      if event.kind is :outside(tick) {
        appointments[gate].push(tick)
      } else {
        waiters[gate].push(id)
      }
    }
  }

  Gates { waits, delays, waiters, appointments }
}

// Returns the last tick for a job's event, given the first outside event that comes after it in the
// sequence. Outside events can't wait, so their gates have to be open in time.
pub fn Gates.latest(self, task: Task, id: EventId, next_outside: EventId) -> Int {
  var latest = task.expiries[id]
  pending = task.outside_tick(next_outside) else return latest
  for delay in @delays[id] {
    ticks = @appointments[delay.gate]
    if ticks.get(ticks.partition_point(tick => tick < pending)) is some(due) {
      latest = min(latest, due - delay.lag)
    }
  }

  latest
}

fn uses_of(task: Task, id: EventId) -> List<(FactId, Use)> {
  event = task.events[id]
  event.needs.map(fact => (fact, Use.need))
    + event.adds.map(fact => (fact, Use.add))
    + event.removes.map(fact => (fact, Use.remove))
}

fn waits_of(task: Task, id: EventId) -> List<Gate> {
  uses_of(task, id).map(((fact, use)) => fact_gate(task, fact, use)) + [event_gate(id)]
}

fn delays_of(task: Task, id: EventId) -> List<Delay> {
  var delays = List<Delay>()
  for (fact, use) in uses_of(task, id) {
    for other in Use.all {
      if other != use {
        delays.push(Delay { gate: fact_gate(task, fact, other), lag: 1 })
      }
    }
  }

  match task.events[id].kind {
    :start(job) => {
      duration = task.jobs[job].duration
      delays.push(Delay { gate: end_gate(job), lag: duration })
      delays.push(Delay { gate: finish_gate, lag: duration })

      // The end would shut these too, but this shows at once when a job can't fit inside another.
      for fact in task.jobs[job].throughout {
        if not task.events[numbering.end_of(job)].removes.has(fact) {
          delays.push(Delay { gate: fact_gate(task, fact, :remove), lag: duration + 1 })
        }
      }
    }
    :end(job) => delays.push(Delay { gate: start_gate(job), lag: 0 })
    :outside(_) => delays.push(Delay { gate: finish_gate, lag: 0 })
  }

  delays
}
