// Works out how soon each event could happen, if nothing were removed from here on. No real
// sequence can be sooner.

import ./gating { Gate, Gates }
import ./numbering { EventId, Task, end_of, start_of }
import ./situations { Situation }

// The time of an event that doesn't depend on the point that we count from.
const unbound = -1

// What the times are counted from.
pub type Base = tick_zero | running_start

pub type Forecast {
  times: List<Int>,
  // For each event, how many of the facts and events that it needs can't be had.
  missing: List<Size>,
}

// `lags` says how soon after the base each gate opens.
pub fn Forecast.new(
  task: Task,
  gates: Gates,
  situation: Situation,
  base: Base,
  lags: Map<Gate, Int>,
) -> Forecast {
  var forecast = Forecast {
    times: List.filled_by(task.events.size, id => if base == :tick_zero {
      Int(task.first_tick_of(id))
    } else {
      unbound
    }),
    missing: List.filled_by(task.events.size, id => situation.count_missing(task, id)),
  }

  for gate, lag in lags {
    for id in gates.waiters[gate] { forecast.times[id] = max(forecast.times[id], lag) }
  }

  forecast.play(task, gates, situation)
  forecast
}

// Returns none if the event can't happen.
pub fn Forecast.time_of(self, task: Task, id: EventId) -> Int? {
  if @missing[id] == 0 and @times[id] <= task.expiries[id] { @times[id] } else { none }
}

// Whether some event would be ready but for this gate. If none is, it can never hold one up.
pub fn Forecast.is_held_by(self, gates: Gates, gate: Gate, lag: Int) -> Bool {
  gates.waiters[gate].any(id => @missing[id] == 0 and @times[id] == lag)
}

data Due { time: Int, event: EventId }

fn is_sooner(a: Due, b: Due) -> Bool { (a.time, a.event) < (b.time, b.event) }

// Plays each event once, in order of time, as in Dijkstra's algorithm.
fn Forecast.play(edit self, task: Task, gates: Gates, situation: Situation) {
  var queue = Heap<Due>(), reached = copy situation.facts
  for id in situation.prospects(task) { @offer(task, id, edit queue) }

  while queue.pop(is_sooner) is some(due) {
    event = task.events[due.event]
    for fact in event.adds {
      if not reached.add(fact) { continue }
      for id in gates.waiters[gating.need_gate(task, fact)] {
        @supply(id, due.time, 1)
        @offer(task, id, edit queue)
      }
    }

    (partner, lag) = match event.kind {
      :start(job) => (end_of(job), Int(task.jobs[job].duration))
      :end(job) => (start_of(job), 0)
      :outside(_) => continue
    }

    if not situation.is_turn_of(task, partner) {
      @supply(partner, due.time, lag)
      @offer(task, partner, edit queue)
    }
  }
}

fn Forecast.supply(edit self, id: EventId, time: Int, lag: Int) {
  @missing[id] -= 1
  if time != unbound { @times[id] = max(@times[id], time + lag) }
}

fn Forecast.offer(self, task: Task, id: EventId, edit queue: Heap<Due>) {
  if @time_of(task, id) is some(time) { queue.push(Due { time, event: id }, is_sooner) }
}
