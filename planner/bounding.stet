// Finds a tick before which no plan can finish, without a search.

import ../problems { Problem, Tick }
import ./estimates
import ./forecasts { Forecast }
import ./gating { Gate, Gates }
import ./machines
import ./numbering { Task, end_of, start_of }
import ./situations { Situation }

// Returns the first deadline that isn't plainly too soon, given one that can be met.
pub fn plain_bound(take problem: Problem, met: Tick) -> Tick {
  var low: Tick = 0, high = met
  while low < high {
    middle = (low + high) / 2
    problem.deadline = last_chance(problem, middle)
    if is_plainly_impossible(Task.new(problem)) { low = middle + 1 } else { high = middle }
  }

  low
}

// A plan can't finish while the goal lacks a fact that only outside events add. If the deadline
// falls in such a wait, this returns an earlier one that allows the same plans, and is easier to
// rule out.
pub fn last_chance(problem: Problem, deadline: Tick) -> Tick {
  provided = Set.of(problem.actions.flat_map(action => action.at_start.adds + action.at_end.adds))
  awaited = Set.of(problem.goal).difference(provided)
  var missing = awaited.difference(Set.of(problem.initial)), chance: Tick = 0
  for event in numbering.merge_by_tick(problem.outside_events) {
    if event.at > deadline { break }
    if missing.is_empty() and event.at > 0 { chance = event.at - 1 }
    missing.extend(event.removes.filter(fact => awaited.has(fact)))
    for fact in event.adds { missing.swap_remove(fact) }
  }

  if missing.is_empty() { deadline } else { chance }
}

// Whether a machine has too much work, or a chain of steps is too long.
pub fn is_plainly_impossible(task: Task) -> Bool {
  if machines.is_any_overbooked(task) { return true }

  gates = Gates.new(task)
  situation = Situation.new(task)
  estimates.estimate(task, gates, situation, pulled_forecast(task, gates, situation), 0) is none
}

// A job whose end has to wait can't start early either, and that holds up whatever needs its start.
// One forecast doesn't see this, so we make it again with those starts put off.
fn pulled_forecast(task: Task, gates: Gates, situation: Situation) -> Forecast {
  var floors = Map<Gate, Int>(), passes = 0
  loop {
    forecast = Forecast.new(task, gates, situation, :tick_zero, floors)
    var is_settled = true
    for id, job in task.jobs {
      start = forecast.time_of(task, start_of(id)) else continue
      end = forecast.time_of(task, end_of(id)) else (task.last_tick + 1)
      if start + job.duration < end {
        floors[gating.start_gate(id)] = end - job.duration
        is_settled = false
      }
    }

    // A chain takes at most a pass for each start that's put off. Any more are due to jobs that
    // wait for each other, which could go on until the last tick.
    passes += 1
    if is_settled or passes > floors.size { return forecast }
  }
}
