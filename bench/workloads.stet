// Families of problems that can be made any size.

import overlap { Action, Endpoint, Fact, Length, OutsideEvent, Problem, Tick }
import random
import ./actions { job, machine_job, watch }

fn numbered(noun: Str, count: Size) -> List<Fact> { List.filled_by(count, i => "{noun} {i}") }

fn all_done(actions: [Action]) -> List<Fact> { actions.map(action => "{action.name} done") }

// Fuses are mended one at a time by the light of a match, which lasts for two of them.
pub fn cellar(matches: Size, fuses: Size) -> Problem {
  mends = numbered("mend", fuses).map(name => machine_job(name, 3, "hands", ["light"]))
  burns = numbered("match", matches).map(name => Action {
    name: "burn {name}",
    duration: 10,
    at_start: Endpoint { needs: [name, "dark"], adds: ["light"], removes: [name, "dark"] },
    at_end: Endpoint { adds: ["dark"], removes: ["light"] },
  })

  initial = numbered("match", matches) + ["hands", "dark"]
  Problem { initial, actions: burns + mends, goal: all_done(mends) }
}

// Each part visits every machine, in an order of its own.
pub fn job_shop(parts: Size, machines: Size) -> Problem {
  var rng = random.new(1), actions = List<Action>()
  for part in numbered("part", parts) {
    var route = numbered("machine", machines), previous = List<Fact>()
    rng.shuffle(edit route)
    for machine in route {
      actions.push(machine_job("{part} on {machine}", rng.between(1, 99), machine, previous))
      previous = ["{part} on {machine} done"]
    }
  }

  Problem { initial: numbered("machine", machines), actions, goal: all_done(actions) }
}

// A shift on each of these days. Ticks are minutes.
pub fn calendar(first_day: Size, last_day: Size) -> List<OutsideEvent> {
  var events = List<OutsideEvent>()
  for day in first_day..=last_day {
    events.push(OutsideEvent { at: 1440 * day + 540, adds: ["on shift"] })
    events.push(OutsideEvent { at: 1440 * day + 1020, removes: ["on shift"] })
  }

  events
}

// A crew can do three jobs in a day's shift, and has no day to spare.
pub fn shifts(days: Size) -> Problem {
  actions = numbered("job", 3 * days).map(name => machine_job(name, 150, "crew", ["on shift"]))
  outside_events = calendar(0, days - 1)
  Problem { initial: ["crew"], actions, outside_events, goal: all_done(actions) }
}

// Jobs that need nothing, so they can all run at once.
pub fn loose_jobs(jobs: Size) -> Problem {
  actions = numbered("job", jobs).map(name => job(name, 10))
  Problem { actions, goal: all_done(actions) }
}

pub fn busy_machines(machines: Size, jobs_each: Size) -> Problem {
  initial = numbered("machine", machines)
  actions = initial.flat_map(
    machine => numbered("{machine}, job", jobs_each).map(name => machine_job(name, 10, machine))
  )
  Problem { initial, actions, goal: all_done(actions) }
}

// A chore for each day's shift, which can't be done before that day.
pub fn daily_chores(days: Size) -> Problem {
  actions = List.filled_by(days, day => Action {
    ..job("chore {day}", 60, ["on shift"]),
    earliest_start: 1440 * day,
  })

  Problem { actions, outside_events: calendar(0, days - 1), goal: all_done(actions) }
}

// Jobs take turns on one machine, during shifts. The goal's last fact is a truck, which comes when
// the calendar is over.
pub fn awaiting_truck(jobs: Size, days: Size) -> Problem {
  actions = numbered("job", jobs).map(name => machine_job(name, 10, "machine free", ["on shift"]))
  outside_events = calendar(0, days - 1) + [OutsideEvent { at: 1440 * days, adds: ["truck"] }]
  Problem {
    initial: ["machine free"],
    actions,
    outside_events,
    goal: all_done(actions) + ["truck"],
  }
}

// Each order is due at a different tick, and they only fit if the last is done first.
pub fn due_dates(orders: Size) -> Problem {
  initial = numbered("order", orders)
  actions = initial.map(order => machine_job("fill {order}", 9, "bench", [order]))
  outside_events =
    List.filled_by(orders, i => OutsideEvent { at: 10 * (orders - i), removes: [initial[i]] })
  Problem { initial: initial + ["bench"], actions, outside_events, goal: all_done(actions) }
}

// Each job has a slot on one machine, which it just fits. They're listed from the last to the
// first.
pub fn bookings(jobs: Size) -> Problem {
  actions = List.filled_by(jobs, i => Action {
    ..machine_job("job {i}", 10),
    earliest_start: 11 * i,
    due: 11 * i + 10,
  })

  Problem { initial: ["machine free"], actions: actions.reversed(), goal: all_done(actions) }
}

// One machine has some plain jobs, and then some orders. Each operation of an order needs the one
// before it, and only the last is due.
pub fn rush_orders(jobs: Size, orders: Size, operations: Size, due: Tick) -> Problem {
  var actions = numbered("job", jobs).map(name => machine_job(name, 10))
  var goal = all_done(actions)
  for order in numbered("order", orders) {
    var previous = List<Fact>()
    for i, name in numbered("{order}, operation", operations) {
      var operation = machine_job(name, 10)
      operation.at_start.needs.append(previous)
      if i == operations - 1 { operation.due = due }
      actions.push(operation)
      previous = ["{name} done"]
    }

    goal.append(previous)
  }

  Problem { initial: ["machine free"], actions, goal }
}

// Vans drive around a ring of towns, and have to stand still to load or unload a parcel.
pub fn deliveries(vans: Size, towns: Size, parcels: Size) -> Problem {
  var rng = random.new(1), problem = Problem { goal: [] }
  for parcel in numbered("parcel", parcels) {
    problem.initial.push("{parcel} at {rng.below(towns)}")
    problem.goal.push("{parcel} at {rng.below(towns)}")
  }

  for van in numbered("van", vans) {
    problem.initial.push("{van} at {rng.below(towns)}")
    for town in 0..towns {
      here = "{van} at {town}"
      problem.actions.append(both_ways(here, "{van} at {(town + 1) % towns}", 20, []))
      for parcel in numbered("parcel", parcels) {
        problem.actions.append(both_ways("{parcel} at {town}", "{parcel} in {van}", 2, [here]))
      }
    }
  }

  problem
}

fn both_ways(a: Str, b: Str, duration: Length, throughout: List<Fact>) -> List<Action> {
  [(a, b), (b, a)].map(((from, to)) => Action {
    name: "{from} to {to}",
    duration,
    at_start: Endpoint { needs: [from], removes: [from] },
    throughout,
    at_end: Endpoint { adds: [to] },
  })
}

// The first watch has to begin at once, and leaves the lamp out. The others can keep each other
// going, each lighting it for the other's end, but the last can only end if someone else does.
pub fn vigil(take last_event: OutsideEvent) -> Problem {
  first = Action { ..watch("first", 5), at_start: Endpoint { needs: ["early"] } }
  Problem {
    initial: ["early"],
    actions: [first, watch("a", 10), watch("b", 10)],
    outside_events: [OutsideEvent { at: 1, removes: ["early"] }, last_event],
    goal: ["first done"],
  }
}

// The same with no outside events. The first watch has a due tick, and the lamp is lit in the end
// by an action that has an earliest start.
pub fn vigil_with_relief(earliest_start: Tick) -> Problem {
  first = Action { ..watch("first", 5), at_start: Endpoint {}, due: 5 }
  relief = Action {
    name: "relief",
    duration: 1,
    at_start: Endpoint { adds: ["lit"] },
    earliest_start,
  }

  Problem { actions: [first, watch("a", 10), watch("b", 10), relief], goal: ["first done"] }
}

// Each part is melted, and poured into a mold that's been packed, while another worker holds the
// gate open. Ticks are minutes, and only the furnaces work outside the five day shifts.
pub fn foundry(part_count: Size, furnace_count: Size, worker_count: Size) -> Problem {
  parts = numbered("part", part_count)
  furnaces = numbered("furnace", furnace_count)
  workers = numbered("worker", worker_count)
  var actions = workers.map(worker => hold(worker))
  for part in parts {
    for furnace in furnaces {
      actions.push(melt(part, furnace))
      for worker in workers { actions.push(pour(part, furnace, worker)) }
    }

    for worker in workers { actions.push(pack(part, worker)) }
  }

  var outside_events = List<OutsideEvent>()
  for day in 0..5 {
    outside_events.push(OutsideEvent { at: 1440 * day, adds: ["shift"] })
    outside_events.push(OutsideEvent { at: 1440 * day + 480, removes: ["shift"] })
  }

  initial = workers + furnaces + parts.map(part => "{part} raw") + ["shut"]
  Problem { initial, actions, outside_events, goal: parts.map(part => "{part} cast") }
}

fn hold(worker: Str) -> Action {
  Action {
    name: "hold by {worker}",
    duration: 25,
    at_start: Endpoint { needs: [worker, "shut"], adds: ["open"], removes: [worker, "shut"] },
    throughout: ["shift"],
    at_end: Endpoint { adds: [worker, "shut"], removes: ["open"] },
  }
}

fn melt(part: Str, furnace: Str) -> Action {
  taken: List<Fact> = [furnace, "{part} raw"]
  Action {
    name: "melt {part} in {furnace}",
    duration: 60,
    at_start: Endpoint { needs: taken, removes: taken },
    at_end: Endpoint { adds: ["{part} molten in {furnace}"] },
  }
}

fn pour(part: Str, furnace: Str, worker: Str) -> Action {
  taken: List<Fact> = ["{part} molten in {furnace}", worker]
  Action {
    name: "pour {part} from {furnace} by {worker}",
    duration: 10,
    at_start: Endpoint { needs: taken + ["{part} mold"], removes: taken },
    throughout: ["open", "shift"],
    at_end: Endpoint { adds: ["{part} cast", furnace, worker] },
  }
}

fn pack(part: Str, worker: Str) -> Action {
  Action {
    name: "pack {part} by {worker}",
    duration: 40,
    at_start: Endpoint { needs: [worker], removes: [worker] },
    throughout: ["shift"],
    at_end: Endpoint { adds: ["{part} mold", worker] },
  }
}
