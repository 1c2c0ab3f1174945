// Guesses how far a situation is from the goal, by planning as if nothing were ever removed.

import bitset { BitSet }
import ./forecasts { Forecast }
import ./gating { Gates }
import ./numbering { EventId, Task, end_of, start_of }
import ./situations { Situation }

pub data Estimate {
  // The events that seem to be needed.
  events: BitSet = BitSet.new(),
  // How many of those are starts and ends. If waiting for an outside event counted as progress, the
  // search would rush past windows that it needs.
  work: Size = 0,
  finish: Int,
  // For each event, when it seems to be needed by. That's its expiry, or sooner if it leads up to
  // something urgent.
  needed_by: List<Int>,
}

// Returns none if the goal certainly can't be reached. The work so far ends at `busy_until`.
pub fn estimate(
  task: Task,
  gates: Gates,
  situation: Situation,
  forecast: Forecast,
  busy_until: Int,
) -> Estimate? {
  (providers, order) = cheapest_providers(task, gates, situation, forecast)
  var wanted: List<EventId> = situation.running.map(end_of)
  for fact in task.goal {
    if not situation.facts.has(fact) { wanted.push(try providers[fact]) }
  }

  var found = Estimate { finish: busy_until, needed_by: task.expiries }
  while wanted.pop() is some(id) {
    if not found.events.add(id) { continue }
    if forecast.time_of(task, id) is some(time) { found.finish = max(found.finish, time) }

    event = task.events[id]
    for fact in event.needs {
      if providers[fact] is some(provider) { wanted.push(provider) }
    }

    match event.kind {
      :start(job) => wanted.push(end_of(job))
      :end(job) => if not situation.running.has(job) { wanted.push(start_of(job)) }
      :outside(_) => continue
    }

    found.work += 1
  }

  for _, id in reverse order {
    if found.events.has(id) { found.pass_back_urgency(task, situation, providers, id) }
  }

  found
}

// If an event has to be sooner than the deadline calls for, so do those that it waits for.
fn Estimate.pass_back_urgency(
  edit self,
  task: Task,
  situation: Situation,
  providers: [EventId?],
  id: EventId,
) {
  // Once an event is overdue it can't be more urgent, so a long chain can't overflow.
  tick = max(@needed_by[id], 0)
  match task.events[id].kind {
    :start(job) => if tick + task.jobs[job].duration >= task.last_tick { return }
    :end(job) => {
      if tick >= task.last_tick { return }
      if not situation.running.has(job) { @hurry(start_of(job), tick - task.jobs[job].duration) }
    }
    :outside(_) => return
  }

  for fact in task.events[id].needs {
    if providers[fact] is some(provider) { @hurry(provider, tick - 1) }
  }
}

fn Estimate.hurry(edit self, id: EventId, tick: Int) { @needed_by[id] = min(@needed_by[id], tick) }

// Whether the event removes a fact that's needed by another, which itself seems to be needed.
pub fn Estimate.is_set_back_by(self, task: Task, gates: Gates, id: EventId) -> Bool {
  task.events[id].removes.any(fact => {
    gates.waiters[gating.need_gate(task, fact)].any(other => other != id and @events.has(other))
  })
}

data Offer { cost: Int, time: Int, event: EventId }

Offer is Ordered

// For each fact that doesn't hold, returns the event that adds it for the least work, and of those
// the soonest. An event costs 1 more than the sum of what it needs. Also lists the prospects that
// can happen, each after those that it waits for.
fn cheapest_providers(
  task: Task,
  gates: Gates,
  situation: Situation,
  forecast: Forecast,
) -> (List<EventId?>, List<EventId>) {
  var providers: List<EventId?> = List.filled(task.fact_count, none), order = List<EventId>()
  var missing = List.filled_by(task.events.size, id => situation.count_missing(task, id))
  var costs = List.filled(task.events.size, 1), queue = Heap<Offer>(), helped = List<EventId>()
  for id in situation.prospects(task) {
    if missing[id] == 0 and forecast.time_of(task, id) is some(time) {
      queue.push(Offer { cost: 1, time, event: id }, (a, b) => a < b)
    }
  }

  while queue.pop((a, b) => a < b) is some(offer) {
    order.push(offer.event)
    for fact in task.events[offer.event].adds {
      if situation.facts.has(fact) or providers[fact] is not none { continue }
      providers[fact] = offer.event
      helped.extend(gates.waiters[gating.need_gate(task, fact)])
    }

    if task.partner_of(offer.event) is some(partner) and not situation.is_turn_of(task, partner) {
      helped.push(partner)
    }

    while helped.pop() is some(id) {
      // Shared needs are counted twice, so costs can double at each level. They're only a guide.
      costs[id] = costs[id].saturating_add(offer.cost)
      missing[id] -= 1
      if missing[id] == 0 and forecast.time_of(task, id) is some(time) {
        queue.push(Offer { cost: costs[id], time, event: id }, (a, b) => a < b)
      }
    }
  }

  (providers, order)
}
