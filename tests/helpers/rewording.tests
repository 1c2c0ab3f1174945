// Rewrites a problem in ways that the model's random worlds never would.

import overlap { Endpoint, Fact, OutsideEvent, Problem }
import random { Rng }

// Returns a problem that means the same. Its lists are shuffled and name some facts twice, and its
// outside events are split into several that share a tick.
pub fn jumbled(take problem: Problem, edit rng: Rng) -> Problem {
  jumble(edit problem.initial, edit rng)
  jumble(edit problem.goal, edit rng)
  for edit action in problem.actions {
    jumble_endpoint(edit action.at_start, edit rng)
    jumble(edit action.throughout, edit rng)
    jumble_endpoint(edit action.at_end, edit rng)
  }

  var events = List<OutsideEvent>()
  for edit event in problem.outside_events {
    jumble(edit event.adds, edit rng)
    jumble(edit event.removes, edit rng)
    var parts = List.filled(rng.between(1, 3), OutsideEvent { at: event.at })
    for fact in event.adds { parts[rng.below(parts.size)].adds.push(fact) }
    for fact in event.removes { parts[rng.below(parts.size)].removes.push(fact) }
    events.append(parts)
  }

  problem.outside_events = events
  rng.shuffle(edit problem.outside_events)
  rng.shuffle(edit problem.actions)
  problem
}

fn jumble_endpoint(edit endpoint: Endpoint, edit rng: Rng) {
  jumble(edit endpoint.needs, edit rng)
  jumble(edit endpoint.adds, edit rng)
  jumble(edit endpoint.removes, edit rng)
}

fn jumble(edit facts: List<Fact>, edit rng: Rng) {
  facts.append(facts.filter(_ => rng.chance(0.3)))
  rng.shuffle(edit facts)
}

// Multiplies every time by a factor. Events keep their order, so a plan stretches to one that
// works.
pub fn stretched(take problem: Problem, factor: Int) -> Problem {
  for edit action in problem.actions {
    action.duration *= factor
    action.earliest_start *= factor
    if action.due is some(due) { action.due = due * factor }
  }

  for edit event in problem.outside_events { event.at *= factor }
  if problem.deadline is some(deadline) { problem.deadline = deadline * factor }
  problem
}
