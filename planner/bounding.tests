import random
import ../bench/actions { job }
import ../problems { Action, Endpoint, OutsideEvent, max_tick }
import ../tests/helpers/model { random_world }
import ../tests/helpers/planted_worlds { nearly_a_machine, planted_world }
import ../tests/helpers/rewording { jumbled }
import ../tests/helpers/samples { workshop }
import ../tests/helpers/windowed_worlds { worlds_with_windows }

test "no plan that the model finds is done before the bound" (seed: u64) {
  set_time_limit(120s)
  var rng = random.new(seed)
  worlds = List.filled_by(30, _ => random_world(edit rng))
    + List.filled_by(5, _ => nearly_a_machine(edit rng))
    + List.filled_by(3, i => planted_world(edit rng, 2 + i).world)
    + worlds_with_windows(edit rng)

  for world in worlds {
    soonest = world.soonest_finish() else continue
    problem = jumbled(world.problem(), edit rng)
    expect plain_bound(problem, world.deadline else soonest + 10) <= soonest
  }
}

test "the bound is a chain's length, whichever ends of its steps are linked" (seed: u64) {
  var rng = random.new(seed), actions = List<Action>(), ready = 0, finish = 0
  for i in 0..rng.between(1, 12) {
    var step = Action { name: "step {i}", duration: rng.between(1, 1 << rng.between(1, 55)) }
    var start = ready
    if rng.chance(0.5) {
      step.at_start.needs.push("link {i}")
    } else {
      step.at_end.needs.push("link {i}")
      start = max(0, ready - step.duration)
    }

    if rng.chance(0.5) {
      step.at_start.adds.push("link {i + 1}")
      ready = start + 1
    } else {
      step.at_end.adds.push("link {i + 1}")
      ready = start + step.duration + 1
    }

    finish = max(finish, start + step.duration)
    actions.push(step)
  }

  problem = Problem { initial: ["link 0"], actions, goal: ["link {actions.size}"] }
  expect plain_bound(jumbled(problem, edit rng), max_tick) == finish
}

test "the bound allows for a machine's work, until an outside event frees the machine too" {
  var problem = workshop(30, 1, 1000)
  expect plain_bound(problem, 1000) == 329

  at = each(100, 328, 329, 500)
  problem.outside_events.push(OutsideEvent { at, adds: ["machine 0 free"] })
  expect plain_bound(problem, 1000) == min(at, 329)
}

test "jobs that wait for each other in vain don't hold up the bound" {
  outer = Action {
    name: "outer",
    duration: 3,
    at_start: Endpoint { adds: ["begun"] },
    at_end: Endpoint { needs: ["inner done"], adds: ["plain done"] },
  }

  actions = [outer, job("inner", 5, ["begun"]), job("plain", 4)]
  expect plain_bound(Problem { actions, goal: ["plain done"] }, max_tick) == 4
}
