// The work of finding a plan shouldn't depend on how far off the problem's other ticks are.

import overlap { Action, Endpoint, OutsideEvent, Problem, Tick }
import random { Rng }
import ../bench/workloads { vigil }
import ./model { Activity, Change, Facts, World }
import ./samples { job, watch }

test "an outside event on the next day doesn't hold up a plan of two short steps" {
  problem = Problem {
    actions: [watch("a", 5), watch("b", 5)],
    outside_events: [5, 86_400].map(at => OutsideEvent { at, removes: ["lit"] }),
    goal: ["a done", "b done"],
  }

  expect overlap.find_plan(problem, max_states: 1000).finish == 17
}

// The limit is a few times what the hardest of these takes.
test "a short plan is found, whatever else happens long after it" {
  set_time_limit(120s)
  var rng = random.new(each(0..10))
  for _ in 0..50 {
    world = world_of_relays(edit rng)
    if world.soonest_finish() is none { continue }
    for problem in with_something_at(world.problem(), rng.between(1_000_000, overlap.max_tick)) {
      expect overlap.find_plan(problem, max_states: 30_000) succeeds
    }
  }
}

// The first watch has to begin at once, and the lamp can't be left until someone else lights it.
test "jobs keep each other going when they have to, among others that don't" {
  first = Action { ..watch("first", 5), at_start: Endpoint { needs: ["early"], adds: ["begun"] } }
  chores = List.filled_by(10, i => job("chore {i}", 5 + i, ["begun"]))
  problem = Problem {
    initial: ["early"],
    actions: [first, watch("a", 10), watch("b", 10)] + chores,
    outside_events: [
      OutsideEvent { at: 1, removes: ["early"] },
      OutsideEvent { at: 200, adds: ["lit"] },
    ],
    goal: chores.map(chore => "{chore.name} done") + ["first done"],
  }

  expect overlap.find_plan(problem, max_states: 10_000).finish == 201
}

// test/short_calls.stet times these.
test "jobs that keep each other going in vain use up the limit, or are ruled out before it" {
  set_time_limit(120s)
  at = each(86_400, 1_000_000_000)
  problem = vigil(OutsideEvent { at, removes: ["lit"] })
  expect overlap.find_plan(problem) fails :impossible | :gave_up(100_000)
  expect overlap.find_plan(vigil(OutsideEvent { at: 200, removes: ["lit"] })) fails :impossible
}

test "they keep going until someone else lights the lamp" {
  problem = vigil(OutsideEvent { at: 200, adds: ["lit"] })
  expect overlap.find_plan(problem) succeeds
  expect overlap.find_plan(Problem { ..problem, deadline: 201 }).finish == 201
}

// Each start supplies what some end uses up, so jobs can often keep each other going. They share
// the first two facts, and each has another that says it's done.
fn world_of_relays(edit rng: Rng) -> World {
  activities = List.filled_by(rng.between(2, 3), i => {
    used = Facts(rng.between(1, 3))
    Activity {
      duration: rng.between(2, 7),
      first: Change { adds: Facts(rng.between(1, 3)) },
      during: 0,
      last: Change { needs: used, adds: 4 << i, removes: used },
    }
  })

  outside = List.filled_by(
    rng.between(1, 2),
    i => (8 * i + rng.below(8), Change { removes: Facts(rng.between(1, 3)) }),
  )

  World { initial: 0, activities, outside, goal: (4 << activities.size) - 4, deadline: none }
}

// Returns some problems that all have a plan, if this one has a plan that's over before the tick.
fn with_something_at(problem: Problem, at: Tick) -> List<Problem> {
  events: List<OutsideEvent> = [
    OutsideEvent { at, adds: ["unrelated"] },
    OutsideEvent { at, adds: ["fact 0"] },
    OutsideEvent { at, removes: ["fact 0", "fact 1"] },
  ]

  long_job = Problem {
    ..problem,
    actions: problem.actions + [job("wait", at)],
    goal: problem.goal + ["wait done"],
  }

  events.map(event => Problem { ..problem, outside_events: problem.outside_events + [event] })
    + [long_job, Problem { ..problem, deadline: at }]
}
