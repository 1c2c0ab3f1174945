// The work of finding a plan shouldn't depend on how far off the problem's other ticks are.

import overlap { Action, Endpoint, OutsideEvent, Problem, Tick }
import random { Rng }
import ../bench/actions { job, watch }
import ../bench/workloads { vigil }
import ./helpers/planted_worlds { world_of_relays }

test "an outside event on the next day doesn't hold up a plan of two short steps" {
  problem = Problem {
    actions: [watch("a", 5), watch("b", 5)],
    outside_events: [5, 86_400].map(at => OutsideEvent { at, removes: ["lit"] }),
    goal: ["a done", "b done"],
  }

  expect overlap.find_plan(problem, max_states: 1000).finish == 17
}

// The limit is a few times what the hardest of these takes.
test "a short plan is found, whatever else happens long after it" {
  set_time_limit(120s)
  var rng = random.new(each(0..10))
  for _ in 0..50 {
    world = world_of_relays(edit rng)
    if world.soonest_finish() is none { continue }
    for problem in with_something_at(world.problem(), rng.between(1_000_000, overlap.max_tick)) {
      expect overlap.find_plan(problem, max_states: 30_000) succeeds
    }
  }
}

// The first watch has to begin at once, and the lamp can't be left until someone else lights it.
test "jobs keep each other going when they have to, among others that don't" {
  first = Action { ..watch("first", 5), at_start: Endpoint { needs: ["early"], adds: ["begun"] } }
  chores = List.filled_by(10, i => job("chore {i}", 5 + i, ["begun"]))
  problem = Problem {
    initial: ["early"],
    actions: [first, watch("a", 10), watch("b", 10)] + chores,
    outside_events: [
      OutsideEvent { at: 1, removes: ["early"] },
      OutsideEvent { at: 200, adds: ["lit"] },
    ],
    goal: chores.map(chore => "{chore.name} done") + ["first done"],
  }

  expect overlap.find_plan(problem, max_states: 10_000).finish == 201
}

// test/looping_jobs.stet times these.
test "jobs that keep each other going in vain use up the limit, or are ruled out before it" {
  set_time_limit(120s)
  at = each(86_400, 1_000_000_000)
  problem = vigil(OutsideEvent { at, removes: ["lit"] })
  expect overlap.find_plan(problem) fails :impossible | :gave_up(100_000)
  expect overlap.find_plan(vigil(OutsideEvent { at: 200, removes: ["lit"] })) fails :impossible
}

test "they keep going until someone else lights the lamp" {
  problem = vigil(OutsideEvent { at: 200, adds: ["lit"] })
  expect overlap.find_plan(problem) succeeds
  expect overlap.find_plan(Problem { ..problem, deadline: 201 }).finish == 201
}

// Returns some problems that all have a plan, if this one has a plan that's over before the tick.
fn with_something_at(problem: Problem, at: Tick) -> List<Problem> {
  events: List<OutsideEvent> = [
    OutsideEvent { at, adds: ["unrelated"] },
    OutsideEvent { at, adds: ["fact 0"] },
    OutsideEvent { at, removes: ["fact 0", "fact 1"] },
  ]

  long_job = Problem {
    ..problem,
    actions: problem.actions + [job("wait", at)],
    goal: problem.goal + ["wait done"],
  }

  var late_job = long_job
  late_job.actions[problem.actions.size] = Action { ..job("wait", 1), earliest_start: at - 1 }
  relief = Action { ..problem.actions[0], name: "relief", earliest_start: at }
  all_due = problem.actions.map(action => Action { ..action, due: at })

  events.map(event => Problem { ..problem, outside_events: problem.outside_events + [event] })
    + [long_job, Problem { ..problem, deadline: at }]
    + [
      late_job,
      Problem { ..problem, actions: problem.actions + [relief] },
      Problem { ..problem, actions: all_due },
    ]
}
