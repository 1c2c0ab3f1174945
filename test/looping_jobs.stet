// Checks that `max_states` keeps a call short when a few jobs can keep each other going. Only a
// built program has a real clock.

import overlap { Action, Endpoint, Fact, OutsideEvent, Problem }
import random { Rng }
import ../bench/measuring { time_of }
import ../bench/workloads { vigil, vigil_with_relief }

data TooSlow { title: Text, took: Duration }

// Each of these calls takes a second or so. If a state's cost grew with their number, it would take
// minutes.
fn check(title: Str, problem: Problem) fails TooSlow {
  took = time_of(() => {
    _ = some(overlap.find_plan(problem)) catch _ { none }
  })

  if took > 10s { fail TooSlow { title, took } }
}

// A few watches that need some lamps in order to end, and put them out. The first has to begin at
// once and lights none, so there's seldom a plan, but the others can go on until some far tick.
fn random_vigil(edit rng: Rng) -> Problem {
  var problem = Problem { initial: ["early"], goal: ["watch 0 done"] }
  for i in 0..rng.between(3, 4) {
    lamps = some_lamps(edit rng)
    problem.actions.push(Action {
      name: "watch {i}",
      duration: rng.between(2, 12),
      at_start: if i == 0 { Endpoint { needs: ["early"] } } else { Endpoint { adds: lamps } },
      at_end: Endpoint { needs: lamps, adds: ["watch {i} done"], removes: lamps },
    })
  }

  // With a very long watch, the timings differ on two scales at once.
  if rng.chance(0.5) {
    edit last = problem.actions[problem.actions.size - 1]
    last.duration = 10_000_000
    problem.goal.extend(last.at_end.adds)
  }

  far = rng.between(50_000, 1 << rng.between(16, 60))
  problem.outside_events.push(OutsideEvent { at: 1, removes: ["early"] })
  problem.outside_events.push(OutsideEvent { at: far, removes: some_lamps(edit rng) })
  if rng.chance(0.3) { problem.deadline = rng.between(far / 2, far) }
  problem
}

// Someone lights the lamp in the end, so there's a plan, which has over a thousand steps.
fn relieved_vigil(edit rng: Rng) -> Problem {
  shift = rng.between(6, 100)
  var problem = vigil(OutsideEvent { at: 1500 * shift, adds: ["lit"] })
  for edit action in problem.actions { action.duration = rng.between(shift, shift + 2) }
  rng.shuffle(edit problem.actions)
  if rng.chance(0.5) {
    problem.deadline = rng.between(1500 * shift + 1, 2000 * shift)
  }

  problem
}

fn some_lamps(edit rng: Rng) -> List<Fact> {
  if rng.chance(0.7) { ["lamp 0"] } else { ["lamp 0", "lamp {rng.between(1, 2)}"] }
}

fn main() {
  for at in [86_400, 1_000_000_000] {
    check("a vigil until {at}", vigil(OutsideEvent { at, removes: ["lit"] }))
    check("a vigil with relief from {at}", vigil_with_relief(at))
  }

  check("a plan of 2,000 steps", vigil(OutsideEvent { at: 18_000, adds: ["lit"] }))

  var rng = random.new(1)
  for i in 0..20 { check("random vigil {i}", random_vigil(edit rng)) }
  for i in 0..4 { check("relieved vigil {i}", relieved_vigil(edit rng)) }
}
