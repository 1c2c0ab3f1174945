// Compares the package with the model, on small random problems.

import overlap { Problem, Run }
import random
import ./model { World, random_world }
import ./rewording { jumbled }

// Only about one in twenty needs a plan of several steps.
const worlds_per_seed = 60

test "a plan is found just when there is one, even for the tightest deadline" (seed: u64) {
  set_time_limit(120s)
  compare_planners(seed)
}

test "the search ends, though two jobs could keep each other going forever" {
  compare_planners(4566000790163578833)  // They do so after the last outside event.
  compare_planners(2890043694865410094)  // They do so while one is still to be played.
}

test "lists may be out of order or repeat a fact, and outside events may share a tick" (seed: u64) {
  set_time_limit(120s)
  var rng = random.new(seed)
  for _ in 0..worlds_per_seed {
    world = random_world(edit rng)
    expect_agreement(world, jumbled(world.problem(), edit rng))
  }
}

fn compare_planners(seed: u64) {
  var rng = random.new(seed)
  for _ in 0..worlds_per_seed {
    world = random_world(edit rng)
    expect_agreement(world, world.problem())
  }
}

fn expect_agreement(world: World, problem: Problem) {
  soonest = world.soonest_finish() else {
    expect overlap.find_plan(problem) fails :impossible
    return
  }

  plan = overlap.find_plan(problem)
  expect world.finish_of(plan.runs()) == plan.finish

  tight = overlap.find_plan(Problem { ..problem, deadline: soonest })
  expect tight.finish == soonest and world.finish_of(tight.runs()) == soonest
  if soonest > 0 {
    expect overlap.find_plan(Problem { ..problem, deadline: soonest - 1 }) fails :impossible
  }
}

test "replay agrees with the model about random runs" (seed: u64) {
  var rng = random.new(seed)
  for _ in 0..worlds_per_seed {
    world = random_world(edit rng)
    problem = world.problem()
    reworded = jumbled(problem, edit rng)
    for count in 0..5 {
      runs = List.filled_by(count, _ => Run {
        action: problem.actions[rng.below(problem.actions.size)].name,
        start: rng.below(10),
      })

      for wording in [problem, reworded] {
        finish = some(Int(overlap.replay(wording, runs))) catch _ { none }
        expect finish == world.finish_of(runs)
      }
    }
  }
}
