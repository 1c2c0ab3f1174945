// Compares the package with the model, on random problems.

import overlap { Problem, Run }
import random { Rng }
import ./helpers/model { World, random_world }
import ./helpers/planted_worlds { linked_jobs, nearly_a_machine, planted_world }
import ./helpers/rewording { jumbled, stretched }
import ./helpers/site_worlds { chores_on_shifts }
import ./helpers/windowed_worlds { with_snug_windows, with_windows, worlds_with_windows }

// Only about one in twenty needs a plan of several steps.
const worlds_per_seed = 60

test "a plan is found just when there is one, even for the tightest deadline" (seed: u64) {
  set_time_limit(120s)
  compare_planners(seed)
}

test "the search ends, though two jobs could keep each other going forever" {
  compare_planners(4566000790163578833)  // They do so after the last outside event.
  compare_planners(2890043694865410094)  // They do so while one is still to be played.
}

test "lists may be out of order or repeat a fact, and outside events may share a tick" (seed: u64) {
  set_time_limit(120s)
  var rng = random.new(seed)
  compare_jumbled(List.filled_by(worlds_per_seed, _ => random_world(edit rng)), edit rng)
}

test "they agree on worlds that are built around a plan, and on near misses" (seed: u64) {
  set_time_limit(120s)
  var rng = random.new(seed)
  for size in 2..=4 { compare_planted(edit rng, size) }
}

test "they agree on such worlds with up to six actions and twelve facts" {
  set_time_limit(120s)
  var rng = random.new(each(0..10))
  compare_planted(edit rng, each(5, 6))
}

test "they agree on how soon a machine's jobs can be done, and on near misses" (seed: u64) {
  set_time_limit(120s)
  var rng = random.new(seed)
  compare_jumbled(List.filled_by(20, _ => nearly_a_machine(edit rng)), edit rng)
}

test "they agree when a machine's jobs are only needed by other jobs" (seed: u64) {
  set_time_limit(120s)
  var rng = random.new(seed)
  compare_jumbled(List.filled_by(20, _ => linked_jobs(edit rng)), edit rng)
}

test "they agree on separate chores that wait for the same outside events" (seed: u64) {
  set_time_limit(120s)
  var rng = random.new(seed)
  compare_jumbled(List.filled_by(5, _ => chores_on_shifts(edit rng)), edit rng)
}

test "they agree when actions have earliest starts and due ticks" (seed: u64) {
  set_time_limit(120s)
  var rng = random.new(seed)
  compare_jumbled(worlds_with_windows(edit rng), edit rng)
}

// Worlds like these are rare. Each loses its plans if `has_seen_better` is a little too eager.
test "a state isn't skipped for one that only seems as good" {
  for (seed, size) in [(9792, 2), (60114, 2), (7132, 3), (59447, 4), (73334, 4)] {
    var rng = random.new(seed)
    compare_planted(edit rng, size)
  }
}

test "a plan is still found when time is stretched almost to its end" (seed: u64) {
  set_time_limit(120s)
  var rng = random.new(seed)
  planted = planted_world(edit rng, rng.between(2, 5))
  var problem = planted.world.problem()
  if rng.chance(0.5) { problem.deadline = planted.finish }

  last_tick = max(planted.finish, planted.world.last_outside_tick())
  for factor in [1000, overlap.max_tick / last_tick] {
    expect overlap.find_plan(stretched(problem, factor), max_states: none) succeeds
  }
}

// Some of these take exponential time, so the search may give up, though not on most of them.
test "a plan for up to sixteen actions is never ruled out" {
  set_time_limit(120s)
  has_windows = each(false, true)
  var rng = random.new(1), solved = 0
  for _ in 0..50 {
    planted = planted_world(edit rng, rng.between(7, 16))
    var world = if has_windows { with_snug_windows(planted, edit rng) } else { planted.world }
    if rng.chance(0.5) { world.deadline = planted.finish }

    problem = jumbled(world.problem(), edit rng)
    plan = overlap.find_plan(problem, max_states: 1000) catch :gave_up(_) { continue }
    expect world.finish_of(plan.runs()) == plan.finish
    solved += 1
  }

  expect solved >= 30
}

fn compare_jumbled(worlds: [World], edit rng: Rng) {
  for world in worlds { expect_agreement(world, jumbled(world.problem(), edit rng)) }
}

fn compare_planted(edit rng: Rng, size: Size) {
  var world = planted_world(edit rng, size).world
  expect_agreement(world, jumbled(world.problem(), edit rng))

  world.activities[0].duration = rng.between(1, 9)
  expect_agreement(world, world.problem())
}

fn compare_planners(seed: u64) {
  var rng = random.new(seed)
  for _ in 0..worlds_per_seed {
    world = random_world(edit rng)
    expect_agreement(world, world.problem())
  }
}

fn expect_agreement(world: World, problem: Problem) {
  soonest = world.soonest_finish() else {
    expect overlap.find_plan(problem, max_states: none) fails :impossible
    return
  }

  plan = overlap.find_plan(problem, max_states: none)
  expect world.finish_of(plan.runs()) == plan.finish

  tight = overlap.find_plan(Problem { ..problem, deadline: soonest }, max_states: none)
  expect tight.finish == soonest and world.finish_of(tight.runs()) == soonest
  if soonest > 0 {
    expect overlap.find_plan(
      Problem { ..problem, deadline: soonest - 1 },
      max_states: none,
    ) fails :impossible
  }
}

test "replay agrees with the model about random runs" (seed: u64) {
  var rng = random.new(seed)
  for _ in 0..worlds_per_seed {
    world = random_world(edit rng)
    compare_replays(world, edit rng)
    compare_replays(with_windows(world, edit rng), edit rng)
  }
}

fn compare_replays(world: World, edit rng: Rng) {
  problem = world.problem()
  reworded = jumbled(problem, edit rng)
  for count in 0..5 {
    runs = List.filled_by(count, _ => Run {
      action: problem.actions[rng.below(problem.actions.size)].name,
      start: rng.below(10),
    })

    for wording in [problem, reworded] {
      finish = some(Int(overlap.replay(wording, runs))) catch _ { none }
      expect finish == world.finish_of(runs)
    }
  }
}
