// The rules that `find_shortest_plan` keeps, on random problems.

import overlap { BestPlan, NoPlan, Problem, Tick }
import random { Rng }
import ./helpers/model { Change, Facts, World, random_world }
import ./helpers/planted_worlds { nearly_a_machine, planted_world }
import ./helpers/rewording { jumbled, stretched }
import ./helpers/site_worlds { bare_site }
import ./helpers/windowed_worlds { worlds_with_windows }

fn small_worlds(edit rng: Rng) -> List<World> {
  List.filled_by(20, _ => random_world(edit rng))
    + List.filled_by(3, i => planted_world(edit rng, 2 + i).world)
    + [nearly_a_machine(edit rng), bare_site(3, 2, edit rng)]
}

test "with no limit, the model's shortest finish is found to within the tolerance" (seed: u64) {
  set_time_limit(120s)
  var rng = random.new(seed)
  for world in small_worlds(edit rng) + worlds_with_windows(edit rng) {
    problem = jumbled(world.problem(), edit rng)
    soonest = world.soonest_finish() else {
      expect overlap.find_shortest_plan(problem, max_states: none) fails :impossible
      continue
    }

    for tolerance in [0, rng.between(1, 5)] {
      best = overlap.find_shortest_plan(problem, none, tolerance)
      expect world.finish_of(best.plan.runs()) == best.plan.finish
      expect best.bound <= soonest <= best.plan.finish <= best.bound + tolerance
    }
  }
}

test "any limit gives a true bound, and does as well as a smaller one, or find_plan" (seed: u64) {
  set_time_limit(120s)
  var rng = random.new(seed)
  expect_better_with_more_states(small_worlds(edit rng), edit rng)
}

test "that holds with earliest starts and due ticks too" (seed: u64) {
  set_time_limit(120s)
  var rng = random.new(seed)
  expect_better_with_more_states(worlds_with_windows(edit rng), edit rng)
}

fn expect_better_with_more_states(worlds: [World], edit rng: Rng) {
  for world in worlds {
    problem = jumbled(world.problem(), edit rng)
    soonest = world.soonest_finish()
    tolerance = rng.below(3)
    var limit = 0, finish = overlap.max_tick, bound = 0
    while limit < 500 {
      if no_worse_than_find_plan(problem, limit, tolerance) is some(best) {
        expect world.finish_of(best.plan.runs()) == best.plan.finish
        expect soonest is some(tick) and bound <= best.bound <= tick
        expect best.plan.finish <= finish
        finish = best.plan.finish
        bound = best.bound
      } else {
        expect finish == overlap.max_tick
      }

      limit += rng.between(1, limit + 1)
    }
  }
}

// Returns none if both calls fail, which has to be in the same way.
fn no_worse_than_find_plan(problem: Problem, limit: Size, tolerance: Tick) -> BestPlan? {
  plan = overlap.find_plan(problem, limit) catch NoPlan(reason) {
    expect reason == :impossible or reason == :gave_up(limit)
    _ = overlap.find_shortest_plan(problem, limit, tolerance) catch NoPlan(other) {
      expect other == reason
      return none
    }

    panic("only find_plan failed")
  }

  best = overlap.find_shortest_plan(problem, limit, tolerance)
  expect best.plan.finish <= plan.finish
  best
}

test "a small problem is settled when time is stretched almost to its end" (seed: u64) {
  set_time_limit(120s)
  var rng = random.new(seed)
  expect_settled_when_stretched(small_worlds(edit rng))
}

test "so is one with earliest starts and due ticks" (seed: u64) {
  set_time_limit(120s)
  var rng = random.new(seed)
  expect_settled_when_stretched(worlds_with_windows(edit rng))
}

test "so is one where ruling out a shorter plan takes 30,000 states" {
  set_time_limit(120s)
  var rng = random.new(1152958869480656565)
  expect_settled_when_stretched(small_worlds(edit rng))
}

fn expect_settled_when_stretched(worlds: [World]) {
  for world in worlds {
    soonest = world.soonest_finish() else continue
    ticks = world.activities.map(activity => activity.duration)
      + [world.last_named_tick(), world.deadline else (2 * soonest)]
    factor = overlap.max_tick / (ticks.max() else 1)
    best = overlap.find_shortest_plan(stretched(world.problem(), factor))
    expect best.is_shortest() and best.plan.finish <= soonest * factor
  }
}

test "a goal that needs a door is settled, however long the door stays shut" (seed: u64) {
  set_time_limit(120s)
  var rng = random.new(seed)
  planted = planted_world(edit rng, rng.between(2, 3))
  door: Facts = 1 << 31
  shuts = rng.below(planted.finish + 2)
  opens = shuts + rng.between(1, 10)

  var world = planted.world
  world.initial |= door
  world.goal |= door
  world.outside.extend([(shuts, Change { removes: door }), (opens, Change { adds: door })])
  if rng.chance(0.2) { world.activities[0].first.adds |= door }
  if rng.chance(0.2) { world.activities[0].last.adds |= door }
  soonest = world.soonest_finish() else return

  var problem = world.problem()
  best = overlap.find_shortest_plan(jumbled(problem, edit rng))
  expect best.is_shortest() and best.bound == soonest

  // An outside event that comes after the door opens might undo the goal during a longer wait.
  if opens < world.last_outside_tick() { return }
  problem.outside_events[world.outside.size - 1].at = overlap.max_tick
  late = overlap.find_shortest_plan(problem)
  expect late.is_shortest() and min(late.bound, opens) == min(soonest, opens)
}

test "the bound never passes a known plan of up to sixteen actions" {
  set_time_limit(120s)
  var rng = random.new(1), solved = 0
  for _ in 0..30 {
    planted = planted_world(edit rng, rng.between(7, 16))
    problem = jumbled(planted.world.problem(), edit rng)
    best = overlap.find_shortest_plan(problem, max_states: 2000) catch :gave_up(_) { continue }
    expect planted.world.finish_of(best.plan.runs()) == best.plan.finish
    expect best.bound <= planted.finish
    solved += 1
  }

  expect solved >= 18
}
