// Work that has nothing to do with the rest shouldn't make the rest any harder to plan.

import overlap { Length, OutsideEvent, Problem, Tick }
import random
import ../bench/actions { job }
import ../bench/shops { classic_shop }
import ../bench/variations { all_due, joined, on_shift, with_deliveries }
import ../bench/workloads { daily_chores }
import ./helpers/model { Change, Facts, World, random_world }
import ./helpers/planted_worlds { planted_world }
import ./helpers/rewording { jumbled }
import ./helpers/samples { workshop }

// Adds some jobs to the goal. They all need a fact, which no action changes.
fn with_chores(take problem: Problem, count: Size = 12, duration: Length = 1) -> Problem {
  problem.initial.push("day")
  problem.outside_events.push(OutsideEvent { at: 1000, removes: ["day"] })
  for i in 0..count {
    problem.actions.push(job("chore {i}", duration, ["day"]))
    problem.goal.push("chore {i} done")
  }

  problem
}

test "chores don't hide that a job has to start a little later" {
  // If it started at once, it would end at the tick of the second event, which interferes.
  problem = Problem {
    initial: ["power"],
    actions: [job("weld", 5, ["power"])],
    outside_events: [
      OutsideEvent { at: 1, adds: ["power"] },
      OutsideEvent { at: 5, adds: ["power"] },
      OutsideEvent { at: 8, removes: ["power"] },
    ],
    goal: ["weld done"],
  }

  expect overlap.find_plan(with_chores(problem), max_states: 1000).finish == 7
}

// Apart, they take under 1,800 states.
test "a tight shop and a year of chores get a plan together" {
  set_time_limit(120s)
  due: Tick = each(600, 590)
  shop = all_due(classic_shop(), due)
  problem = each(joined([shop, daily_chores(365)]), joined([daily_chores(365), shop]))
  plan = overlap.find_plan(problem, max_states: 2000)
  expect plan.steps.size == 401 and plan.finish == 524_761
  expect plan.steps.all(step => step.action.starts_with("chore") or step.end <= due)
  expect overlap.replay(problem, plan.runs()) == 524_761
  expect overlap.find_shortest_plan(problem, 2000, tolerance: 1000).plan.finish == 524_761
}

// If each chore waited by itself, they would take over 20,000 states.
test "they still get one if the shop needs the chores' shifts" {
  set_time_limit(120s)
  shop = on_shift(all_due(classic_shop(), 590))
  var chores = with_deliveries(daily_chores(150))
  for edit event in chores.outside_events { event.at += 60 }

  plan = overlap.find_plan(each(joined([shop, chores]), joined([chores, shop])), max_states: 5000)
  expect plan.steps.size == 186 and plan.finish == 215_221
}

test "hard work doesn't hide a job that plainly can't be done" {
  var problem = workshop(9, 3, 31)
  problem.actions.push(each(job("cure", 32), job("cure", 1, ["oven"])))
  problem.goal.push("cure done")
  expect overlap.find_plan(problem, max_states: 1) fails :impossible
}

test "a problem is still settled, one way or the other, beside a dozen chores" {
  set_time_limit(120s)
  var rng = random.new(each(0..10))
  for _ in 0..30 {
    var world = if rng.chance(0.5) {
      random_world(edit rng)
    } else {
      planted_world(edit rng, 3).world
    }

    // A goal that's undone from outside ties the work together, since it all has to be over by
    // then.
    for (_, change) in copy world.outside { world.goal &= ~change.removes }

    expect_answer(has_plan_that_lasts(world, 1), with_chores(world.problem()), max_states: 30_000)
  }
}

test "the goal has to hold when the last of the work is over" (seed: u64) {
  set_time_limit(120s)
  var rng = random.new(seed)
  for _ in 0..20 {
    world = random_world(edit rng)
    duration = rng.between(1, 15)
    problem = jumbled(with_chores(world.problem(), 1, duration), edit rng)
    expect_answer(has_plan_that_lasts(world, duration), problem)
  }
}

// Whether the world's goal can hold at this tick or later.
fn has_plan_that_lasts(take world: World, tick: Int) -> Bool {
  time_is_up: Facts = 1 << 31
  world.outside.push((tick, Change { adds: time_is_up }))
  world.goal |= time_is_up
  world.soonest_finish() is not none
}

fn expect_answer(has_plan: Bool, problem: Problem, max_states: Size? = none) {
  if has_plan {
    expect overlap.find_plan(problem, max_states) succeeds
  } else {
    expect overlap.find_plan(problem, max_states) fails :impossible
  }
}
