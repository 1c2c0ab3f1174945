// Work that shares only a set-up with the rest shouldn't make the rest any harder to plan.

import overlap { OutsideEvent, Problem, Tick }
import random
import ../bench/actions { job, machine_job }
import ../bench/variations { after_set_up, with_deliveries }
import ../bench/workloads { daily_chores }
import ./helpers/model { random_world }
import ./helpers/planted_worlds { planted_world }
import ./helpers/rewording { jumbled }
import ./helpers/site_worlds { site }

// If the weld started as soon as it could, it would end as the power is renewed, which interferes.
fn welding(chores: Size, power_cut: Tick) -> Problem {
  work = [job("weld", 5, ["power", "set up done"])]
    + List.filled_by(chores, i => job("chore {i}", 1, ["set up done"]))

  Problem {
    initial: ["power"],
    actions: [job("set up", 1)] + work,
    outside_events: [
      OutsideEvent { at: 3, adds: ["power"] },
      OutsideEvent { at: 7, adds: ["power"] },
      OutsideEvent { at: power_cut, removes: ["power"] },
    ],
    goal: work.map(action => "{action.name} done"),
  }
}

test "chores that share a set-up with a weld don't hide its plan" {
  set_time_limit(120s)
  chores = each(0, 7, 30)
  plan = overlap.find_plan(welding(chores, 10))
  expect plan.steps.size == chores + 2
  expect plan.steps.any(step => step.action == "weld" and step.start == 4 and step.end == 9)
}

test "nor do they hide that it has none" {
  set_time_limit(120s)
  expect overlap.find_plan(welding(each(0, 7, 30), 9)) fails :impossible
}

test "a weld that can't be done is found among thirty that each have to start late" {
  var problem = welding(0, 10)
  problem.outside_events.push(OutsideEvent { at: 6, adds: ["power"] })
  edit set_up = problem.actions[0]
  if each(false, true) { swap(edit set_up.at_start, edit set_up.at_end) }

  for i in 0..30 {
    problem.actions.push(job("weld {i}", 5, ["power", "set up done"]))
    problem.goal.push("weld {i} done")
  }

  expect overlap.find_plan(problem, max_states: 2000).finish == 9

  problem.actions[each(2, 16, 31)].duration = 9
  expect overlap.find_plan(problem, max_states: 2000) fails :impossible
}

test "hundreds of chores after a set-up don't hide the weld's answer either" {
  set_time_limit(120s)
  expect overlap.find_plan(welding(600, 10), max_states: 3000).steps.size == 602
  expect overlap.find_plan(welding(600, 9), max_states: 3000) fails :impossible
}

test "too many chores for one search still share their wait through a calendar" {
  set_time_limit(120s)
  chores = each(daily_chores(600), with_deliveries(daily_chores(600)))
  plan = overlap.find_plan(each(chores, after_set_up(chores)), max_states: 5000)
  expect plan.finish == 599 * 1440 + 601
}

// Each piece would plan only its own set-up, and leave no room for the next one's.
test "hundreds of pieces get a plan though their set-ups all need one machine" {
  set_time_limit(120s)
  var problem = Problem { initial: ["machine free"], goal: [] }
  for i in 0..180 {
    problem.actions.push(machine_job("cast {i}", 10))
    for chore in ["paint {i}", "label {i}"] {
      problem.actions.push(job(chore, 3, ["cast {i} done"]))
      problem.goal.push("{chore} done")
    }
  }

  expect overlap.find_plan(problem, max_states: 6000).finish == 1983
}

test "the pieces share the limit, which changes no answer except by giving up" {
  problem = welding(7, 10)
  plan = overlap.find_plan(problem)
  for limit in 0..200 {
    limited = overlap.find_plan(problem, max_states: limit) catch :gave_up(tried) {
      expect tried == limit and limit < 199
      continue
    }

    // Each start and each end takes a state.
    expect limited == plan and limit >= 2 * plan.steps.size
  }
}

test "whatever the work and its set-up, thirty chores get the answer that two do" {
  set_time_limit(120s)
  var rng = random.new(each(0..10))
  for _ in 0..20 {
    var work = if rng.chance(0.5) {
      random_world(edit rng)
    } else {
      planted_world(edit rng, 3).world
    }

    // A goal that's undone from outside ties the pieces together, as they all have to be over.
    for (_, change) in copy work.outside { work.goal &= ~change.removes }

    few = site(work, rng.between(1, 3), 2, edit rng).problem()
    many = jumbled(with_more_chores(few), edit rng)
    _ = overlap.find_plan(few, max_states: none) catch :impossible {
      expect overlap.find_plan(many) fails :impossible
      continue
    }

    expect overlap.find_plan(many) succeeds
  }
}

// Copies the last two actions. A copy can run beside its original, so it changes no answer.
fn with_more_chores(take problem: Problem) -> Problem {
  for chore in copy problem.actions.last_items(2) {
    for i in 1..15 {
      var twin = chore
      twin.name = "{chore.name}, copy {i}"
      twin.at_end.adds = ["{twin.name} done"]
      problem.goal.extend(twin.at_end.adds)
      problem.actions.push(twin)
    }
  }

  problem
}
