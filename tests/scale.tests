// Problems that are far too large to search blindly. Each limit is a few times what it takes.

import overlap { Action, Problem, Tick }
import random { Rng }
import ../bench/actions { holder, job }
import ../bench/workloads { cellar, deliveries, due_dates, job_shop, shifts }
import ./helpers/model { Activity, Change, Facts, World }
import ./helpers/samples { window }

test "every match is used to the full" {
  expect overlap.find_plan(cellar(10, 20), max_states: 300).steps.size == 30
  expect overlap.find_plan(cellar(2, 5), max_states: none) fails :impossible
}

test "machines work side by side" {
  problem = job_shop(8, 8)
  plan = overlap.find_plan(problem, max_states: 500)
  expect plan.steps.size == 64
  expect 3 * plan.finish < problem.actions.sum(action => Int(action.duration))
}

test "a deadline that the first schedule misses is still met" {
  problem = job_shop(10, 10)
  expect overlap.find_plan(problem, max_states: none).finish > 1000
  expect overlap.find_plan(Problem { ..problem, deadline: 1000 }, max_states: 5000) succeeds
}

test "no shift is wasted" {
  expect overlap.find_plan(shifts(10), max_states: 400).steps.size == 30
}

test "the most urgent order is filled first" {
  expect overlap.find_plan(due_dates(30), max_states: 400).steps[0].action == "fill order 29"
}

test "parcels are delivered" {
  expect overlap.find_plan(deliveries(2, 6, 6), max_states: 500) succeeds
}

test "a hundred jobs meet a deadline that leaves time for one" {
  actions = List.filled_by(100, i => job("job {i}", 10))
  problem = Problem { actions, goal: actions.map(action => "{action.name} done"), deadline: 10 }
  expect overlap.find_plan(problem, max_states: 500).finish == 10
  expect overlap.find_plan(Problem { ..problem, deadline: 9 }, max_states: 1) fails :impossible
}

test "one pour among many that's too long for any hold is noticed at once" {
  pours = List.filled_by(20, i => job("pour {i}", i + 1, ["open"]))
  goal = pours.map(pour => "{pour.name} done")
  roomy = Problem { actions: pours + [holder("hold", 22, "open")], goal }
  cramped = Problem { actions: pours + [holder("hold", 21, "open")], goal }
  expect overlap.find_plan(roomy, max_states: 300).finish == 22
  expect overlap.find_plan(cramped, max_states: 1) fails :impossible
}

test "one job among several that's too long for any shift is noticed at once" {
  actions = List.filled_by(8, i => job("job {i}", 5 + i, ["day"])) + [job("long", 600, ["day"])]
  problem = Problem {
    actions,
    outside_events: window("day", 540, 1020) + window("day", 1980, 2460),
    goal: actions.map(action => "{action.name} done"),
  }

  expect overlap.find_plan(problem, max_states: 1) fails :impossible
}

test "a job is ruled out at once if it's too long for all of its windows" (seed: u64) {
  var rng = random.new(seed)
  for _ in 0..20 {
    world = world_of_windows(edit rng)
    if with_only_real_changes(world).soonest_finish() is none {
      expect overlap.find_plan(world.problem(), max_states: 1) fails :impossible
    } else if world.soonest_finish() is none {
      expect overlap.find_plan(world.problem(), max_states: none) fails :impossible
    } else {
      expect overlap.find_plan(world.problem(), max_states: none) succeeds
    }
  }
}

// An event that changes nothing leaves the windows as they are, but can still be in a job's way.
fn with_only_real_changes(world: World) -> World {
  var facts = world.initial, outside = List<(Int, Change)>()
  for (at, change) in world.outside {
    after = (facts & ~change.removes) | change.adds
    if after != facts { outside.push((at, change)) }
    facts = after
  }

  World { ..world, outside }
}

// One job needs a fact throughout, which only the initial facts and outside events provide.
fn world_of_windows(edit rng: Rng) -> World {
  activity = Activity {
    duration: rng.between(1, 9),
    first: Change {},
    during: 1,
    last: Change { adds: 2 },
  }

  outside = List.filled_by(rng.below(9), i => {
    (4 * i + rng.below(4), if rng.chance(0.5) { Change { adds: 1 } } else { Change { removes: 1 } })
  })

  deadline: Tick? = if rng.chance(0.5) { rng.between(1, 40) } else { none }
  World { initial: Facts(rng.below(2)), activities: [activity], outside, goal: 2, deadline }
}

test "with no deadline, a goal is ruled out without trying every timing" {
  var problem = deliveries(2, 3, 2)
  problem.goal.extend(["van 0 at 0", "van 0 at 1"])
  expect overlap.find_plan(problem, max_states: 30_000) fails :impossible
}

test "a hundred pours, each with a valve of its own, are planned without a detour for each" {
  pours = List.filled_by(100, i => job("pour {i}", 5, ["open {i}"]))
  holds = List.filled_by(100, i => holder("hold {i}", 8, "open {i}"))
  problem = Problem { actions: pours + holds, goal: pours.map(pour => "{pour.name} done") }
  expect overlap.find_plan(problem, max_states: 500).finish == 8
}

// No mistake is possible here, so the search should take about one state for each start and end.
test "work that shares nothing takes states in proportion to its size" (seed: u64) {
  set_time_limit(120s)
  var rng = random.new(seed)
  count = rng.between(5, 12)
  problem = Problem {
    actions: List.filled_by(count, i => held_job("job {i}", edit rng)).flat_map(actions => actions),
    goal: List.filled_by(count, i => "job {i} done"),
  }

  expect overlap.find_plan(problem, max_states: 3 * problem.actions.size) succeeds
}

// Returns a job and a few holds. Each is needed by the job or by an earlier hold, at its start, at
// its end or throughout.
fn held_job(name: Str, edit rng: Rng) -> List<Action> {
  var actions: List<Action> = [job(name, rng.between(1, 9))]
  for i in 0..rng.between(1, 3) {
    fact = "{name}, valve {i}"
    edit user = actions[rng.below(actions.size)]
    match rng.below(3) {
      0 => user.at_start.needs.push(fact)
      1 => user.at_end.needs.push(fact)
      else => user.throughout.push(fact)
    }

    duration = user.duration + rng.between(2, 5)
    actions.push(holder("hold {fact}", duration, fact))
  }

  actions
}
