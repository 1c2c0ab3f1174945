import overlap { Action, Endpoint, OutsideEvent, Plan, Problem, Run }
import random { Rng }
import ../bench/actions { job }
import ./helpers/answers { agreed_plan, first_plan }
import ./helpers/model { World, activity_of, random_world }
import ./helpers/planted_worlds { planted_world }
import ./helpers/rewording { jumbled }
import ./helpers/samples { pouring, valve, window }
import ./helpers/windowed_worlds { worlds_with_windows }

test "a hold can only be late if its pour is too" {
  expect first_plan(Problem { ..pouring(8), deadline: 20 }, :with_slack)
    == "hold 0-8 0/12, pour 1-6 1/13, done at 8"
}

test "a plan is put off by the delay, or by its total slack if that's less" {
  expect agreed_plan(valve()) == "hold valve 9-17, pour 11-16, done at 17"

  plan = each(overlap.find_plan(valve()), overlap.find_shortest_plan(valve()).plan)
  (delay, starts, finish) = each((2, [11, 13], 19), (3, [12, 14], 20), (100, [12, 14], 20))
  expect plan.runs(delay).map(run => run.start) == starts
  expect overlap.replay(valve(), plan.runs(delay)) == finish
}

test "with no deadline, slack is what doesn't put off the finish" {
  actions = [job("long", 10), job("short", 2), job("next", 3, ["short done"])]
  expect first_plan(Problem { actions, goal: ["long done", "next done"] }, :with_slack)
    == "long 0-10 0/0, short 0-2 0/4, next 3-6 4/4, done at 10"
}

test "slack ends before a window closes, even one that closes after the finish" {
  problem = Problem {
    actions: [job("mow", 3, ["day"])],
    outside_events: window("day", 6, 18),
    goal: ["mow done"],
    deadline: 100,
  }

  expect first_plan(problem, :with_slack) == "mow 7-10 7/7, done at 10"
}

test "slack ends before an outside event undoes the goal" {
  problem = Problem {
    initial: ["guests here"],
    actions: [job("bake", 3)],
    outside_events: [OutsideEvent { at: 10, removes: ["guests here"] }],
    goal: ["bake done", "guests here"],
    deadline: 100,
  }

  expect first_plan(problem, :with_slack) == "bake 0-3 6/6, done at 3"
}

test "that holds for an event at the deadline, but not for one after it" {
  (at, slack) = each((20, 9), (21, 10))
  problem = Problem {
    initial: ["guests"],
    actions: [Action { name: "bake", duration: 10, at_end: Endpoint { adds: ["cake"] } }],
    outside_events: [OutsideEvent { at, removes: ["guests"] }],
    goal: ["cake", "guests"],
    deadline: 20,
  }

  expect agreed_plan(problem, :with_slack) == "bake 0-10 {slack}/{slack}, done at 10"
}

test "slack ends at a due tick, for the steps that lead up to it too" {
  var problem = Problem { ..pouring(8), deadline: 20 }
  problem.actions[1].due = 10
  expect first_plan(problem, :with_slack) == "hold 0-8 0/4, pour 1-6 1/4, done at 8"

  problem.actions[1].due = 6
  problem.deadline = each(none, 20)
  expect first_plan(problem, :with_slack) == "hold 0-8 0/0, pour 1-6 0/0, done at 8"
}

test "a due tick after the finish or the deadline adds no slack" {
  var problem = pouring(8)
  for edit action in problem.actions { action.due = 100 }
  expect first_plan(problem, :with_slack) == "hold 0-8 0/0, pour 1-6 1/1, done at 8"
  expect first_plan(Problem { ..problem, deadline: 20 }, :with_slack)
    == "hold 0-8 0/12, pour 1-6 1/13, done at 8"
}

test "slack may be nearly all of time" {
  last = overlap.max_tick
  expect first_plan(Problem { ..pouring(8), deadline: last }, :with_slack)
    == "hold 0-8 0/{last - 8}, pour 1-6 1/{last - 7}, done at 8"
}

test "the model accepts a plan that runs late within its slack, and no later" (seed: u64) {
  set_time_limit(120s)
  var rng = random.new(seed)
  worlds = List.filled_by(60, _ => random_world(edit rng))
    + List.filled_by(3, i => planted_world(edit rng, 3 + i).world)
    + worlds_with_windows(edit rng)

  for world in worlds {
    plan = overlap.find_plan(
      jumbled(world.problem(), edit rng),
      max_states: none,
    ) catch :impossible {
      continue
    }

    expect_safe_slack(world, plan, edit rng)
    expect_no_room_to_spare(world, plan)

    roomy = World { ..world, deadline: plan.finish + rng.below(10) }
    relaxed = overlap.find_plan(roomy.problem(), max_states: none)
    expect_safe_slack(roomy, relaxed, edit rng)
    expect_no_room_to_spare(roomy, relaxed)
  }
}

test "the shortest plan's slack is for the deadline that was given, and not one that was tried" (
  seed: u64,
) {
  set_time_limit(120s)
  var rng = random.new(seed)
  for size in 2..=4 {
    planted = planted_world(edit rng, size)
    var world = planted.world
    if rng.chance(0.5) { world.deadline = planted.finish + rng.below(10) }

    plan = overlap.find_shortest_plan(jumbled(world.problem(), edit rng), max_states: none).plan
    expect_safe_slack(world, plan, edit rng)
    expect_no_room_to_spare(world, plan)
  }
}

fn expect_safe_slack(world: World, plan: Plan, edit rng: Rng) {
  due = world.deadline else plan.finish
  for i, step in plan.steps {
    expect step.free_slack <= step.total_slack
    for delay in 1..=step.total_slack {
      runs = plan.runs(delay)
      expect runs[i].start == step.start + delay
      expect world.finish_of(runs) is some(finish) and finish <= due
    }
  }

  // Each step can use any of its free slack, whatever the others do with theirs.
  for _ in 0..10 {
    var runs = plan.runs()
    for i, step in plan.steps { runs[i].start += rng.between(0, step.free_slack) }
    expect world.finish_of(runs) is some(finish) and finish <= due
  }
}

// One tick is too little to swap two events, so these moves can't reach a different order.
fn expect_no_room_to_spare(world: World, plan: Plan) {
  expect plan.steps.map(step => step.start).is_sorted()
  for i, step in plan.steps {
    var runs = plan.runs()
    expect step.end == step.start + world.activities[activity_of(runs[i])].duration

    runs[i].start += step.free_slack + 1
    expect is_too_late(world, plan, runs)
  }

  // There's a bit for each step. A long plan has too many groups to try them all.
  for group in 1..1 << min(plan.steps.size, 6) {
    expect moved(plan.runs(overlap.max_tick), group, 1) is some(late)
      and is_too_late(world, plan, late)
    if moved(plan.runs(), group, -1) is some(early) { expect world.finish_of(early) is none }
  }
}

// Returns none if a run would start before tick 0.
fn moved(take runs: List<Run>, group: Int, ticks: Int) -> List<Run>? {
  for i, edit run in runs {
    if ((group >> i) & 1) == 1 { run.start = try overlap.Tick.of(run.start + ticks) }
  }

  runs
}

// Whether the runs fail, are overdue, or only finish after an outside event has undone the goal.
fn is_too_late(world: World, plan: Plan, runs: [Run]) -> Bool {
  finish = world.finish_of(runs) else return true
  finish > (world.deadline else plan.finish)
    or world.outside.any(
      ((at, change)) => plan.finish < at <= finish and (change.removes & world.goal) != 0
    )
}
