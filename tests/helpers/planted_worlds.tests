// Builds worlds around a plan that's chosen first. Unlike purely random ones, they need many steps
// that overlap, and they can be too large for the model to search.

import overlap { Run }
import random { Rng }
import ./model { Activity, Change, Facts, World }

// The world has no deadline, and the runs are a plan for it that's done at `finish`.
pub data Planted { world: World, runs: List<Run>, finish: Int }

// Each of the `size` activities has a fact that says it's done, and they share as many more.
pub fn planted_world(edit rng: Rng, size: Size) -> Planted {
  span = rng.between(size, 2 * size)
  activities = List.filled_by(size, i => Activity {
    duration: rng.between(1, 9),
    first: Change {},
    during: 0,
    last: Change { adds: 1 << i },
  })

  runs = random_runs(edit rng, activities, span)
  outside = List.filled_by(rng.below(size), _ => (rng.below(span + 12), Change {}))
  initial = Facts(rng.below(1 << size) << size)
  var world = World { initial, activities, outside, goal: (1 << size) - 1, deadline: none }

  for _ in 0..rng.between(5 * size, 25 * size) {
    harder = with_another_rule(world, edit rng)
    if is_consistent(harder) and harder.finish_of(runs) is not none { world = harder }
  }

  (finish, facts) = world.outcome_of(runs) else panic("only the rules that the plan obeys are kept")
  world.goal |= facts & Facts.wrap(rng.next())
  Planted { world, runs, finish }
}

// Each activity starts within the span, and some run again.
fn random_runs(edit rng: Rng, activities: [Activity], span: Int) -> List<Run> {
  var runs = List<Run>()
  for i, activity in activities {
    run = Run { action: "action {i}", start: rng.below(span) }
    runs.push(run)
    if rng.chance(0.2) {
      runs.push(Run { ..run, start: run.start + activity.duration + rng.below(3) })
    }
  }

  runs
}

fn with_another_rule(take world: World, edit rng: Rng) -> World {
  fact: Facts = 1 << rng.below(2 * world.activities.size)
  if not world.outside.is_empty() and rng.chance(0.1) {
    edit change = world.outside[rng.below(world.outside.size)].1
    if rng.chance(0.4) { change.adds |= fact } else { change.removes |= fact }
    return world
  }

  edit activity = world.activities[rng.below(world.activities.size)]
  if rng.chance(0.25) {
    activity.during |= fact
    return world
  }

  edit change = if rng.chance(0.5) { activity.first } else { activity.last }
  match rng.below(5) {
    0 => change.adds |= fact
    1 | 2 => change.removes |= fact
    else => change.needs |= fact
  }

  world
}

// Three jobs share a machine, beside an action and an outside event that do nothing. Then a few
// things are changed at random, which may let jobs overlap, or make one of them needless.
pub fn nearly_a_machine(edit rng: Rng) -> World {
  machine: Facts = 8
  var activities = List.filled_by(3, i => Activity {
    duration: rng.between(1, 5),
    first: Change { needs: machine, removes: machine },
    during: 0,
    last: Change { adds: machine | (1 << i) },
  })

  activities.push(Activity {
    duration: rng.between(1, 5),
    first: Change {},
    during: 0,
    last: Change {},
  })

  outside: List<(Int, Change)> = [(rng.below(16), Change {})]
  var world = World { initial: machine, activities, outside, goal: 7, deadline: none }
  for _ in 0..rng.between(1, 3) {
    fact: Facts = if rng.chance(0.5) { machine } else { 1 << rng.below(3) }
    changed = with_fact_toggled(world, fact, edit rng)
    if is_consistent(changed) { world = changed }
  }

  world
}

// Four jobs, most of them on one machine, wait for each other at either end. Only some of them are
// in the goal, and only some are due.
pub fn linked_jobs(edit rng: Rng) -> World {
  var world = World { initial: 16, activities: [], outside: [], goal: 8, deadline: none }
  for i in 0..4 {
    machine: Facts = if rng.chance(0.8) { 16 } else { 0 }
    var job = Activity {
      duration: rng.between(1, 4),
      first: Change { needs: machine, removes: machine },
      during: 0,
      last: Change { adds: machine },
    }

    if rng.chance(0.3) { job.first.adds |= 1 << i } else { job.last.adds |= 1 << i }
    if rng.chance(0.7) { job.first.needs |= Facts(rng.below(1 << i)) }
    if rng.chance(0.3) { job.last.needs |= 1 << rng.below(4) }
    if rng.chance(0.1) { job.last.adds |= 1 << rng.below(4) }
    if rng.chance(0.3) { world.goal |= 1 << i }
    if rng.chance(0.4) { job.due = rng.between(4, 16) }
    world.activities.push(job)
  }

  world
}

fn with_fact_toggled(take world: World, fact: Facts, edit rng: Rng) -> World {
  edit activity = world.activities[rng.below(world.activities.size)]
  edit change = if rng.chance(0.5) { activity.first } else { activity.last }
  match rng.below(8) {
    0 => change.needs ^= fact
    1 => change.removes ^= fact
    2 => world.initial ^= fact
    3 => world.goal ^= fact
    4 => world.outside[0].1.adds ^= fact
    else => change.adds ^= fact
  }

  world
}

// The model refuses the other kinds of invalid problem, unless they come after the plan is done.
fn is_consistent(world: World) -> Bool {
  world.activities.all(
    each => [each.first, each.last].all(change => (change.adds & change.removes) == 0)
  )
    and world.outside.all(
      ((at, change)) => world.outside.all(
        ((other_at, other)) => at != other_at or (change.adds & other.removes) == 0
      )
    )
}

// Each start supplies what some end uses up, so jobs can often keep each other going. They share
// the first two facts, and each has another that says it's done.
pub fn world_of_relays(edit rng: Rng) -> World {
  activities = List.filled_by(rng.between(2, 3), i => {
    used = Facts(rng.between(1, 3))
    Activity {
      duration: rng.between(2, 7),
      first: Change { adds: Facts(rng.between(1, 3)) },
      during: 0,
      last: Change { needs: used, adds: 4 << i, removes: used },
    }
  })

  outside = List.filled_by(
    rng.between(1, 2),
    i => (8 * i + rng.below(8), Change { removes: Facts(rng.between(1, 3)) }),
  )

  World { initial: 0, activities, outside, goal: (4 << activities.size) - 4, deadline: none }
}
