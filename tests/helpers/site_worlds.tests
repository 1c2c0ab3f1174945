// Builds worlds whose pieces of work share only a set-up.

import random { Rng }
import ./model { Activity, Change, Facts, World }

// The work has the first eight facts to itself.
const first_ready: Facts = 1 << 8
const first_key: Facts = 1 << 12
const crew: Facts = 1 << 16
const daylight: Facts = 1 << 17
const first_chore: Facts = 1 << 20

// Adds some set-up steps to the work, and then some chores, which are the last activities. The
// work and the chores need facts that the steps add, and that nothing removes.
pub fn site(take work: World, steps: Size, chores: Size, edit rng: Rng) -> World {
  for edit activity in work.activities {
    if rng.chance(0.7) { need(edit activity, some_ready(steps, edit rng), edit rng) }
  }

  for i in 0..steps { work.activities.push(set_up_step(i, steps, edit rng)) }
  for i in 0..chores {
    var chore = plain(rng.between(1, 4), first_chore << i)
    need(edit chore, some_ready(steps, edit rng), edit rng)
    if rng.chance(0.3) { need(edit chore, daylight, edit rng) }
    work.activities.push(chore)
    work.goal |= first_chore << i
  }

  work.initial |= crew | (15 * first_key)
  work.outside.push((rng.below(3), Change { adds: daylight }))
  work.outside.push((rng.between(6, 20), Change { removes: daylight }))
  if rng.chance(0.2) { work.goal |= some_ready(steps, edit rng) }
  work
}

// A site with just its set-up and its chores, which have 15 ticks.
pub fn bare_site(steps: Size, chores: Size, edit rng: Rng) -> World {
  no_work = World { initial: 0, activities: [], outside: [], goal: 0, deadline: 15 }
  site(no_work, steps, chores, edit rng)
}

// Four chores wait for two facts that outside events change, and some for the first chore too. The
// goal may include those facts, and outside events may undo a chore.
pub fn chores_on_shifts(edit rng: Rng) -> World {
  var world = World {
    initial: Facts(rng.below(4)),
    activities: [],
    outside: [],
    goal: 0,
    deadline: none,
  }

  for i in 0..4 {
    var chore = plain(rng.between(1, 3), first_chore << i)
    need(edit chore, Facts(rng.below(4)), edit rng)
    if i > 0 and rng.chance(0.4) { need(edit chore, first_chore, edit rng) }
    if rng.chance(0.8) { chore.earliest_start = rng.below(12) }
    world.activities.push(chore)
    world.goal |= first_chore << i
  }

  for at in 0..16 {
    fact: Facts = if rng.chance(0.9) { 1 << rng.below(2) } else { first_chore << rng.below(4) }
    if rng.chance(0.3) {
      world.outside.push((at, Change { adds: fact }))
    } else if rng.chance(0.3) {
      world.outside.push((at, Change { removes: fact }))
    }
  }

  if rng.chance(0.3) { world.goal |= 1 << rng.below(2) }
  world
}

// A step may follow another, do another's job too, have only one chance, or wait for the crew.
fn set_up_step(i: Size, steps: Size, edit rng: Rng) -> Activity {
  var step = plain(rng.between(1, 3), first_ready << i)
  if i > 0 and rng.chance(0.3) { need(edit step, some_ready(i, edit rng), edit rng) }
  if rng.chance(0.2) { step.first.adds |= some_ready(steps, edit rng) }
  if rng.chance(0.2) { need(edit step, daylight, edit rng) }

  var taken: Facts = if rng.chance(0.5) { first_key << i } else { 0 }
  if rng.chance(0.6) {
    taken |= crew
    step.last.adds |= crew
  }

  step.first.needs |= taken
  step.first.removes |= taken
  step
}

fn plain(duration: Int, adds: Facts) -> Activity {
  Activity { duration, first: Change {}, during: 0, last: Change { adds } }
}

fn some_ready(steps: Size, edit rng: Rng) -> Facts {
  (first_ready << rng.below(steps)) | (first_ready << rng.below(steps))
}

fn need(edit activity: Activity, facts: Facts, edit rng: Rng) {
  match rng.below(3) {
    0 => activity.first.needs |= facts
    1 => activity.last.needs |= facts
    else => activity.during |= facts
  }
}
