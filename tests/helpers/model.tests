// A slow planner that tries every choice at every tick. It calls none of the package's code.

import overlap { Action, Endpoint, Fact, OutsideEvent, Problem, Run, Tick }
import random { Rng }

// A set of facts, with a bit for each.
pub type Facts = u32

pub data Change { needs: Facts = 0, adds: Facts = 0, removes: Facts = 0 }

pub data Activity {
  duration: Int,
  first: Change,
  during: Facts,
  last: Change,
  earliest_start: Tick = 0,
  due: Tick? = none,
}

pub data World {
  initial: Facts,
  activities: List<Activity>,
  outside: List<(Int, Change)>,
  goal: Facts,
  deadline: Tick?,
}

const most_facts = 32
const most_activities = 16

// `left` has the ticks until each activity ends, or 0 if it isn't running.
data Snapshot { facts: Facts, left: [u8; most_activities] = [0; most_activities] }

// Plays one tick, in which the activities in the mask start. Returns none if that breaks a rule.
fn World.play(self, before: Snapshot, tick: Int, starting: Int) -> Snapshot? {
  var after = before, changes = List<Change>(), guarded: Facts = 0
  for (at, change) in @outside {
    if at == tick { changes.push(change) }
  }

  for i, activity in @activities {
    if before.left[i] == 1 {
      if activity.due is some(due) and tick > due { return none }
      changes.push(Change { ..activity.last, needs: activity.last.needs | activity.during })
    }

    if before.left[i] > 0 { after.left[i] -= 1 }
    if ((starting >> i) & 1) == 1 {
      if after.left[i] > 0 or tick < activity.earliest_start { return none }
      after.left[i] = u8(activity.duration)
      needs = activity.first.needs | (activity.during & ~activity.first.adds)
      changes.push(Change { ..activity.first, needs })
    }

    if after.left[i] > 0 { guarded |= activity.during }
  }

  var all = Change {}
  for change in changes {
    if (change.needs & (~before.facts | all.adds | all.removes)) != 0 { return none }
    if (change.adds & (all.needs | all.removes)) != 0 { return none }
    if (change.removes & (all.needs | all.adds)) != 0 { return none }
    all.needs |= change.needs
    all.adds |= change.adds
    all.removes |= change.removes
  }

  after.facts = (before.facts & ~all.removes) | all.adds
  if (guarded & ~after.facts) == 0 { after } else { none }
}

fn World.is_done(self, snapshot: Snapshot) -> Bool {
  (@goal & ~snapshot.facts) == 0 and snapshot.left.all(left => left == 0)
}

pub fn World.last_outside_tick(self) -> Int { @outside.map(((at, _)) => at).max() else 0 }

// The last tick of any outside event, earliest start or due tick.
pub fn World.last_named_tick(self) -> Int {
  ticks = @activities.map(activity => max(activity.earliest_start, activity.due else 0))
  max(@last_outside_tick(), ticks.max() else 0)
}

// Returns the first tick at which any plan is done.
pub fn World.soonest_finish(self) -> Int? {
  var snapshots: List<Snapshot> = [Snapshot { facts: @initial }], seen = Set<Snapshot>(), tick = 0
  while not snapshots.is_empty() and tick <= (@deadline else tick) {
    // Once every tick is like the next, it's no use to be in the same position again later.
    if tick <= @last_named_tick() { seen.clear() }

    for before in replace(edit snapshots, []) {
      for starting in 0..1 << @activities.size {
        after = @play(before, tick, starting) else continue
        if @is_done(after) { return tick }
        if seen.add(after) { snapshots.push(after) }
      }
    }

    tick += 1
  }

  none
}

// Returns the first tick at which these runs are done, or none if they don't work.
pub fn World.finish_of(self, runs: [Run]) -> Int? {
  (finish, _) = try @outcome_of(runs)
  finish
}

// Returns that tick, and the facts that hold then.
pub fn World.outcome_of(self, runs: [Run]) -> (Int, Facts)? {
  last_start = runs.map(run => run.start).max() else 0
  quiet = last_start + @activities.sum(activity => activity.duration) + @last_outside_tick()
  var snapshot = Snapshot { facts: @initial }
  for tick in 0..=(@deadline else quiet) {
    var starting = 0
    for run in runs {
      if run.start != tick { continue }
      bit = 1 << activity_of(run)
      if (starting & bit) != 0 { return none }
      starting |= bit
    }

    snapshot = try @play(snapshot, tick, starting)
    if tick >= last_start and @is_done(snapshot) { return (tick, snapshot.facts) }
  }

  none
}

pub fn activity_of(run: Run) -> Int {
  run.action.trim_prefix("action ").to_int() else panic("no such action")
}

pub fn World.problem(self) -> Problem {
  var actions = List<Action>()
  for i, activity in @activities {
    actions.push(Action {
      name: "action {i}",
      duration: activity.duration,
      at_start: activity.first.endpoint(),
      throughout: names(activity.during),
      at_end: activity.last.endpoint(),
      earliest_start: activity.earliest_start,
      due: activity.due,
    })
  }

  outside_events = @outside.map(((at, change)) => OutsideEvent {
    at,
    adds: names(change.adds),
    removes: names(change.removes),
  })

  Problem {
    initial: names(@initial),
    actions,
    outside_events,
    goal: names(@goal),
    deadline: @deadline,
  }
}

fn Change.endpoint(self) -> Endpoint {
  Endpoint { needs: names(@needs), adds: names(@adds), removes: names(@removes) }
}

fn names(mask: Facts) -> List<Fact> {
  var facts = List<Fact>()
  for bit in 0..most_facts {
    if ((mask >> bit) & 1) == 1 { facts.push("fact {bit}") }
  }

  facts
}

// Returns a world of up to four activities and five facts, which often has no plan.
pub fn random_world(edit rng: Rng) -> World {
  activities = List.filled_by(rng.between(2, 4), _ => random_activity(edit rng))
  outside = List.filled_by(
    rng.below(4),
    i => (4 * i + rng.below(4), Change { ..random_change(edit rng), needs: 0 }),
  )

  initial = random_facts(edit rng, 0.3)
  deadline: Tick? = if rng.chance(0.5) { rng.below(25) } else { none }
  World { initial, activities, outside, goal: random_facts(edit rng, 0.5), deadline }
}

fn random_activity(edit rng: Rng) -> Activity {
  first = random_change(edit rng)
  var last = random_change(edit rng)

  // A fact that only holds while this runs is what makes others overlap it.
  if rng.chance(0.5) { last.removes |= first.adds & ~last.adds }
  during = random_facts(edit rng, 0.15) & ~first.removes
  Activity { duration: rng.between(1, 7), first, during, last }
}

fn random_change(edit rng: Rng) -> Change {
  adds = random_facts(edit rng, 0.25)
  Change { needs: random_facts(edit rng, 0.1), adds, removes: random_facts(edit rng, 0.2) & ~adds }
}

fn random_facts(edit rng: Rng, chance: F64) -> Facts {
  var mask: Facts = 0
  for bit in 0..5 {
    if rng.chance(chance) { mask |= 1 << bit }
  }

  mask
}
