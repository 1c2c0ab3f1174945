// Gives the activities of random worlds earliest starts and due ticks.

import random { Rng }
import ./model { World, activity_of, random_world }
import ./planted_worlds { Planted, nearly_a_machine, planted_world, world_of_relays }

// Worlds of several kinds, which are all small enough for the model.
pub fn worlds_with_windows(edit rng: Rng) -> List<World> {
  plain = List.filled_by(15, _ => random_world(edit rng))
    + List.filled_by(3, _ => nearly_a_machine(edit rng))
    + [world_of_relays(edit rng)]

  plain.map(world => with_windows(world, edit rng))
    + List.filled_by(3, i => with_snug_windows(planted_world(edit rng, 2 + i), edit rng))
}

// A few of the windows are too small, or close before they open.
pub fn with_windows(take world: World, edit rng: Rng) -> World {
  for edit activity in world.activities {
    if rng.chance(0.5) { activity.earliest_start = rng.below(rng.between(1, 20)) }
    if rng.chance(0.5) {
      activity.due = max(0, activity.earliest_start + rng.between(-1, 24))
    }
  }

  world
}

// The planted plan still works, with little or no time to spare.
pub fn with_snug_windows(planted: Planted, edit rng: Rng) -> World {
  var world = planted.world
  for i, edit activity in world.activities {
    starts = planted.runs.filter(run => activity_of(run) == i).map(run => run.start).sorted()
    if rng.chance(0.6) { activity.earliest_start = max(0, starts[0] - rng.below(3)) }
    if rng.chance(0.6) {
      activity.due = starts[starts.size - 1] + activity.duration + rng.below(3)
    }
  }

  world
}
