import random { Rng }
import ../problems { Problem }
import ../tests/helpers/model { World }
import ../tests/helpers/rewording { jumbled }
import ../tests/helpers/site_worlds { bare_site }
import ../tests/helpers/windowed_worlds { with_windows }

// `find_runs` wouldn't split problems that are small enough for the model, since they're easy.
fn runs_in_pieces(problem: Problem) -> List<Run>? {
  split = Split.new(problem)
  var budget = Budget { limit: none }
  runs = split.groups.flat_map(
    group => plan_in_pieces(split, group, edit budget)
  ) catch :impossible {
    return none
  }

  // Each start and each end takes a state, and all of them have to count against the limit.
  expect budget.spent >= 2 * runs.size
  runs
}

test "the pieces' plans fit together and start early, for any deadline that can be met" (
  seed: u64,
) {
  set_time_limit(120s)
  var rng = random.new(seed)
  for _ in 0..5 {
    steps = rng.between(1, 3)
    world = bare_site(steps, 5 - steps, edit rng)
    expect_pieces_to_fit(world, edit rng)
    expect_pieces_to_fit(with_windows(world, edit rng), edit rng)
  }
}

fn expect_pieces_to_fit(world: World, edit rng: Rng) {
  soonest = world.soonest_finish() else {
    expect runs_in_pieces(world.problem()) is none
    return
  }

  expect runs_in_pieces(World { ..world, deadline: soonest - 1 }.problem()) is none
  expect_early_plan(World { ..world, deadline: soonest }, edit rng)
  expect_early_plan(world, edit rng)
}

fn expect_early_plan(world: World, edit rng: Rng) {
  runs = runs_in_pieces(jumbled(world.problem(), edit rng)) else panic("the model found a plan")
  expect world.finish_of(runs) is not none
  for i, run in runs {
    if run.start == 0 { continue }
    var sooner = copy runs
    sooner[i].start -= 1
    expect world.finish_of(sooner) is none
  }
}
