import random { Rng }
import ../bench/shops { classic_shop }
import ../bench/variations { after_set_up, all_due, side_by_side, with_deliveries }
import ../bench/workloads
import ../tests/helpers/model { Activity, Change, World }
import ../tests/helpers/rewording { jumbled }
import ../tests/helpers/site_worlds { bare_site }
import ../tests/helpers/windowed_worlds { with_windows }

// `find_runs` wouldn't split problems that are small enough for the model, since they're easy.
fn runs_in_pieces(problem: Problem) -> List<Run>? {
  split = Split.new(problem)
  var budget = Budget { limit: none }
  runs = split.groups.flat_map(
    group => plan_in_pieces(split, group, edit budget)
  ) catch :impossible {
    return none
  }

  // Each start and each end takes a state, and all of them have to count against the limit.
  expect budget.spent >= 2 * runs.size
  runs
}

test "the pieces' plans fit together and start early, for any deadline that can be met" (
  seed: u64,
) {
  set_time_limit(120s)
  var rng = random.new(seed)
  for _ in 0..5 {
    steps = rng.between(1, 3)
    world = bare_site(steps, 5 - steps, edit rng)
    expect_pieces_to_fit(world, edit rng)
    expect_pieces_to_fit(with_windows(world, edit rng), edit rng)
  }
}

fn expect_pieces_to_fit(world: World, edit rng: Rng) {
  soonest = world.soonest_finish() else {
    expect runs_in_pieces(world.problem()) is none
    return
  }

  expect runs_in_pieces(World { ..world, deadline: soonest - 1 }.problem()) is none
  expect_early_plan(World { ..world, deadline: soonest }, edit rng)
  expect_early_plan(world, edit rng)
}

fn expect_early_plan(world: World, edit rng: Rng) {
  runs = runs_in_pieces(jumbled(world.problem(), edit rng)) else panic("the model found a plan")
  expect world.finish_of(runs) is not none
  for i, run in runs {
    if run.start == 0 { continue }
    var sooner = copy runs
    sooner[i].start -= 1
    expect world.finish_of(sooner) is none
  }
}

test "problems that share no facts take few more states together than apart" (seed: u64) {
  set_time_limit(120s)
  var rng = random.new(seed)
  var problems = List.filled_by(rng.between(1, 2), _ => waiting_work(edit rng))
    + List.filled_by(rng.between(1, 2), _ => tricky_work(edit rng))

  rng.shuffle(edit problems)
  apart = problems.sum(problem => states_for(problem))
  expect states_for(side_by_side(problems)) <= apart * 5 / 4
}

fn states_for(problem: Problem) -> Int {
  var budget = Budget { limit: 100_000 }
  _ = find_runs(problem, edit budget)
  budget.spent
}

// Many separate pieces, which all wait through one calendar.
fn waiting_work(edit rng: Rng) -> Problem {
  var problem = workloads.daily_chores(rng.between(20, 60))
  if rng.chance(0.5) { problem = with_deliveries(problem) }
  if rng.chance(0.5) { problem = after_set_up(problem) }
  rng.shuffle(edit problem.actions)
  problem
}

// One piece, in which the search may have to take back mistakes, or wait for the goal.
fn tricky_work(edit rng: Rng) -> Problem {
  match rng.below(4) {
    0 => all_due(classic_shop(), rng.between(589, 598))
    1 => workloads.vigil_with_relief(rng.between(20, 60))
    2 => workloads.rush_orders(rng.between(5, 20), 2, 2, 50)
    else => workloads.awaiting_truck(rng.between(1, 10), rng.between(1, 20))
  }
}
