import random { Rng }
import ../bench/shops { classic_shop }
import ../bench/variations { after_set_up, all_due, side_by_side, with_deliveries }
import ../bench/workloads

test "problems that share no facts take few more states together than apart" (seed: u64) {
  set_time_limit(120s)
  var rng = random.new(seed)
  var problems = List.filled_by(rng.between(1, 2), _ => waiting_work(edit rng))
    + List.filled_by(rng.between(1, 2), _ => tricky_work(edit rng))

  rng.shuffle(edit problems)
  apart = problems.sum(problem => states_for(problem))
  expect states_for(side_by_side(problems)) <= apart * 5 / 4
}

fn states_for(problem: Problem) -> Int {
  var budget = Budget { limit: 100_000 }
  _ = find_runs(problem, edit budget)
  budget.spent
}

// Many separate pieces, which all wait through one calendar.
fn waiting_work(edit rng: Rng) -> Problem {
  var problem = workloads.daily_chores(rng.between(20, 60))
  if rng.chance(0.5) { problem = with_deliveries(problem) }
  if rng.chance(0.5) { problem = after_set_up(problem) }
  rng.shuffle(edit problem.actions)
  problem
}

// One piece, in which the search may have to take back mistakes, or wait for the goal.
fn tricky_work(edit rng: Rng) -> Problem {
  match rng.below(4) {
    0 => all_due(classic_shop(), rng.between(589, 598))
    1 => workloads.vigil_with_relief(rng.between(20, 60))
    2 => workloads.rush_orders(rng.between(5, 20), 2, 2, 50)
    else => workloads.awaiting_truck(rng.between(1, 10), rng.between(1, 20))
  }
}
