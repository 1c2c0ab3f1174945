import random
import ../tests/helpers/planted_worlds { planted_world }

test "the states that a call counts are just enough to get its answer again" (seed: u64) {
  set_time_limit(120s)
  var rng = random.new(seed)
  problem = planted_world(edit rng, rng.between(2, 4)).world.problem()
  var unlimited = Budget { limit: none }
  best = shorten(problem, 0, edit unlimited)

  var enough = Budget { limit: unlimited.spent }
  again = shorten(problem, 0, edit enough)
  expect again == best

  if unlimited.spent == 0 { return }
  var too_few = Budget { limit: unlimited.spent - 1 }
  unsettled = shorten(problem, 0, edit too_few) catch :gave_up(_) { return }
  expect unsettled.bound < unsettled.finish
}
