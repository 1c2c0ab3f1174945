import ../bench/actions { job }
import ../problems { Problem }
import ../tests/helpers/samples { window }

test "a job expires with the last window that it could use" {
  outside_events = window("day", 6, 18) + window("day", 30, 42)
  problem = Problem { actions: [job("mow", 3, ["day"])], outside_events, goal: ["mow done"] }
  expect Task.new(problem).expiries[..2] == [38, 41]
  expect Task.new(Problem { ..problem, deadline: 35 }).expiries[..2] == [32, 35]
  expect Task.new(Problem { ..problem, deadline: 25 }).expiries[..2] == [14, 17]
}
