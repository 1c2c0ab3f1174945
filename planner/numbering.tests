import ../bench/actions { holder, job }
import ../problems { Action }
import ../tests/helpers/samples { window }

test "only the actions that lead to the goal are kept" {
  actions = [job("whistle", 1), holder("hold", 8, "open"), job("pour", 5, ["open"])]
  task = Task.new(Problem { actions, goal: ["pour done"] })
  expect task.jobs.map(each => each.name) == ["hold", "pour"]
}

test "outside events are sorted, and merged if they share a tick" {
  task = Task.new(Problem { outside_events: window("a", 5, 9) + window("b", 2, 5), goal: [] })
  expect task.events.map(event => event.kind) == [:outside(2), :outside(5), :outside(9)]
  expect task.events[1].adds == task.events[2].removes
  expect task.events[1].removes == task.events[0].adds
  expect task.outside_tick(2) == 9 and task.outside_tick(3) is none
}

test "an outside event is left out if it's after the deadline" {
  task = Task.new(Problem { outside_events: window("a", 5, 9), goal: ["a"], deadline: each(5, 8) })
  expect task.events.map(event => event.kind) == [:outside(5)]
}

test "a fact that's listed twice counts once" {
  expect Task.new(Problem { goal: ["a", "b", "a"] }).goal == [0, 1]
}

test "a task isn't open-ended if it could run out of time" {
  problem = Problem { actions: [job("mow", 3)], goal: ["mow done"] }
  expect Task.new(problem).is_open_ended()
  expect not Task.new(
    each(
      Problem { ..problem, deadline: 1000 },
      Problem { ..problem, actions: [job("mow", far_future / 1000)] },
      Problem { ..problem, actions: [Action { ..job("mow", 3), earliest_start: far_future }] },
      Problem { ..problem, actions: [Action { ..job("mow", 3), due: 1000 }] },
      Problem { ..problem, outside_events: window("day", 0, far_future) },
    )
  ).is_open_ended()
}
