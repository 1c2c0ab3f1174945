import ../tests/samples { holder, job, window }

test "only the actions that lead to the goal are kept" {
  actions = [job("whistle", 1), holder("hold", 8, "open"), job("pour", 5, ["open"])]
  task = Task.new(Problem { actions, goal: ["pour done"] })
  expect task.jobs.map(each => each.name) == ["hold", "pour"]
}

test "outside events are sorted, and merged if they share a tick" {
  task = Task.new(Problem { outside_events: window("a", 5, 9) + window("b", 2, 5), goal: [] })
  expect task.events.map(event => event.kind) == [:outside(2), :outside(5), :outside(9)]
  expect task.events[1].adds == task.events[2].removes
  expect task.events[1].removes == task.events[0].adds
  expect task.outside_tick(2) == 9 and task.outside_tick(3) is none
}

test "a fact that's listed twice counts once" {
  expect Task.new(Problem { goal: ["a", "b", "a"] }).goal == [0, 1]
}
