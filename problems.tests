test "two actions can't share a name" {
  actions = [Action { name: "pour", duration: 1 }, Action { name: "pour", duration: 2 }]
  expect validate(Problem { actions, goal: [] }) fails :duplicate_action("pour")
}

test "an action can't add and remove a fact at the same end" {
  both = Endpoint { adds: ["lit"], removes: ["lit"] }
  plain = Action { name: "flick", duration: 1 }
  action = each(Action { ..plain, at_start: both }, Action { ..plain, at_end: both })
  expect validate(Problem { actions: [action], goal: [] }) fails :contradictory_action(
    "flick",
    "lit",
  )
}

test "an action can't start by removing what it needs throughout" {
  at_start = Endpoint { removes: ["lit"] }
  action = Action { name: "read", duration: 1, at_start, throughout: ["lit"] }
  expect validate(Problem { actions: [action], goal: [] }) fails :self_defeating_action(
    "read",
    "lit",
  )
  expect "{InvalidProblem.self_defeating_action("read", "lit")}"
    == `"read" starts by removing "lit", which it needs throughout`
}

fn light_from_3_until(tick: Tick) -> Problem {
  Problem {
    outside_events: [
      OutsideEvent { at: tick, removes: ["lit"] },
      OutsideEvent { at: 3, adds: ["lit"] },
    ],
    goal: [],
  }
}

test "outside events can't disagree at one tick" {
  expect validate(light_from_3_until(3)) fails :contradictory_outside_events(3, "lit")
  expect validate(light_from_3_until(4)) succeeds
}

test "a refusal names what's wrong" {
  expect "{InvalidProblem.duplicate_action("pour")}" == `two actions are named "pour"`
  expect "{InvalidProblem.contradictory_action("flick", "lit")}"
    == `"flick" adds and removes "lit" at once`
  expect "{InvalidProblem.contradictory_outside_events(3, "lit")}"
    == `outside events both add and remove "lit" at tick 3`
}
