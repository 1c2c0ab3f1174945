import overlap { Action, Endpoint, Length, OutsideEvent, Problem }
import ./helpers/samples { holder, job, pouring, window }

fn outcome(problem: Problem) -> Text {
  plan = overlap.find_plan(problem, max_states: none) catch :impossible { return "impossible" }
  (plan.steps.map(step => "{step.action} {step.start}") + ["done {plan.finish}"]).join(", ")
}

test "a pour is planned inside a hold, if it fits" {
  expect outcome(pouring(7)) == "hold 0, pour 1, done 7"
  expect outcome(pouring(6)) == "impossible"
}

test "the deadline is the last tick that a plan may use" {
  expect outcome(Problem { ..pouring(8), deadline: 8 }) == "hold 0, pour 1, done 8"
  expect outcome(Problem { ..pouring(8), deadline: 7 }) == "impossible"
}

test "an action may have to start at a tick when nothing else happens" {
  catcher = Action {
    name: "catch",
    duration: 3,
    at_end: Endpoint { needs: ["throw done"], adds: ["caught"] },
  }

  problem = Problem { actions: [job("throw", 10), catcher], goal: ["caught"], deadline: 11 }
  expect outcome(problem) == "throw 0, catch 8, done 11"
}

test "a job waits for a window that's long enough" {
  problem = Problem {
    actions: [job("paint", 5, ["dry"])],
    outside_events: window("dry", 20, 27) + window("dry", 3, 9),
    goal: ["paint done"],
  }

  expect outcome(problem) == "paint 21, done 26"
}

test "a plan may be to do nothing, or to wait" {
  expect outcome(Problem { goal: [], deadline: 0 }) == "done 0"
  expect outcome(Problem { outside_events: window("day", 6, 18), goal: ["day"] }) == "done 6"
  expect outcome(Problem { goal: ["day"] }) == "impossible"
}

test "the goal isn't reached between two outside events that share a tick" {
  outside_events = window("b", 5, 9) + window("a", 1, 5)
  expect outcome(Problem { outside_events, goal: ["a", "b"] }) == "impossible"
}

test "an action is repeated if once isn't enough" {
  eat = Action {
    name: "eat",
    duration: 1,
    at_start: Endpoint { needs: ["bake done"], removes: ["bake done"], adds: ["fed"] },
  }

  problem = Problem { actions: [job("bake", 4), eat], goal: ["fed", "bake done"] }
  expect outcome(problem) == "bake 0, bake 4, eat 5, done 8"
}

test "long durations cost nothing, up to the end of time" {
  last = overlap.max_tick
  actions = [holder("hold", last, "open"), job("pour", last - 2, ["open"])]
  expect outcome(Problem { actions, goal: ["pour done"] }) == "hold 0, pour 1, done {last}"

  relay = [job("a", last), job("b", last, ["a done"]), job("c", last, ["b done"])]
  expect outcome(Problem { actions: relay, goal: ["c done"] }) == "impossible"

  outside_events = [OutsideEvent { at: last, adds: ["over"] }]
  expect outcome(Problem { outside_events, goal: ["over"] }) == "done {last}"
}

test "giving up isn't mistaken for there being no plan" {
  expect overlap.find_plan(pouring(8), max_states: 2) fails :gave_up(2)
  expect overlap.find_plan(pouring(8), max_states: 20) succeeds
  expect "{overlap.NoPlan.gave_up(2)}".contains("max_states = 2")
}

test "an invalid problem isn't planned" {
  problem = Problem { actions: [job("a", 1), job("a", 2)], goal: [] }
  expect overlap.find_plan(problem) fails :duplicate_action("a")
}
