import overlap { Action, Endpoint, OutsideEvent, Problem, Run }
import ../bench/actions { holder, job }
import ./helpers/answers { agreed_plan, first_plan }
import ./helpers/samples { pouring, valve, window }

test "a pour is planned inside a hold, if it fits" {
  expect first_plan(pouring(7)) == "hold 0-7, pour 1-6, done at 7"
  expect first_plan(pouring(6)) == "no plan"
}

test "the deadline is the last tick that a plan may use" {
  expect first_plan(Problem { ..pouring(8), deadline: 8 }) == "hold 0-8, pour 1-6, done at 8"
  expect first_plan(Problem { ..pouring(8), deadline: 7 }) == "no plan"
}

test "an action may have to start at a tick when nothing else happens" {
  catcher = Action {
    name: "catch",
    duration: 3,
    at_end: Endpoint { needs: ["throw done"], adds: ["caught"] },
  }

  problem = Problem { actions: [job("throw", 10), catcher], goal: ["caught"], deadline: 11 }
  expect first_plan(problem) == "throw 0-10, catch 8-11, done at 11"
}

test "a job waits for a window that's long enough" {
  problem = Problem {
    actions: [job("paint", 5, ["dry"])],
    outside_events: window("dry", 20, 27) + window("dry", 3, 9),
    goal: ["paint done"],
  }

  expect first_plan(problem) == "paint 21-26, done at 26"
}

test "a plan may be to do nothing, or to wait" {
  expect first_plan(Problem { goal: [], deadline: 0 }) == "done at 0"
  expect first_plan(Problem { outside_events: window("day", 6, 18), goal: ["day"] }) == "done at 6"
  expect first_plan(Problem { goal: ["day"] }) == "no plan"
}

test "the goal isn't reached between two outside events that share a tick" {
  outside_events = window("b", 5, 9) + window("a", 1, 5)
  expect first_plan(Problem { outside_events, goal: ["a", "b"] }) == "no plan"
}

test "an action is repeated if once isn't enough" {
  eat = Action {
    name: "eat",
    duration: 1,
    at_start: Endpoint { needs: ["bake done"], removes: ["bake done"], adds: ["fed"] },
  }

  problem = Problem { actions: [job("bake", 4), eat], goal: ["fed", "bake done"] }
  expect first_plan(problem) == "bake 0-4, bake 4-8, eat 5-6, done at 8"
}

test "a job may provide what it needs throughout, and waits if an outside event would take it" {
  fire = Action {
    name: "fire",
    duration: 5,
    at_start: Endpoint { adds: ["hot"] },
    throughout: ["hot"],
    at_end: Endpoint { adds: ["pot"], removes: ["hot"] },
  }

  var problem = Problem { actions: [fire], goal: ["pot"] }
  expect agreed_plan(problem) == "fire 0-5, done at 5"

  problem.outside_events.push(OutsideEvent { at: 3, removes: ["hot"] })
  expect agreed_plan(problem) == "fire 4-9, done at 9"
}

test "a job runs just once, and ends after the outside event that would undo it" {
  problem = Problem {
    actions: [
      Action { name: "mop", duration: 2, at_end: Endpoint { adds: ["clean"] } },
      Action { name: "cure", duration: 10, at_end: Endpoint { adds: ["cured"] } },
    ],
    outside_events: [OutsideEvent { at: 5, removes: ["clean"] }],
    goal: ["clean", "cured"],
  }

  expect agreed_plan(problem, :with_slack) == "cure 0-10 0/0, mop 4-6 4/4, done at 10"
}

test "facts and action names only match if they're spelled exactly alike" {
  var misspelled = valve()
  misspelled.actions[0] = holder("hold valve", 8, "Valve open")
  expect agreed_plan(misspelled) == "no plan"
  expect overlap.replay(valve(), [Run { action: "Pour", start: 11 }]) fails :unknown_action("Pour")
}

test "long durations cost nothing, up to the end of time" {
  last = overlap.max_tick
  actions = [holder("hold", last, "open"), job("pour", last - 2, ["open"])]
  expect first_plan(Problem { actions, goal: ["pour done"] })
    == "hold 0-{last}, pour 1-{last - 1}, done at {last}"

  relay = [job("a", last), job("b", last, ["a done"]), job("c", last, ["b done"])]
  expect first_plan(Problem { actions: relay, goal: ["c done"] }) == "no plan"

  outside_events = [OutsideEvent { at: last, adds: ["over"] }]
  expect first_plan(Problem { outside_events, goal: ["over"] }) == "done at {last}"
}

test "giving up isn't mistaken for there being no plan" {
  expect overlap.find_plan(pouring(8), max_states: 2) fails :gave_up(2)
  expect overlap.find_plan(pouring(8), max_states: 20) succeeds
  expect "{overlap.NoPlan.gave_up(2)}".contains("max_states = 2")
}

test "an invalid problem isn't planned" {
  problem = Problem { actions: [job("a", 1), job("a", 2)], goal: [] }
  expect overlap.find_plan(problem) fails :duplicate_action("a")
}
