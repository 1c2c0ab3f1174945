import overlap { Action, Endpoint, OutsideEvent, Problem, Run, Tick }
import ../bench/actions { holder, job }
import ./helpers/samples { pouring, window }

fn verdict(problem: Problem, starts: [(Str, Tick)]) -> Text {
  runs = starts.map(((action, start)) => Run { action, start })
  finish = overlap.replay(problem, runs) catch flaw { return "{flaw}" }
  "done at {finish}"
}

test "a pour inside a hold works, in whichever order they're listed" {
  expect verdict(pouring(8), [("hold", 0), ("pour", 1)]) == "done at 8"
  expect verdict(pouring(8), [("pour", 2), ("hold", 0)]) == "done at 8"
}

test "a pour can't share an instant with the valve's opening or closing" {
  expect verdict(pouring(8), [("hold", 0), ("pour", 0)])
    == `at tick 0, the start of "hold" and the start of "pour" interfere over "open"`
  expect verdict(pouring(8), [("hold", 0), ("pour", 3)])
    == `at tick 8, the end of "hold" and the end of "pour" interfere over "open"`
}

test "a fact that's needed throughout can't lapse, even if it comes back" {
  expect verdict(pouring(8), [("hold", 0), ("pour", 6), ("hold", 9)])
    == `at tick 8, "pour" loses "open"`
  expect verdict(pouring(8), [("pour", 0), ("hold", 1)])
    == `at tick 0, the start of "pour" lacks "open"`
}

test "a fact that's needed at the end may come after the start" {
  land = Action { name: "land", duration: 5, at_end: Endpoint { needs: ["lit"] } }
  problem = Problem { actions: [land], outside_events: window("lit", 7, 10), goal: [] }
  expect verdict(problem, [("land", 3)]) == "done at 8"
  expect verdict(problem, [("land", 1)]) == `at tick 6, the end of "land" lacks "lit"`
  expect verdict(problem, [("land", 5)])
    == `at tick 10, an outside event and the end of "land" interfere over "lit"`
}

test "the same change may be made twice at once, but opposite ones may not" {
  problem = Problem { actions: [holder("a", 2, "open"), holder("b", 2, "open")], goal: [] }
  expect verdict(problem, [("a", 0), ("b", 0)]) == "done at 2"
  expect verdict(problem, [("a", 0), ("b", 2)])
    == `at tick 2, the end of "a" and the start of "b" interfere over "open"`
}

test "every action has to end by the deadline, even if the goal's facts already hold" {
  expect verdict(Problem { ..pouring(8), deadline: 8 }, [("hold", 0), ("pour", 1)]) == "done at 8"
  expect verdict(Problem { ..pouring(8), deadline: 7 }, [("hold", 0), ("pour", 1)])
    == `"hold" starts at tick 0, too late to end in time`
}

test "an action can run again from the tick at which it ends" {
  problem = Problem { actions: [job("stir", 3)], goal: [] }
  expect verdict(problem, [("stir", 0), ("stir", 3)]) == "done at 6"
  again = each(0..3)
  expect verdict(problem, [("stir", again), ("stir", 0)])
    == "\"stir\" starts at tick {again}, while it's running"
}

test "the goal may wait for an outside event, and be undone by a later one" {
  problem = Problem { outside_events: window("day", 30, 42) + window("day", 6, 18), goal: ["day"] }
  expect verdict(problem, []) == "done at 6"
  expect verdict(Problem { ..problem, deadline: 5 }, []) == "the goal isn't reached in time"
}

test "the events at tick 0 happen before the goal is tested" {
  problem = Problem { initial: ["day"], goal: ["day"] }
  expect verdict(problem, []) == "done at 0"
  dusk = OutsideEvent { at: 0, removes: ["day"] }
  expect overlap.replay(Problem { ..problem, outside_events: [dusk] }, []) fails :goal_not_reached
}

test "a bad name, a bad problem and a run past the end of time are refused" {
  expect verdict(pouring(8), [("drink", 0)]) == `no action is named "drink"`
  expect verdict(Problem { actions: [job("a", 1), job("a", 2)], goal: [] }, [])
    == `two actions are named "a"`
  last = Run { action: "hold", start: overlap.max_tick }
  expect overlap.replay(pouring(overlap.max_tick), [last]) fails :ends_late(_)
}
