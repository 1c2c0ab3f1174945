// Examples of the shortest plan and its bound. test/shortest_plans.stet has the largest.

import overlap { Action, Endpoint, OutsideEvent, Problem, Tick }
import ../bench/actions { job }
import ../bench/shops { classic_shop }
import ../bench/workloads { foundry }
import ./helpers/answers { shortest_plan }
import ./helpers/rewording { stretched }
import ./helpers/samples { two_ways, workshop }

// Returns none if the shortest finish isn't settled.
fn settled(problem: Problem, max_states: Size? = 100_000) -> Tick? {
  best = overlap.find_shortest_plan(problem, max_states)
  expect best.is_shortest() == (best.bound == best.plan.finish)
  if best.is_shortest() { best.bound } else { none }
}

test "two quick steps are chosen over one slow one" {
  problem = two_ways(100)
  expect overlap.find_plan(problem).finish == 100
  expect settled(problem) == 3
  expect shortest_plan(problem, :with_slack) == "prepare 0-1 0/0, rush 2-3 0/0, done at 3"
  expect settled(two_ways(1 << 60, 1 << 58)) == (1 << 59) + 1
}

test "the deadline still holds, and slack runs up to it" {
  problem = Problem { ..two_ways(100), deadline: 10 }
  expect settled(problem) == 3
  expect shortest_plan(problem, :with_slack) == "prepare 0-1 0/7, rush 2-3 7/7, done at 3"
  expect overlap.find_shortest_plan(Problem { ..problem, deadline: 2 }) fails :impossible
}

test "the finish includes a wait for the door to open again" {
  var problem = Problem {
    initial: ["door open"],
    actions: two_ways(5).actions,
    outside_events: [
      OutsideEvent { at: 4, removes: ["door open"] },
      OutsideEvent { at: 50, adds: ["door open"] },
    ],
    goal: ["part", "door open"],
    deadline: 100,
  }

  expect settled(problem) == 3
  expect shortest_plan(problem, :with_slack) == "prepare 0-1 0/0, rush 2-3 0/0, done at 3"

  problem.actions.truncate(1)
  expect settled(problem) == 50
}

test "the shortest plan may be to wait for a delivery" {
  var problem = Problem {
    ..two_ways(39),
    outside_events: [OutsideEvent { at: 40, adds: ["part"] }],
  }

  problem.actions.truncate(1)
  expect settled(problem) == 39

  problem.actions[0].duration = 41
  expect settled(problem) == 40 and shortest_plan(problem) == "done at 40"
}

test "a set-up that thirty chores share is done the quick way" {
  chores = List.filled_by(30, i => job("chore {i}", 1, ["part"]))
  problem = Problem {
    actions: two_ways(100).actions + chores,
    goal: chores.map(chore => "{chore.name} done"),
  }

  expect overlap.find_plan(problem).finish == 102
  expect settled(problem) == 5
}

test "jobs are spread over the machines" {
  set_time_limit(120s)
  expect settled(workshop(30, 1)) == 329
  expect settled(workshop(6, 2), max_states: none) == 32

  best = overlap.find_shortest_plan(workshop(9, 3))
  expect best.plan.finish == 32 and 10 <= best.bound <= 32
}

test "a long job settles a problem whose other work is hard" {
  var problem = workshop(9, 3)
  problem.actions.push(job("cure", 100))
  problem.goal.push("cure done")
  expect settled(problem) == 100
}

test "so does a long wait for a door" {
  var problem = workshop(9, 3)
  problem.initial.push("door open")
  problem.goal.push("door open")
  problem.outside_events = [
    OutsideEvent { at: each(0, 4), removes: ["door open"] },
    OutsideEvent { at: overlap.max_tick, adds: ["door open"] },
  ]

  expect settled(problem) == overlap.max_tick
}

// It takes a search to see that the van has to come back, since it's at home to begin with.
test "the bound allows for a round trip, beside other work that's hard" {
  set_time_limit(120s)
  var problem = workshop(9, 3)
  for (from, to) in [("home", "town"), ("town", "home")] {
    problem.actions.push(Action {
      name: "drive to {to}",
      duration: 12,
      at_start: Endpoint { needs: [from], removes: [from] },
      at_end: Endpoint { adds: [to] },
    })
  }

  problem.actions.push(job("load", 2, ["town"]))
  problem.initial.push("home")
  problem.goal.extend(["home", "load done"])
  expect 28 <= overlap.find_shortest_plan(problem).bound <= 32
}

test "with no limit, a hard shop is brought within the tolerance" {
  best = overlap.find_shortest_plan(classic_shop(), max_states: none, tolerance: 150)
  expect best.plan.finish - 150 <= best.bound <= 549
}

test "a larger limit never gives the shop a later finish or a lower bound" {
  set_time_limit(120s)
  var finish = overlap.find_plan(classic_shop()).finish, bound = 0
  expect finish == 769
  for limit in [100, 300, 1000, 3000, 10_000, 30_000] {
    best = overlap.find_shortest_plan(classic_shop(), limit)
    expect bound <= best.bound <= 549 <= best.plan.finish <= finish
    finish = best.plan.finish
    bound = best.bound
  }
}

test "two castings are done on the first day" {
  set_time_limit(120s)
  problem = foundry(2, 1, 2)
  expect overlap.find_plan(problem).finish == 166
  expect settled(problem) == 144

  // The four single ticks between its steps don't stretch.
  expect settled(stretched(problem, 1 << 47)) == (140 << 47) + 4
}

test "it stops as soon as the finish is within the tolerance" {
  content = overlap.find_shortest_plan(two_ways(100), tolerance: each(97, overlap.max_tick))
  expect (content.plan.finish, content.bound) == (100, 3) and not content.is_shortest()
  expect overlap.find_shortest_plan(two_ways(100), tolerance: 96).plan.finish == 3
}

test "running out of states is only a failure before there's a plan" {
  expect overlap.find_shortest_plan(two_ways(100), max_states: 0) fails :gave_up(0)
  expect overlap.find_shortest_plan(two_ways(100), max_states: 1) fails :gave_up(1)

  // The slow plan takes two states, and the quick one four more.
  for limit in 2..=6 {
    best = overlap.find_shortest_plan(two_ways(100), max_states: limit)
    expect (best.plan.finish, best.bound) == (if limit < 6 { 100 } else { 3 }, 3)
  }
}

test "a goal that already holds takes no states" {
  expect settled(Problem { ..two_ways(100), initial: ["part"] }, max_states: 0) == 0
  expect settled(Problem { goal: [] }, max_states: 0) == 0
}

test "an invalid problem is refused" {
  problem = Problem { actions: [job("a", 1), job("a", 2)], goal: [] }
  expect overlap.find_shortest_plan(problem) fails :duplicate_action("a")
}
