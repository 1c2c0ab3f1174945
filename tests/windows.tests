// Examples of actions that have an earliest start or a due tick.

import overlap { Action, Endpoint, OutsideEvent, Problem, Run, Tick, max_tick }
import ../bench/actions { holder, job, machine_job }
import ../bench/workloads { bookings, vigil_with_relief }
import ./helpers/answers { agreed_plan, shortest_plan }
import ./helpers/samples { two_ways }

fn cutting(earliest_start: Tick, due: Tick? = none) -> Problem {
  at_end = Endpoint { adds: ["piece"] }
  Problem {
    actions: [Action { name: "cut", duration: 5, at_end, earliest_start, due }],
    goal: ["piece"],
  }
}

fn cuts_at(starts: [Tick]) -> List<Run> { starts.map(start => Run { action: "cut", start }) }

test "a job waits for its earliest start, and the deadline still holds" {
  expect agreed_plan(Problem { ..cutting(10), deadline: each(none, 15) }) == "cut 10-15, done at 15"
  expect agreed_plan(Problem { ..cutting(10), deadline: 14 }) == "no plan"
}

test "an earliest start may be at the end of time" {
  expect agreed_plan(cutting(max_tick - 5)) == "cut {max_tick - 5}-{max_tick}, done at {max_tick}"
  expect agreed_plan(cutting(each(max_tick - 4, max_tick))) == "no plan"
}

test "a pour that has to wait puts off its hold" {
  pour = Action {
    name: "pour",
    duration: 5,
    at_start: Endpoint { needs: ["tank empty"], removes: ["tank empty"] },
    throughout: ["valve open", "water on"],
    at_end: Endpoint { adds: ["tank full"] },
    earliest_start: 11,
  }

  problem = Problem {
    initial: ["tank empty", "water on"],
    actions: [holder("hold valve", 8, "valve open"), pour],
    goal: ["tank full"],
  }

  expect agreed_plan(problem) == "hold valve 9-17, pour 11-16, done at 17"
}

test "the shortest plan waits for the quick way only if that's worth it" {
  var problem = two_ways(100)
  problem.actions[2].earliest_start = 50
  expect shortest_plan(problem) == "prepare 0-1, rush 50-51, done at 51"

  problem.actions[2].earliest_start = each(200, max_tick - 1, max_tick)
  expect shortest_plan(problem) == "slow 0-100, done at 100"
}

test "a job may just fit its window" {
  expect agreed_plan(cutting(10, due: 15)) == "cut 10-15, done at 15"
  expect agreed_plan(cutting(10, due: each(14, 3, 0))) == "no plan"
}

test "the job that's due first gets the machine first" {
  var problem = Problem {
    initial: ["machine free"],
    actions: [machine_job("long", 10), Action { ..machine_job("short", 3), due: 3 }],
    goal: ["long done", "short done"],
  }

  problem.actions[0].due = each(none, 14)
  expect agreed_plan(problem) == "short 0-3, long 4-14, done at 14"

  problem.actions[0].due = 13
  expect agreed_plan(problem) == "no plan"
}

test "two bookings on a machine need a tick between them" {
  var problem = Problem {
    initial: ["machine free"],
    actions: [
      Action { ..machine_job("long", 10), earliest_start: 100, due: 115 },
      Action { ..machine_job("short", 2), earliest_start: 106, due: 113 },
    ],
    goal: ["long done", "short done"],
  }

  expect agreed_plan(problem, :with_slack) == "long 100-110 0/0, short 111-113 0/0, done at 113"

  problem.actions[1].due = 112
  expect agreed_plan(problem) == "no plan"
}

test "a job waits for both its earliest start and the next day" {
  (earliest_start, start) = each((10, 21), (20, 21), (21, 21), (22, 22))
  problem = Problem {
    initial: ["day"],
    actions: [job("sweep", 3, ["day"]), Action { ..job("mow", 3, ["day"]), earliest_start }],
    outside_events: [
      OutsideEvent { at: 5, removes: ["day"] },
      OutsideEvent { at: 20, adds: ["day"] },
    ],
    goal: ["sweep done", "mow done"],
  }

  end = start + 3
  expect agreed_plan(problem, :with_slack) == "sweep 0-3 1/1, mow {start}-{end} 0/0, done at {end}"
}

test "another action does the job of one that can't be in time" {
  var problem = two_ways(100)
  problem.actions[2].due = 2
  problem.actions[2].earliest_start = each(0, 2, 50)
  expect agreed_plan(problem) == "slow 0-100, done at 100"
}

test "thirty jobs each get the one slot that they fit" {
  steps = List.filled_by(30, i => "job {i} {11 * i}-{11 * i + 10}")
  expect agreed_plan(bookings(30)) == "{steps.join(", ")}, done at 329"
}

test "a window doesn't force its action to run, or hold up the finish" {
  var problem = cutting(10)
  spare = each(job("sweep", 5), Action { ..problem.actions[0], name: "buy" })
  problem.actions.insert(0, Action { ..spare, earliest_start: 1000, due: each(none, 1005) })
  expect agreed_plan(problem) == "cut 10-15, done at 15"
}

test "a slow route to the same facts doesn't hide one that's in time for a due tick" {
  var problem = two_ways(100)
  problem.actions[0].at_end.adds.push("blank")
  problem.actions.push(Action { ..machine_job("ship", 1), throughout: ["part"], due: 103 })
  problem.actions.push(Action { ..machine_job("bill", 1), throughout: ["part"], due: 103 })
  problem.initial = ["machine free"]
  problem.goal = ["ship done", "bill done"]
  expect overlap.find_plan(problem).finish == 7
}

test "jobs keep each other going until their relief can start" {
  problem = vigil_with_relief(100)
  expect overlap.find_plan(problem) succeeds
  expect overlap.find_plan(Problem { ..problem, deadline: 101 }).finish == 101
  expect overlap.find_plan(Problem { ..problem, deadline: 100 }) fails :impossible
}

test "they aren't followed toward an earliest start that's too late to help" {
  problem = Problem { ..vigil_with_relief(1 << 40), deadline: 1 << 40 }
  expect overlap.find_plan(problem, max_states: 1000) fails :impossible
}

test "replay accepts any runs within the window" {
  problem = cutting(10, due: each(none, 20))
  expect overlap.replay(problem, cuts_at([10])) == 15
  expect overlap.replay(problem, cuts_at([15])) == 20
  expect overlap.replay(problem, cuts_at([10, 15])) == 20
}

test "replay rejects a run that starts too early" {
  problem = cutting(10, due: each(none, 20))
  runs = each(cuts_at([9]), cuts_at([15, 9]))
  expect overlap.replay(problem, runs) fails :starts_too_early(Run { action: "cut", start: 9 })
  expect "{overlap.Flaw.starts_too_early(Run { action: "cut", start: 9 })}"
    == `"cut" starts at tick 9, before its earliest start`
}

test "replay rejects a run that ends after it's due" {
  problem = cutting(10, due: 20)
  runs = cuts_at([10, 16])
  expect overlap.replay(problem, runs) fails :ends_after_due(Run { action: "cut", start: 16 })
  expect "{overlap.Flaw.ends_after_due(Run { action: "cut", start: 16 })}"
    == `"cut" starts at tick 16, so it ends after it's due`
}
