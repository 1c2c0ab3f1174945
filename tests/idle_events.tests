// An outside event should change no answer if it's after the deadline, or if no action or goal
// names any of its facts. test/idle_calendars.stet checks that such events cost little.

import overlap { BestPlan, Fact, OutsideEvent, Plan, Problem, Run, Tick }
import random { Rng }
import ../bench/shops { classic_shop }
import ../bench/variations { on_shift }
import ../bench/workloads { calendar }
import ./helpers/answers { agreed_plan }
import ./helpers/model { random_world }
import ./helpers/samples { valve }
import ./helpers/site_worlds { bare_site }
import ./helpers/windowed_worlds { worlds_with_windows }

test "a calendar that can't matter doesn't change the shop's shortest plan" {
  set_time_limit(120s)
  hurried = Problem { ..classic_shop(), deadline: 1000 }
  (shop, first_day) = each((hurried, 1), (on_shift(hurried), 1), (classic_shop(), 0))
  with_calendar = Problem { ..shop, outside_events: calendar(first_day, first_day + 1824) }
  expect overlap.find_shortest_plan(with_calendar, 2000) == overlap.find_shortest_plan(shop, 2000)
}

test "an event still counts if only one of its facts is named" {
  var with_bell = valve()
  with_bell.outside_events[0].adds.push("bell")
  expect agreed_plan(with_bell, :with_slack) == agreed_plan(valve(), :with_slack)
}

test "events that contradict each other are refused, even after the deadline" {
  outside_events: List<OutsideEvent> = [
    OutsideEvent { at: 2000, adds: ["on shift"] },
    OutsideEvent { at: 2000, removes: ["on shift"] },
  ]

  problem = Problem { ..classic_shop(), outside_events, deadline: 1000 }
  expect overlap.find_plan(problem) fails :contradictory_outside_events(2000, "on shift")
  expect overlap.find_shortest_plan(problem) fails :contradictory_outside_events(2000, "on shift")
  expect overlap.replay(problem, []) fails :contradictory_outside_events(2000, "on shift")
}

test "no call's answer changes, at any limit" (seed: u64) {
  set_time_limit(120s)
  var rng = random.new(seed)
  worlds = List.filled_by(10, _ => random_world(edit rng))
    + worlds_with_windows(edit rng)
    + [bare_site(2, 3, edit rng)]

  for world in worlds {
    problem = world.problem()
    cluttered = with_idle_events(problem, edit rng)
    runs = List.filled_by(rng.below(4), _ => Run {
      action: problem.actions[rng.below(problem.actions.size)].name,
      start: rng.below(10),
    })

    for limit in [0, rng.below(10), rng.below(50), 500] {
      expect answers(cluttered, limit, runs) == answers(problem, limit, runs)
    }
  }
}

// What each call returns, or else why it failed.
type Answer = planned(Plan) | shortened(BestPlan) | replayed(Tick) | refused(Text)

fn answers(problem: Problem, limit: Size, runs: [Run]) -> List<Answer> {
  [
    Answer.planned(overlap.find_plan(problem, limit)) catch reason { :refused("{reason}") },
    Answer.shortened(overlap.find_shortest_plan(problem, limit)) catch reason {
      :refused("{reason}")
    },
    Answer.replayed(overlap.replay(problem, runs)) catch reason { :refused("{reason}") },
  ]
}

// Each is listed anywhere, and doesn't contradict the others. "bell" may be initial.
fn with_idle_events(take problem: Problem, edit rng: Rng) -> Problem {
  if rng.chance(0.5) { problem.initial.push("bell") }
  for _ in 0..rng.between(1, 8) {
    var at: Tick = if rng.chance(0.9) { rng.below(30) } else { overlap.max_tick }
    var facts: List<Fact> = if rng.chance(0.9) { ["bell"] } else { [] }
    if problem.deadline is some(deadline) and rng.chance(0.5) {
      at = deadline + rng.between(1, 3)
      facts = problem.goal + ["fact {rng.below(5)}"]
    }

    if facts != ["bell"] and problem.outside_events.any(other => other.at == at) { continue }
    event = if at % 2 == 0 {
      OutsideEvent { at, adds: facts }
    } else {
      OutsideEvent { at, removes: facts }
    }

    problem.outside_events.insert(rng.between(0, problem.outside_events.size), event)
  }

  problem
}
