// Makes a new problem from others, by joining them or by asking more of every action.

import overlap { Action, Endpoint, Fact, OutsideEvent, Problem, Tick }

pub fn all_due(take problem: Problem, due: Tick) -> Problem {
  for edit action in problem.actions { action.due = due }
  problem
}

// Puts problems that have no deadline into one.
pub fn joined(problems: [Problem]) -> Problem {
  Problem {
    initial: problems.flat_map(problem => problem.initial),
    actions: problems.flat_map(problem => problem.actions),
    outside_events: problems.flat_map(problem => problem.outside_events),
    goal: problems.flat_map(problem => problem.goal),
  }
}

// Gives each problem names of its own, and puts them all into one.
pub fn side_by_side(problems: [Problem]) -> Problem {
  joined(List.filled_by(problems.size, i => renamed(problems[i], "{i}: ")))
}

fn renamed(take problem: Problem, prefix: Str) -> Problem {
  rename(edit problem.initial, prefix)
  rename(edit problem.goal, prefix)
  for edit action in problem.actions {
    action.name = "{prefix}{action.name}"
    rename_endpoint(edit action.at_start, prefix)
    rename(edit action.throughout, prefix)
    rename_endpoint(edit action.at_end, prefix)
  }

  for edit event in problem.outside_events {
    rename(edit event.adds, prefix)
    rename(edit event.removes, prefix)
  }

  problem
}

fn rename_endpoint(edit endpoint: Endpoint, prefix: Str) {
  rename(edit endpoint.needs, prefix)
  rename(edit endpoint.adds, prefix)
  rename(edit endpoint.removes, prefix)
}

fn rename(edit facts: List<Fact>, prefix: Str) { facts = facts.map(fact => "{prefix}{fact}") }

// Makes every action wait for the site to be unlocked.
pub fn after_set_up(take problem: Problem) -> Problem {
  for edit action in problem.actions { action.at_start.needs.push("unlocked") }
  problem.actions.push(Action {
    name: "unlock",
    duration: 5,
    at_end: Endpoint { adds: ["unlocked"] },
  })

  problem
}

// Makes every action wait for a delivery, in place of its earliest start.
pub fn with_deliveries(take problem: Problem) -> Problem {
  for edit action in problem.actions {
    parts = "parts for {action.name}"
    problem.outside_events.push(OutsideEvent { at: action.earliest_start, adds: [parts] })
    action.at_start.needs.push(parts)
    action.earliest_start = 0
  }

  problem
}

// Makes every action need the shift, which is on to begin with.
pub fn on_shift(take problem: Problem) -> Problem {
  problem.initial.push("on shift")
  for edit action in problem.actions { action.throughout.push("on shift") }
  problem
}
