// Checks that thousands of separate pieces of work take little memory. Only a built program shows
// that.

import overlap { OutsideEvent, Plan, Problem }
import random
import ../bench/measuring
import ../bench/variations { after_set_up, joined, on_shift, side_by_side, with_deliveries }
import ../bench/workloads { busy_machines, calendar, daily_chores, loose_jobs }

data TooCostly { title: Text, took: Duration, megabytes: Int }
data WrongPlan { title: Text }

// The peak is for the whole run so far, so the first problem to pass the limit gets the blame.
fn check(title: Str, problem: Problem, is_right: fn(Plan) -> Bool) {
  took = measuring.time_of(() => {
    if not is_right(overlap.find_plan(problem)) { fail WrongPlan { title } }
  })

  megabytes = measuring.peak_megabytes()
  if took > 10s or megabytes >= 500 { fail TooCostly { title, took, megabytes } }
}

// Each kind of work has thousands of steps. If they were searched as one, they'd pass the limit.
fn check_kinds() {
  shifts = Problem { ..on_shift(loose_jobs(3000)), outside_events: calendar(0, 364) }
  truck = Problem { outside_events: [OutsideEvent { at: 100, adds: ["truck"] }], goal: ["truck"] }
  kinds = [
    ("jobs on shift", shifts),
    ("jobs and a truck", joined([loose_jobs(3000), truck])),
    ("jobs with deliveries", with_deliveries(loose_jobs(3000))),
    ("daily chores", daily_chores(2000)),
    ("cellars", side_by_side(List.filled(1000, workloads.cellar(1, 2)))),
  ]

  var rng = random.new(1)
  for (title, work) in kinds {
    for has_set_up in [false, true] {
      var problem = if has_set_up { after_set_up(work) } else { copy work }
      rng.shuffle(edit problem.actions)
      check(
        "{title}, set-up: {has_set_up}",
        problem,
        plan => plan.steps.size == problem.actions.size,
      )
    }
  }
}

fn main() {
  check_kinds()
  check(
    "200 machines",
    busy_machines(200, 20),
    plan => plan.steps.size == 4000 and plan.finish == 219,
  )
  check("6,000 jobs", loose_jobs(6000), plan => {
    plan.steps.size == 6000
      and plan.steps.all(
        step => (step.start, step.end, step.free_slack, step.total_slack) == (0, 10, 0, 0)
      )
  })
}
