// Checks that thousands of separate pieces of work take little memory. Only a built program shows
// that.

import overlap { Plan, Problem }
import ../bench/measuring
import ../bench/workloads { busy_machines, loose_jobs }

data TooCostly { title: Text, took: Duration, megabytes: Int }
data WrongPlan { title: Text }

// The peak is for the whole run so far, so the first problem to pass the limit gets the blame.
fn check(title: Str, problem: Problem, is_right: fn(Plan) -> Bool) {
  took = measuring.time_of(() => {
    if not is_right(overlap.find_plan(problem)) { fail WrongPlan { title } }
  })

  megabytes = measuring.peak_megabytes()
  if took > 10s or megabytes >= 500 { fail TooCostly { title, took, megabytes } }
}

fn main() {
  check(
    "200 machines",
    busy_machines(200, 20),
    plan => plan.steps.size == 4000 and plan.finish == 219,
  )
  check("6,000 jobs", loose_jobs(6000), plan => {
    plan.steps.size == 6000
      and plan.steps.all(
        step => (step.start, step.end, step.free_slack, step.total_slack) == (0, 10, 0, 0)
      )
  })
}
