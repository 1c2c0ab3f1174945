// Times the planner on large problems.

import overlap { Problem }
import ./workloads { bookings, cellar, deliveries, due_dates, job_shop, shifts }

fn time(title: Str, problem: Problem) {
  began = Clock.monotonic()
  outcome = {
    plan = overlap.find_plan(problem, max_states: 1_000_000)
    "{plan.steps.size} steps, done at {plan.finish}"
  } catch reason {
    "{reason}"
  }

  took = Clock.monotonic() - began
  Console.print("{title} ({problem.actions.size} actions): {outcome}, in {took.ms()} ms")
}

fn main() {
  time("cellar", cellar(100, 200))
  time("cellar, a match short", cellar(3, 7))
  time("cellar, a match short", cellar(4, 9))
  time("job shop", job_shop(50, 20))
  time("job shop, in a hurry", Problem { ..job_shop(10, 10), deadline: 1000 })
  time("shifts", shifts(100))
  time("due dates", due_dates(300))
  time("bookings", bookings(1000))
  time("deliveries", deliveries(3, 10, 20))
  time("deliveries", deliveries(4, 12, 40))
}
