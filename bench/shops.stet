// A fixed shop of six jobs and six machines, whose shortest plan is known and is hard to find.

import overlap { Action, Endpoint, Fact, Problem }

// Each job's operations, as (machine, duration). The shortest plan for them finishes at 549.
const routes: [[(Int, Int); 6]; 6] = [
  [(2, 9), (0, 29), (1, 59), (3, 69), (5, 29), (4, 59)],
  [(1, 79), (2, 49), (4, 99), (5, 99), (0, 99), (3, 39)],
  [(2, 49), (3, 39), (5, 79), (0, 89), (1, 9), (4, 69)],
  [(1, 49), (0, 49), (2, 49), (3, 29), (4, 79), (5, 89)],
  [(2, 89), (1, 29), (4, 49), (5, 39), (0, 29), (3, 9)],
  [(1, 29), (3, 29), (5, 89), (0, 99), (4, 39), (2, 9)],
]

pub fn classic_shop() -> Problem {
  var problem = Problem { initial: List.filled_by(6, i => "machine {i}"), goal: [] }
  for part, route in routes {
    problem.initial.push("job {part} at stage 0")
    problem.goal.push("job {part} at stage {route.size}")
    for stage, (machine, duration) in route {
      taken: List<Fact> = ["machine {machine}", "job {part} at stage {stage}"]
      problem.actions.push(Action {
        name: "job {part} on machine {machine}",
        duration,
        at_start: Endpoint { needs: taken, removes: taken },
        at_end: Endpoint { adds: ["machine {machine}", "job {part} at stage {stage + 1}"] },
      })
    }
  }

  problem
}
