// Checks that the order of the goal's facts doesn't matter to how long a call takes. Only a built
// program has a real clock.

import overlap { Problem, Run, Tick }
import ../bench/measuring { time_of }
import ../bench/workloads { awaiting_truck }

data TooSlow { title: Text, times: List<Duration> }
data WrongFinish { finish: Tick }

fn check_finish(finish: Tick, expected: Tick) {
  if finish != expected { fail WrongFinish { finish } }
}

// No order may take longer than this, or much longer than the quickest.
fn check_times(title: Str, times: [Duration], allowed: Duration) {
  quickest = times.min() else panic("some orders were tried")
  if times.any(time => time > min(allowed, 2 * quickest + 500ms)) { fail TooSlow { title, times } }
}

fn check_truck() {
  var planning = List<Duration>(), replaying = List<Duration>()
  for place in [0, 500, 1000] {
    var problem = awaiting_truck(1000, 1095), runs = List<Run>()
    problem.goal.insert(place, problem.goal.remove(1000))
    planning.push(time_of(() => {
      plan = overlap.find_plan(problem)
      check_finish(plan.finish, 1_576_800)
      runs = plan.runs()
    }))

    replaying.push(time_of(() => check_finish(overlap.replay(problem, runs), 1_576_800)))
  }

  check_times("replaying a wait for the truck", replaying, 2s)
  check_times("planning a wait for the truck", planning, 10s)
}

fn main() { check_truck() }
