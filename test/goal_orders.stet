// Checks that the order of the goal's facts doesn't matter to how long a call takes. Only a built
// program has a real clock.

import overlap { Action, Endpoint, OutsideEvent, Problem, Run, Tick }
import random { Rng }
import ../bench/measuring { time_of }
import ../bench/workloads { awaiting_truck }

data TooSlow { title: Text, times: List<Duration> }
data WrongFinish { finish: Tick }

fn check_finish(finish: Tick, expected: Tick) {
  if finish != expected { fail WrongFinish { finish } }
}

// No order may take longer than this, or much longer than the quickest.
fn check_times(title: Str, times: [Duration], allowed: Duration) {
  quickest = times.min() else panic("some orders were tried")
  if times.any(time => time > min(allowed, 2 * quickest + 500ms)) { fail TooSlow { title, times } }
}

fn check_truck() {
  var planning = List<Duration>(), replaying = List<Duration>()
  for place in [0, 500, 1000] {
    var problem = awaiting_truck(1000, 1095), runs = List<Run>()
    problem.goal.insert(place, problem.goal.remove(1000))
    planning.push(time_of(() => {
      plan = overlap.find_plan(problem)
      check_finish(plan.finish, 1_576_800)
      runs = plan.runs()
    }))

    replaying.push(time_of(() => check_finish(overlap.replay(problem, runs), 1_576_800)))
  }

  check_times("replaying a wait for the truck", replaying, 2s)
  check_times("planning a wait for the truck", planning, 10s)
}

// The goal is first reached at this tick.
const reached_at = 100_000

// Some of the goal's facts come from jobs, some are delivered, and two take turns until the end.
fn random_wait(edit rng: Rng) -> Problem {
  var problem = Problem { initial: ["tide out"], goal: [] }
  deliveries_end = rng.between(1, reached_at)
  for i in 0..rng.between(500, 1000) {
    problem.goal.push("part {i}")
    if rng.chance(0.5) {
      at_end = Endpoint { adds: ["part {i}"] }
      problem.actions.push(Action { name: "make {i}", duration: rng.between(1, 100), at_end })
    } else {
      problem.outside_events.push(OutsideEvent {
        at: rng.below(deliveries_end),
        adds: ["part {i}"],
      })
    }
  }

  problem.goal.extend(["tide out", "tide in"])
  turns = rng.between(0, 1000)
  for i in 0..turns {
    at = i * reached_at / turns
    problem.outside_events.push(OutsideEvent { at, adds: ["tide in"], removes: ["tide out"] })
    problem.outside_events.push(OutsideEvent {
      at: at + 50,
      adds: ["tide out"],
      removes: ["tide in"],
    })
  }

  problem.outside_events.push(OutsideEvent { at: reached_at, adds: ["tide in"] })
  if rng.chance(0.5) { problem.outside_events.reverse() }
  problem
}

fn check_random_wait(title: Str, edit rng: Rng) {
  var problem = random_wait(edit rng), times = List<Duration>()
  runs = problem.actions.map(action => Run { action: action.name, start: 0 })
  for order in 0..4 {
    if order == 1 { problem.goal.reverse() }
    if order > 1 { rng.shuffle(edit problem.goal) }
    times.push(time_of(() => check_finish(overlap.replay(problem, runs), reached_at)))
  }

  check_times(title, times, 2s)
}

fn main() {
  var rng = random.new(1)
  for i in 0..10 { check_random_wait("random wait {i}", edit rng) }
  check_truck()
}
