import overlap { OutsideEvent, Problem }
import random
import ./model { random_world }
import ./samples { job, pouring, window }

// Each step's name, free slack and total slack.
fn slacks(problem: Problem) -> Text {
  steps = overlap.find_plan(problem).steps
  steps.map(step => "{step.action} {step.free_slack}/{step.total_slack}").join(", ")
}

test "a hold can only be late if its pour is too" {
  expect slacks(Problem { ..pouring(8), deadline: 20 }) == "hold 0/12, pour 1/13"
}

test "with no deadline, slack is what doesn't put off the finish" {
  actions = [job("long", 10), job("short", 2), job("next", 3, ["short done"])]
  expect slacks(Problem { actions, goal: ["long done", "next done"] })
    == "long 0/0, short 0/4, next 4/4"
}

test "slack ends before a window closes, even one that closes after the finish" {
  problem = Problem {
    actions: [job("mow", 3, ["day"])],
    outside_events: window("day", 6, 18),
    goal: ["mow done"],
    deadline: 100,
  }

  expect slacks(problem) == "mow 7/7"
}

test "slack ends before an outside event undoes the goal" {
  problem = Problem {
    initial: ["guests here"],
    actions: [job("bake", 3)],
    outside_events: [OutsideEvent { at: 10, removes: ["guests here"] }],
    goal: ["bake done", "guests here"],
    deadline: 100,
  }

  expect slacks(problem) == "bake 6/6"
}

test "the model accepts a plan that runs late within its slack" (seed: u64) {
  set_time_limit(120s)
  var rng = random.new(seed)
  for _ in 0..60 {
    world = random_world(edit rng)
    problem = world.problem()
    plan = overlap.find_plan(problem) catch :impossible { continue }
    due = problem.deadline else plan.finish

    for i, step in plan.steps {
      expect step.free_slack <= step.total_slack
      for delay in 1..=step.total_slack {
        runs = plan.runs(delay)
        expect runs[i].start == step.start + delay
        expect world.finish_of(runs) is some(finish) and finish <= due
      }
    }

    // Each step can use any of its free slack, whatever the others do with theirs.
    for _ in 0..10 {
      var runs = plan.runs()
      for i, step in plan.steps { runs[i].start += rng.between(0, step.free_slack) }
      expect world.finish_of(runs) is some(finish) and finish <= due
    }
  }
}
