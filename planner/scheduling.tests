import ../bench/actions { holder, job }
import ../problems { Problem }
import ../tests/helpers/samples { pouring, window }
import ./sequences

fn starts(problem: Problem, sequence: Str) -> List<Int> {
  task = Task.new(problem)
  Schedule.new(task, sequences.parse(task, sequence)).earliest_starts()
}

test "events that interfere are a tick apart" {
  expect starts(pouring(8), "+hold +pour -pour -hold") == [0, 1]
}

test "unrelated actions run side by side, and repeats run back to back" {
  problem = Problem { actions: [job("a", 3), job("b", 4)], goal: ["a done", "b done"] }
  expect starts(problem, "+a -a +b -b +a -a") == [0, 0, 3]
}

test "an end that has to wait pulls its start along" {
  problem = Problem {
    actions: [holder("hold", 8, "open"), job("pour", 5, ["open", "day"])],
    outside_events: window("day", 20, 40),
    goal: ["pour done"],
  }

  expect starts(problem, "+hold @20 +pour -pour -hold") == [19, 21]
}
