import ../bench/actions { holder, job }
import ../problems { Problem }
import ../tests/helpers/samples { pouring, window }
import ./sequences { parse }

test "a repeat is dropped, along with what it needed" {
  task = Task.new(pouring(8))
  once = parse(task, "+hold +pour -pour -hold")
  expect trim(task, once + once) == once
  expect trim(task, once) == once
}

test "an action is dropped if an outside event does its work" {
  task = Task.new(Problem {
    actions: [holder("hold", 8, "open"), job("pour", 5, ["open"])],
    outside_events: window("open", 1, 20),
    goal: ["pour done"],
  })

  expect trim(task, parse(task, "+hold @1 +pour -pour -hold")) == parse(task, "@1 +pour -pour")
}
