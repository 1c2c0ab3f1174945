import ../problems { Problem }
import ../tests/samples { holder, job, pouring, window }
import ./sequences

fn timing_of(problem: Problem, sequence: Str) -> Timing? {
  task = Task.new(problem)
  gates = Gates.new(task)
  var timing = Timing.new(), next_outside = task.first_outside()
  for id in sequences.parse(task, sequence) {
    timing = try timing.after(task, gates, id, next_outside)
    if id == next_outside { next_outside += 1 }
  }

  timing
}

fn finish_of(problem: Problem, sequence: Str) -> Int? {
  (try timing_of(problem, sequence)).finish()
}

test "a pour that can't fit inside the hold is refused as it starts" {
  expect finish_of(pouring(7), "+hold +pour -pour -hold") == 7
  expect finish_of(pouring(6), "+hold +pour") is none
}

test "repeats use up the hold" {
  expect finish_of(pouring(12), "+hold +pour -pour +pour -pour -hold") == 12
  expect finish_of(pouring(11), "+hold +pour -pour +pour") is none
}

fn daytime_pouring(dusk: Size) -> Problem {
  Problem {
    actions: [holder("hold", 8, "open"), job("pour", 5, ["open", "day"])],
    outside_events: window("day", 20, dusk),
    goal: ["pour done"],
  }
}

test "a late pour moves a hold that has already started" {
  problem = daytime_pouring(40)
  expect finish_of(problem, "+hold") == 8
  expect finish_of(Problem { ..problem, deadline: 27 }, "+hold @20 +pour") == 27
  expect finish_of(Problem { ..problem, deadline: 26 }, "+hold @20 +pour") is none
}

test "an outside event can't be kept waiting" {
  expect finish_of(daytime_pouring(27), "@20 +hold +pour") == 27
  expect finish_of(daytime_pouring(26), "@20 +hold +pour") is none
}

test "the order of unrelated events doesn't matter, but extra work does" {
  problem = Problem { actions: [job("a", 3), job("b", 4)], goal: ["a done", "b done"] }
  [one, other, longer] = ["+a -a +b -b", "+b +a -b -a", "+a -a +b -b +a -a"].filter_map(
    sequence => timing_of(problem, sequence)
  ) else panic("all three are possible")
  expect one.is_as_loose_as(other, none) and other.is_as_loose_as(one, none)
  expect one.is_as_loose_as(longer, none) and not longer.is_as_loose_as(one, none)
}
