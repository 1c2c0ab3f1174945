import random { Rng }
import ../bench/actions { holder, job }
import ../problems { Problem }
import ../tests/helpers/samples { pouring, window }
import ./rivals { Rivals }
import ./sequences

fn timing_of(problem: Problem, sequence: Str) -> Timing? {
  task = Task.new(problem)
  gates = Gates.new(task)
  var timing = Timing.new(), next_outside = task.first_outside()
  for id in sequences.parse(task, sequence) {
    timing = try timing.after(task, gates, id, next_outside)
    if id == next_outside { next_outside += 1 }
  }

  timing
}

fn finish_of(problem: Problem, sequence: Str) -> Int? {
  (try timing_of(problem, sequence)).finish()
}

test "a pour that can't fit inside the hold is refused as it starts" {
  expect finish_of(pouring(7), "+hold +pour -pour -hold") == 7
  expect finish_of(pouring(6), "+hold +pour") is none
}

test "repeats use up the hold" {
  expect finish_of(pouring(12), "+hold +pour -pour +pour -pour -hold") == 12
  expect finish_of(pouring(11), "+hold +pour -pour +pour") is none
}

fn daytime_pouring(dusk: Size) -> Problem {
  Problem {
    actions: [holder("hold", 8, "open"), job("pour", 5, ["open", "day"])],
    outside_events: window("day", 20, dusk),
    goal: ["pour done"],
  }
}

test "a late pour moves a hold that has already started" {
  problem = daytime_pouring(40)
  expect finish_of(problem, "+hold") == 8
  expect finish_of(Problem { ..problem, deadline: 27 }, "+hold @20 +pour") == 27
  expect finish_of(Problem { ..problem, deadline: 26 }, "+hold @20 +pour") is none
}

test "an outside event can't be kept waiting" {
  expect finish_of(daytime_pouring(27), "@20 +hold +pour") == 27
  expect finish_of(daytime_pouring(26), "@20 +hold +pour") is none
}

test "the order of unrelated events doesn't matter, but extra work does" {
  problem = Problem { actions: [job("a", 3), job("b", 4)], goal: ["a done", "b done"] }
  [one, other, longer] = ["+a -a +b -b", "+b +a -b -a", "+a -a +b -b +a -a"].filter_map(
    sequence => timing_of(problem, sequence)
  ) else panic("all three are possible")
  expect one.is_as_loose_as(other, none, 0) and other.is_as_loose_as(one, none, 0)
  expect one.is_as_loose_as(longer, none, 0) and not longer.is_as_loose_as(one, none, 0)
}

// One job is running, whose start can move as far as `latest`, and all can be over at `finish`.
fn one_running(latest: Int, finish: Int) -> Timing {
  Timing {
    origin: Anchor { latest: 0, lags: Map.of_pairs([(gating.finish_gate, finish)]) },
    starts: Map.of_pairs([(JobId(0), Anchor { latest })]),
  }
}

test "a start that can move one tick less is worse, until it reaches the next outside event" {
  tight = one_running(4, 10)
  loose = one_running(5, 10)
  expect loose.is_as_loose_as(tight, none, 0) and loose.is_as_loose_as(tight, 5, 0)
  expect not tight.is_as_loose_as(loose, none, 0) and not tight.is_as_loose_as(loose, 5, 0)
  expect tight.is_as_loose_as(loose, 4, 0)
}

test "after the last outside event, a timing stands in for the same one slid later" {
  expect one_running(4, 10).is_as_loose_as(one_running(7, 13), none, 0)
  expect not one_running(4, 10).is_as_loose_as(one_running(8, 13), none, 0)
  expect not one_running(4, 10).is_as_loose_as(one_running(7, 13), 20, 0)
}

test "it doesn't if its start can't move as far as the last earliest start" {
  expect one_running(4, 10).is_as_loose_as(one_running(7, 13), none, 4)
  expect not one_running(4, 10).is_as_loose_as(one_running(7, 13), none, 5)
}

test "bundles of rivals give the same answers as comparing with each" (seed: u64) {
  var rng = random.new(seed), bundled = Rivals.new(), listed = List<Timing>()
  running = rng.below(3)
  for round in 0..150 {
    timing = Timing {
      origin: Anchor { ..random_anchor(round, edit rng), latest: 0 },
      starts: Map.of_pairs(
        List.filled_by(running, job => (JobId(job), random_anchor(round, edit rng)))
      ),
    }

    pending: Tick? = if rng.chance(0.5) { rng.below(200) } else { none }
    last_release = rng.below(100)
    expect bundled.any(rival => rival.is_as_loose_as(timing, pending, last_release))
      == listed.any(rival => rival.is_as_loose_as(timing, pending, last_release))
    expect bundled.any(rival => rival.can_catch_up_with(timing))
      == listed.any(rival => rival.can_catch_up_with(timing))

    bundled.add(Frozen.of(timing))
    listed.push(timing)
  }
}

// Its ticks are near this one, so that few of the earlier anchors can stand in for it.
fn random_anchor(near: Int, edit rng: Rng) -> Anchor {
  latest = if rng.chance(0.05) { numbering.far_future } else { near + rng.below(20) }
  var anchor = Anchor { latest }
  for gate in 0..3 {
    if rng.chance(0.8) { anchor.lags[gate] = near + rng.below(20) }
  }

  anchor
}
