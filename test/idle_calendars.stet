// Checks that outside events which can't matter cost little more than reading them. Only a built
// program has a real clock.

import overlap { Problem }
import ../bench/measuring { time_of }
import ../bench/shops { classic_shop }
import ../bench/variations { on_shift }
import ../bench/workloads { calendar, job_shop, rush_orders }

data Slowed { title: Text, without: Duration, with_calendar: Duration }
data Changed { title: Text }

// The call's own time varies a little from run to run, so half of it is allowed on top of a second.
fn check<T: Equal, E>(
  title: Str,
  problem: Problem,
  first_day: Size,
  days: Size,
  call: fn(Problem) -> T fails E,
) {
  cluttered = Problem { ..problem, outside_events: calendar(first_day, first_day + days - 1) }
  var answers = List<T>()
  without = time_of(() => answers.push(call(problem)))
  with_calendar = time_of(() => answers.push(call(cluttered)))
  if with_calendar > without * 3 / 2 + 1s { fail Slowed { title, without, with_calendar } }
  if answers[0] != answers[1] { fail Changed { title } }
}

fn main() {
  hurried = Problem { ..classic_shop(), deadline: 1000 }
  check("shop", hurried, 1, 1825, shop => overlap.find_shortest_plan(shop))
  check("shop on shift", on_shift(hurried), 1, 1825, shop => overlap.find_shortest_plan(shop))
  check("shop, no deadline", classic_shop(), 0, 1825, shop => overlap.find_shortest_plan(shop))

  // Here a cost would show if it grew with the square of the events, or with the steps too.
  for work in [job_shop(25, 20), rush_orders(500, 10, 2, 300)] {
    for (problem, first_day) in [(work, 0), (on_shift(Problem { ..work, deadline: 14_000 }), 10)] {
      runs = overlap.find_plan(problem).runs()
      check("plan", problem, first_day, 100_000, each => overlap.find_plan(each))
      check("shortest", problem, first_day, 100_000, each => overlap.find_shortest_plan(each, 3000))
      check("replay", problem, first_day, 100_000, each => overlap.replay(each, runs))
    }
  }
}
