// Checks that `max_states` keeps a small call short. Only a built program has a real clock.

import overlap { OutsideEvent, Problem }
import ../bench/workloads { vigil }

data TooSlow { title: Text, took: Duration }

// These calls take about a second, and how the states are stored is all that could make it ten.
fn check(title: Str, problem: Problem) fails TooSlow {
  began = Clock.monotonic()
  _ = some(overlap.find_plan(problem)) catch _ { none }
  took = Clock.monotonic() - began
  if took > 10s { fail TooSlow { title, took } }
}

fn main() {
  for at in [86_400, 1_000_000_000] {
    check("a vigil until {at}", vigil(OutsideEvent { at, removes: ["lit"] }))
  }
}
