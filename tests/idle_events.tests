// An outside event should change no answer if it's after the deadline, or if no action or goal
// names any of its facts. test/idle_calendars.stet checks that such events cost little.

import overlap { OutsideEvent, Problem }
import ../bench/workloads { calendar, classic_shop, on_shift }

test "a calendar that can't matter doesn't change the shop's shortest plan" {
  set_time_limit(120s)
  hurried = Problem { ..classic_shop(), deadline: 1000 }
  (shop, first_day) = each((hurried, 1), (on_shift(hurried), 1), (classic_shop(), 0))
  with_calendar = Problem { ..shop, outside_events: calendar(first_day, first_day + 1824) }
  expect overlap.find_shortest_plan(with_calendar, 2000) == overlap.find_shortest_plan(shop, 2000)
}

test "events that contradict each other are refused, even after the deadline" {
  outside_events: List<OutsideEvent> = [
    OutsideEvent { at: 2000, adds: ["on shift"] },
    OutsideEvent { at: 2000, removes: ["on shift"] },
  ]

  problem = Problem { ..classic_shop(), outside_events, deadline: 1000 }
  expect overlap.find_plan(problem) fails :contradictory_outside_events(2000, "on shift")
  expect overlap.find_shortest_plan(problem) fails :contradictory_outside_events(2000, "on shift")
  expect overlap.replay(problem, []) fails :contradictory_outside_events(2000, "on shift")
}
