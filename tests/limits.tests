// How many states a call may try.

import overlap
import ./helpers/samples { workshop }

test "a call gives up at 100,000 states if it isn't given a limit" {
  set_time_limit(120s)
  expect overlap.find_plan(workshop(9, 3, 31)) fails :gave_up(100_000)
  expect overlap.find_shortest_plan(workshop(9, 3, 31)) fails :gave_up(100_000)
}

test "a limit of none lets the search run to its end" {
  set_time_limit(120s)
  expect overlap.find_plan(workshop(6, 2, 31), max_states: none) fails :impossible

  hard = workshop(8, 3, 31)
  expect overlap.find_plan(hard, max_states: 100_000) fails :gave_up(100_000)
  expect overlap.find_plan(hard, max_states: none) fails :impossible
}
