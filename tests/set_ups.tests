// Work that shares only a set-up with the rest shouldn't make the rest any harder to plan.

import overlap { OutsideEvent, Problem, Tick }
import ./samples { job }

// If the weld started as soon as it could, it would end as the power is renewed, which interferes.
fn welding(chores: Size, power_cut: Tick) -> Problem {
  work = [job("weld", 5, ["power", "set up done"])]
    + List.filled_by(chores, i => job("chore {i}", 1, ["set up done"]))

  Problem {
    initial: ["power"],
    actions: [job("set up", 1)] + work,
    outside_events: [
      OutsideEvent { at: 3, adds: ["power"] },
      OutsideEvent { at: 7, adds: ["power"] },
      OutsideEvent { at: power_cut, removes: ["power"] },
    ],
    goal: work.map(action => "{action.name} done"),
  }
}

test "chores that share a set-up with a weld don't hide its plan" {
  set_time_limit(120s)
  chores = each(0, 7, 30)
  plan = overlap.find_plan(welding(chores, 10))
  expect plan.steps.size == chores + 2
  expect plan.steps.any(step => step.action == "weld" and step.start == 4 and step.end == 9)
}

test "nor do they hide that it has none" {
  set_time_limit(120s)
  expect overlap.find_plan(welding(each(0, 7, 30), 9)) fails :impossible
}
