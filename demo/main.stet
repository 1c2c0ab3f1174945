// Plans a casting. The metal can only be poured while the valve is held open, and the furnace only
// has power from tick 10 to tick 60.

import overlap { Action, Endpoint, OutsideEvent, Problem, Step }

const casting = Problem {
  actions: [
    Action {
      name: "melt",
      duration: 20,
      throughout: ["power"],
      at_end: Endpoint { adds: ["molten"] },
    },
    Action { name: "pack mold", duration: 15, at_end: Endpoint { adds: ["mold ready"] } },
    Action {
      name: "hold valve",
      duration: 9,
      at_start: Endpoint { adds: ["valve open"] },
      at_end: Endpoint { removes: ["valve open"] },
    },
    Action {
      name: "pour",
      duration: 5,
      at_start: Endpoint { needs: ["molten", "mold ready"], removes: ["molten"] },
      throughout: ["valve open", "power"],
      at_end: Endpoint { adds: ["cast"] },
    },
  ],
  outside_events: [
    OutsideEvent { at: 10, adds: ["power"] },
    OutsideEvent { at: 60, removes: ["power"] },
  ],
  goal: ["cast"],
  deadline: 45,
}

// Draws a # for each tick of work, and a dot for each tick of total slack.
fn bar(step: Step) -> Text {
  " ".repeat(step.start) + "#".repeat(step.end - step.start) + ".".repeat(step.total_slack)
}

fn main() {
  plan = overlap.find_plan(casting, max_states: 100_000)
  Console.print("action      start  slack")
  for step in plan.steps {
    numbers = "{step.start}".pad_start(7) + "{step.total_slack}".pad_start(7)
    Console.print("{step.action.pad_end(10)}{numbers}  |{bar(step)}")
  }

  Console.print("Done at tick {plan.finish}.")

  var runs = plan.runs()
  for edit run in runs {
    if run.action == "pour" { run.start += 3 }
  }

  _ = overlap.replay(casting, runs) catch flaw {
    Console.print("If only the pour is put off: {flaw}.")
  }
}
