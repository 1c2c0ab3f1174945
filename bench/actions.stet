// The kinds of action that the benchmark and the tests build their problems from.

import overlap { Action, Endpoint, Fact, Length }

// An action that needs some facts throughout, and ends by adding "NAME done".
pub fn job(name: Str, duration: Length, take throughout: List<Fact> = []) -> Action {
  Action { name, duration, throughout, at_end: Endpoint { adds: ["{name} done"] } }
}

// A job that has a machine to itself. The machine is a fact that holds while it's free.
pub fn machine_job(
  name: Str,
  duration: Length,
  machine: Str = "machine free",
  take throughout: List<Fact> = [],
) -> Action {
  Action {
    name,
    duration,
    at_start: Endpoint { needs: [machine], removes: [machine] },
    throughout,
    at_end: Endpoint { adds: [machine, "{name} done"] },
  }
}

// An action that makes a fact hold for as long as it runs.
pub fn holder(name: Str, duration: Length, fact: Str) -> Action {
  Action {
    name,
    duration,
    at_start: Endpoint { adds: [fact] },
    at_end: Endpoint { removes: [fact] },
  }
}

// An action that lights a lamp as it starts, and needs it in order to end, which puts it out. Two
// of them can keep each other going forever, each lighting the lamp for the other's end.
pub fn watch(name: Str, duration: Length) -> Action {
  Action {
    name,
    duration,
    at_start: Endpoint { adds: ["lit"] },
    at_end: Endpoint { needs: ["lit"], adds: ["{name} done"], removes: ["lit"] },
  }
}
