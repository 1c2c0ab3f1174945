// Small problems that several tests share.

import overlap { Action, Endpoint, Length, OutsideEvent, Problem, Tick }
import ../../bench/actions { holder, job }

pub fn window(fact: Str, opens: Tick, closes: Tick) -> List<OutsideEvent> {
  [OutsideEvent { at: opens, adds: [fact] }, OutsideEvent { at: closes, removes: [fact] }]
}

// A pour of 5 ticks, which needs the valve to be held open.
pub fn pouring(hold: Length) -> Problem {
  Problem { actions: [holder("hold", hold, "open"), job("pour", 5, ["open"])], goal: ["pour done"] }
}

// README.md's first example.
pub fn valve() -> Problem {
  pour = Action {
    name: "pour",
    duration: 5,
    at_start: Endpoint { needs: ["tank empty"], removes: ["tank empty"] },
    throughout: ["valve open", "water on"],
    at_end: Endpoint { adds: ["tank full"] },
  }

  Problem {
    initial: ["tank empty"],
    actions: [holder("hold valve", 8, "valve open"), pour],
    outside_events: [OutsideEvent { at: 10, adds: ["water on"] }],
    goal: ["tank full"],
    deadline: 20,
  }
}

// Jobs of 10 ticks, each of which can be done on any one of the machines.
pub fn workshop(jobs: Size, machines: Size, deadline: Tick? = none) -> Problem {
  var problem = Problem { goal: List.filled_by(jobs, i => "done {i}"), deadline }
  problem.initial = List.filled_by(machines, i => "machine {i} free")
  for i in 0..jobs {
    problem.initial.push("todo {i}")
    for machine in 0..machines {
      free = "machine {machine} free"
      problem.actions.push(Action {
        name: "job {i} on {machine}",
        duration: 10,
        at_start: Endpoint { needs: [free, "todo {i}"], removes: [free, "todo {i}"] },
        at_end: Endpoint { adds: [free, "done {i}"] },
      })
    }
  }

  problem
}

// A part can be made in one slow step, or in two quick ones.
pub fn two_ways(slow: Length, quick: Length = 1) -> Problem {
  part = Endpoint { adds: ["part"] }
  Problem {
    actions: [
      Action { name: "slow", duration: slow, at_end: part },
      Action { name: "prepare", duration: quick, at_end: Endpoint { adds: ["blank"] } },
      Action {
        name: "rush",
        duration: quick,
        at_start: Endpoint { needs: ["blank"] },
        at_end: part,
      },
    ],
    goal: ["part"],
  }
}
