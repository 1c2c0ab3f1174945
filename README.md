# overlap
This Stet package plans actions that take time and may have to overlap, such as pouring while a valve is held open. You declare the actions, any outside events and a goal. It returns the actions to take, when to start them, and how late each can be.

## Getting a plan
Add the package to your project with `stet add PATH_TO_THIS_FOLDER local/overlap`. This program fills a tank, once the water comes on at tick 10.

```stet
import local/overlap { Action, Endpoint, OutsideEvent, Problem }

fn main() {
  hold = Action {
    name: "hold valve",
    duration: 8,
    at_start: Endpoint { adds: ["valve open"] },
    at_end: Endpoint { removes: ["valve open"] },
  }

  pour = Action {
    name: "pour",
    duration: 5,
    at_start: Endpoint { needs: ["tank empty"], removes: ["tank empty"] },
    throughout: ["valve open", "water on"],
    at_end: Endpoint { adds: ["tank full"] },
  }

  problem = Problem {
    initial: ["tank empty"],
    actions: [hold, pour],
    outside_events: [OutsideEvent { at: 10, adds: ["water on"] }],
    goal: ["tank full"],
    deadline: 20,
  }

  plan = overlap.find_plan(problem)
  for step in plan.steps {
    Console.print("{step.action}: {step.start} to {step.end}, slack {step.total_slack}")
  }
}
```
```text
hold valve: 9 to 17, slack 3
pour: 11 to 16, slack 3
```

A *fact*, such as "valve open", either holds or doesn't. An action can need, add and remove facts at its start and at its end, and can need others throughout. An *outside event* changes facts at a known tick, whatever the plan does.

demo/main.stet is a longer example, which draws its plan. Build it with `stet build demo/main.stet -o tmp/demo`.

| To say that | Do this |
|-|-|
| A machine does one job at a time. | Have each job's start need and remove "machine free", and its end add it. |
| A job has a time window or a due date. | Give it an `earliest_start`, a `due` tick or both. They don't force it to run. |
| A job has windows that recur, such as shifts. | Have it need a fact throughout, which outside events add and remove. |
| Something must not hold. | Keep an opposite fact, such as "valve shut". |

## The calls
- `find_plan(problem, max_states)` returns the first `Plan` that it finds, which may be far from the shortest. It fails with `:impossible` if there's no plan, or with `:gave_up` once its search has tried `max_states` states. That's 100,000 if you leave it out, and `none` means no limit.
- `find_shortest_plan(problem, max_states, tolerance)` is much slower, and returns a `BestPlan`. That has the shortest `plan` that it found, and a `bound`, which is a tick before which no plan can finish. The call stops when its states run out, or when the finish is within `tolerance` ticks of the bound, which is 0 if you leave it out. `is_shortest()` says whether the finish equals the bound.
- `replay(problem, runs)` checks a plan that you wrote or changed. It returns the finish, or fails with a `Flaw` that says what went wrong.
- `plan.runs(delay)` returns a plan's steps in the form that `replay` takes. With a `delay`, each starts that much later, or as late as its total slack allows.

The first three fail with an `InvalidProblem` if two actions share a name, if one end of an action adds and removes the same fact, if a start removes a fact that its action needs throughout, or if outside events add and remove a fact at one tick.

## What a plan obeys
- Time is in whole ticks, from 0 to 2^60, and an action takes at least one. An action may run many times, but doesn't overlap itself. Every run starts at or after its earliest start, and ends at or before its due tick.
- An *event* is a start, an end or an outside event. What it needs has to hold just before its tick.
- Two events *interfere* if one adds or removes a fact that the other needs, or one adds a fact that the other removes. They never share a tick.
- A fact that's needed throughout is needed by the start and the end too, though the start may add it and the end may remove it. So a pour of 5 ticks needs a hold of at least 7.
- The *finish* is the first tick at which every action has ended and all the goal's facts hold. It's no later than the deadline.

Each step has two kinds of slack, which can't be added together. It can start up to `free_slack` ticks late with no other step moving. It can start up to `total_slack` ticks late if the others are put off too, as `plan.runs(delay)` does. Those may include earlier steps, so once a plan is under way, rely on free slack. Slack runs up to your deadline, or with none, up to the finish. It never lets a step end after it's due, and it stops short of an outside event that would undo the goal.

## Limits to plan around
**Time.** `find_plan` takes a second or two for a job shop of 1,000 actions, or for waiting through 10,000 outside events, and a few seconds for 6,000 separate jobs. Time grows at least with the square of those numbers, and with the cube of the number of related actions that run at once. Outside events cost little if they're after the deadline or nothing names their facts, so you can pass one calendar with every problem.

`find_shortest_plan` uses all of its states unless the problem is small or plain, and six tangled actions can be too many for it to settle. The default limit takes about 2 seconds for a shop of 36 actions, and a minute for one of 1,000. A tolerance can save most of that. Ten times the states can take thirty times as long.

**Giving up.** Planning is exponential at worst, so a call can give up on a small problem.
- It may give up if there's no plan, or if the deadline or the due ticks are very tight. Nine jobs with a choice of three machines can be too many, and so can a dozen on one machine, unless it plainly has more work than time.
- Other work can hide a clash. Two bookings that clash on a machine are ruled out by themselves, but with 15 other jobs on that machine, the call gives up.
- Ten actions can be too many if an early choice turns out to be wrong much later.
- A far earliest start can make a call give up on three actions that it would otherwise rule out. A far deadline or due tick can make that harder too. So can a far outside event or a long job, if jobs can keep each other going, each starting so that another can end.

**Memory.** A state usually takes a kilobyte or two, and more in a large problem. Separate work takes little, such as 20 MB for 6,000 jobs. But if the steps all affect each other, or have to be searched together, memory grows with the square of their number, and 2,000 take half a gigabyte. `max_states` doesn't limit the memory or the time that a long plan takes. `vigil_with_relief(60_000)` in bench/workloads.stet has four actions and a plan of over 6,000 steps, and takes about 5 GB.

**The bound.** With a tiny limit, the bound can be far below the shortest finish. For instance, it misses the wait for a goal fact that's initial, is removed at tick 0 and is added later.

## What's proved and what's tested
These are **proved**, for calls that return.
- A call fails with an `InvalidProblem` in just the cases above.
- For a valid problem, `replay` accepts exactly the plans that obey the rules above, and returns their finish. In such a plan, each action has what it needs at its start, at its end and at every tick in between.
- A plan from either planning call lists its steps by their starts, and each lasts as long as its action. No step starts before its earliest start, or ends after it's due, even with all of its free or its total slack.
- Slack is safe. A plan still works as `plan.runs(delay)` for any delay, or if each step uses any part of its free slack. Either way it finishes by the deadline, or with none, by `plan.finish`.
- No step could be given more of either kind of slack, as long as interfering events and repeats of an action keep their order. Another order might leave more.
- With no limit, the finish that `find_shortest_plan` returns is within the tolerance of its bound. Otherwise it stops short of that only at the planner's limit, which the count of states never passes.
- Given the gaps that have to be kept between steps, the planner finds the earliest or the latest times that keep them, unless they contradict each other.

That a returned plan works is **checked on every call**. Each planning call replays its plan, and would panic rather than return one that failed, or that finished before its bound. The proofs about a plan's windows and slack start from that check.

The rest is **only tested**, mostly against a slow model that tries every choice at every tick, on random problems of up to 6 actions. Problems of up to 16 actions are built around a known plan, and larger ones are tested by examples and by a few random families.
- A call ends, doesn't panic, and says `:impossible` only when there's no plan.
- No plan finishes before the bound.
- `find_shortest_plan` is never worse than `find_plan` with the same limit, and a larger limit never gives a later finish or a lower bound.
- Each step starts as early as the earliest starts and the order of interfering events allow.
- An outside event changes no answer to a valid problem if it's after the deadline, or if nothing names its facts.
- The planner's limit is your `max_states`, and every state is counted.
- The details in an `InvalidProblem` or a `Flaw` are right.

The scripts in test/ check time and memory on large problems, and bench/main.stet prints some times. NOTES.md has the finer rules.
