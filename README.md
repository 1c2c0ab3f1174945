# overlap
A Stet package that plans actions which take time and may have to overlap, such as pouring while a valve is held open. You declare the actions, any outside events and a goal. It returns the actions to take, when to start them and the slack in each.

Add it to your project with `stet add PATH_TO_THIS_FOLDER local/overlap`.

```stet
import local/overlap { Action, Endpoint, OutsideEvent, Problem }

fn main() {
  hold = Action {
    name: "hold valve",
    duration: 8,
    at_start: Endpoint { adds: ["valve open"] },
    at_end: Endpoint { removes: ["valve open"] },
  }

  pour = Action {
    name: "pour",
    duration: 5,
    at_start: Endpoint { needs: ["tank empty"], removes: ["tank empty"] },
    throughout: ["valve open", "water on"],
    at_end: Endpoint { adds: ["tank full"] },
  }

  problem = Problem {
    initial: ["tank empty"],
    actions: [hold, pour],
    outside_events: [OutsideEvent { at: 10, adds: ["water on"] }],
    goal: ["tank full"],
    deadline: 20,
  }

  plan = overlap.find_plan(problem)
  for step in plan.steps {
    Console.print("{step.action}: {step.start} to {step.end}, slack {step.total_slack}")
  }
}
```
```text
hold valve: 9 to 17, slack 3
pour: 11 to 16, slack 3
```
demo/main.stet is a longer example, which draws its plan. Build it with `stet build demo/main.stet -o tmp/demo`.

## A job's window
Any action may have an `earliest_start`, a `due` tick, both or neither. Every run of it starts at or after the one, and ends at or before the other.

```stet
import local/overlap { Action, Endpoint, Problem }

fn main() {
  cut = Action {
    name: "cut",
    duration: 5,
    at_end: Endpoint { adds: ["piece"] },
    earliest_start: 10,
    due: 15,
  }

  step = overlap.find_plan(Problem { actions: [cut], goal: ["piece"] }).steps[0]
  Console.print("{step.action}: {step.start} to {step.end}")
}
```
```text
cut: 10 to 15
```
- **They aren't events,** so they interfere with nothing, and a job may just fit. The problem's deadline still holds too.
- **They don't force an action to run,** and the finish never waits for one that isn't used.
- **A due tick on an order's last step is enough.** The planner hurries the steps that lead up to it, wherever they're listed.
- **If they leave too little time,** the action can't run. The problem is still valid, since another action may do the job.
- **`replay` rejects a run that breaks one,** with `:starts_too_early(run)` or `:ends_after_due(run)`.

## The shortest plan
`find_plan` stops at the first plan that meets the deadline, which may be far from the shortest. Use it when any such plan will do, since it's much quicker. Use `find_shortest_plan` when the finish matters. It also returns a **bound**, which is a tick before which no plan can finish.

```stet
import local/overlap { Action, Endpoint, Problem }

fn main() {
  part = Endpoint { adds: ["part"] }
  problem = Problem {
    actions: [
      Action { name: "slow", duration: 100, at_end: part },
      Action { name: "prepare", duration: 1, at_end: Endpoint { adds: ["blank"] } },
      Action { name: "rush", duration: 1, at_start: Endpoint { needs: ["blank"] }, at_end: part },
    ],
    goal: ["part"],
  }

  Console.print("first: {overlap.find_plan(problem).finish}")

  best = overlap.find_shortest_plan(problem)
  Console.print("best: {best.plan.finish}, bound: {best.bound}, shortest: {best.is_shortest()}")
}
```
```text
first: 100
best: 3, bound: 3, shortest: true
```
- **It stops** once the finish is no more than `tolerance` ticks above the bound, or when its states run out. Either way you get the best plan and bound so far. With no limit and no tolerance, the plan is the shortest.
- **`is_shortest()`** is true just when the bound equals the finish. Otherwise the shortest finish is somewhere from the one to the other.
- **It's never worse than `find_plan`** with the same `max_states`, and fails just when that does. A larger limit never gives a later finish or a lower bound.
- **The bound** always allows for a chain of steps, each of which needs a fact that isn't initial from the one before, and for their earliest starts. It also allows for the work on one machine, counted as for an overbooked machine below, and for a wait for a goal fact that only outside events add. Anything more takes states.
- **Slack** runs up to your own deadline, or with none, up to the finish.

## The calls
| Call | What it does |
|-|-|
| `find_plan(problem, max_states)` | Returns a `Plan`, with its `steps` and its `finish`. It fails with `:impossible` if there's no plan, or with `:gave_up` once it has tried `max_states` states. If you leave that out, it's 100,000. Pass `none` for no limit. |
| `find_shortest_plan(problem, max_states, tolerance)` | Returns a `BestPlan`, with the shortest `plan` that it found and a `bound`. `max_states` is as above, and covers all that the call tries. `tolerance` is 0 if you leave it out. |
| `replay(problem, runs)` | Checks a plan that you wrote or changed. It returns the finish, or fails with a `Flaw` that says what went wrong. |
| `plan.runs(delay)` | Returns the steps in the form that `replay` takes. With a `delay`, each starts that much later, or as late as its total slack allows. |

The first three fail with an `InvalidProblem` if two actions share a name, or if an action or the outside events contradict themselves.

## What a plan obeys
- **Time** is in whole ticks, from 0 to 2^60. An action takes at least one. It may run many times, but doesn't overlap itself, and every run keeps to its earliest start and due tick.
- **An event** is a start, an end or an outside event. What it needs has to hold just before its tick.
- **Two events interfere** if one adds or removes a fact that the other needs, or one adds a fact that the other removes. They never share a tick.
- **A fact that's needed throughout** is needed by the start and the end too, though the start may add it and the end may remove it. So a pour of 5 ticks needs a hold of at least 7.
- **The finish** is the first tick at which every action has ended and all the goal's facts hold. It's no later than the deadline.

Each step has two kinds of slack. It can start up to `free_slack` ticks late with no other step moving. It can start up to `total_slack` ticks late if the others are put off too, as `plan.runs(delay)` does. Those may include steps that start before it: in the example, a late pour needs a late hold. So once a plan is under way, rely on free slack. The two kinds can't be added together. Slack runs up to the deadline, or with no deadline, up to the finish, and never lets a step end after it's due.

| To say that | Write |
|-|-|
| A machine does one job at a time | Each job's start needs and removes "machine free", and its end adds it. |
| A job has a time window or a due date | Give it an `earliest_start`, a `due` tick or both. |
| A job has windows that recur, such as shifts | It needs a fact throughout, which outside events add and remove. |
| Something must not hold | Keep an opposite fact, such as "valve shut". |

You can pass one calendar with every problem. An outside event that's after the deadline, or whose facts no action or goal names, changes no answer, and costs little more than reading it. Events that contradict each other still make the problem invalid.

## Speed
`find_shortest_plan` does what `find_plan` does, and then tries earlier deadlines. On all but small or plain problems it uses every state that it's allowed. 100,000 take 2 s for a shop of 36 actions, 7 s for a foundry of 91, and about a minute for a shop of 1,000. Ruling out a shorter plan is the hard part, and takes a few times the states that `find_plan` would need for that one deadline. So six tangled actions can be too many for the default limit, and with no limit, a shop of 16 actions that may each be repeated took three minutes. A tolerance can save most of that work. The rest of this section is about `find_plan`, and so about each try too.

In bench/main.stet, a job shop of 1,000 actions takes about a second, as do 1,000 jobs with a window each, and choosing 150 delivery steps from 4,000 actions takes about four. Time grows at least with the square of the number of events, so waiting through a calendar of 1,000 outside events takes about 0.01 s, and one of 10,000 takes 2 s. Events that come after the finish cost less, but 70,000 can still take half a minute, unless they're after the deadline or nothing names their facts. Within one piece of work, time grows with the cube of the number of actions that run at once.

Giving a plan its times and slack takes no states, so `max_states` hardly limits it. If the steps all affect each other, both time and memory grow with the square of their number: 2,000 take 2 s and half a gigabyte.

Planning is exponential at worst, which is why there's `max_states`. A state usually takes a kilobyte or two, and more in a large problem. A small problem gets through 100,000 in half a second to five, and ten times as many can take up to about thirty times as long if its jobs loop. These can each need over 100,000 states:
- **There's no plan, or the deadline or the due ticks are very tight.** Nine jobs with a choice of three machines, or of three workers in a crew, can be too many. So can a dozen on one machine, unless it's plainly overbooked. Even a distant deadline or due tick can make it dearer to rule a goal out.
- **An early choice turns out to be wrong much later.** Ten actions can then be too many, even with no deadline.
- **Jobs can keep each other going, each starting so that another can end, and there's no plan.** The search follows them toward the next outside event, an earliest start or the end of a long job, so it gives up if that's far off.

A plainly overbooked machine is `:impossible` at once, however many jobs it has. That's a machine written as above, whose fact nothing else adds. Its jobs count if each is the only way to get a fact that isn't initial, and that's needed by the goal or by another such job. It's overbooked if their durations, with a tick between each and the next, come to more than the deadline. It's also overbooked if those that have to run between two ticks, because of their windows, the due ticks of jobs that wait for them or the deadline, come to more than the time between them. Crews, and other tight deadlines, may still give up.

Pieces of work are planned one at a time if they share no changing facts, or only a set-up, whose facts no action removes. So thirty chores that need the site unlocked don't make the rest any harder, and problems that share no facts take about as many states together as apart. Pieces that wait for the same outside events are tried in batches of up to 500 actions, which share the wait. Memory grows about in step with the number of pieces, though time still grows with its square: 6,000 jobs that share nothing take a second or two and 20 MB, and ten years of daily chores take 4 s and 75 MB.

Pieces are searched together if they can't agree on one way to do the set-up, if a later action needs them both, or if an outside event undoes one's goal before another is done. A set-up and all its pieces are also tried as one if they come to 500 actions or fewer, if one piece has half of the actions, or if the pieces take many states apart. Memory then grows with the square of the actions: 2,000 take half a gigabyte.

## What's proved and what's tested
**Proved**, for calls that return:
- All three calls fail with an `InvalidProblem` just when two actions share a name, one end of an action adds and removes the same fact, a start removes a fact that its action needs throughout, or outside events add and remove a fact at one tick (problems.stet).
- For a valid problem, `replay` accepts exactly the plans that obey the rules above, and returns their finish (rules.stet). In such a plan, each action has what it needs at its start, at its end and at every tick in between.
- **Windows are kept.** No step of a plan from either planning call starts before its action's earliest start, or ends after its due tick, even with all of its free or its total slack. `replay` never accepts a run that does.
- **Slack is safe.** A plan from either planning call still works as `plan.runs(delay)`, for any delay. It also works if each step uses any part of its free slack, whatever the others do with theirs. Either way it finishes by the deadline, or with no deadline, by `plan.finish`. Mixing the two kinds of slack isn't covered.
- **No slack is held back.** No step could be given more of either kind, as long as interfering events and repeats of an action keep their order, and every step ends in time. That means by its due tick, by the deadline or with none by the finish, and before a later outside event undoes the goal (lateness.stet). Another order might leave more.
- Steps are listed by their starts, and each one's `end` is its start plus its action's duration.
- With no limit, the finish that `find_shortest_plan` returns is within the tolerance of its bound.
- The planner's count of states never passes the limit that it's handed, and `find_shortest_plan` stops short of the tolerance only at that limit. It's only tested that this limit is your `max_states`, and that every state is counted.
- Given the gaps that have to be kept between steps, the planner finds the earliest or the latest times that keep them. It finds none only if they contradict each other (network.stet).

Nothing else is proved about the search, or about how its answer becomes start times. So it isn't proved that no plan finishes before the bound. Nor is it proved that a call returns, and doesn't panic or run forever.

**Checked on every call:** Each planning call replays its plan on time, which also gives its `finish`. It would panic rather than return a plan that failed, or one that finished before its bound. The proofs about a plan's windows and slack start from that check.

**Only tested:**
- The search ends, passes that check, and says `:impossible` only when there's no plan.
  - It's compared with a model that tries every choice at every tick, on random problems of up to 6 actions and 12 facts. Many have earliest starts, due ticks, shuffled lists, facts that are named twice, or outside events that share a tick.
  - Problems of up to 16 actions and 32 facts are built around a known plan, and must never be called impossible, though the search may give up. Small ones must still be solved when their times are stretched almost to 2^60.
  - Small problems must still be solved beside a very long job, or a very late outside event, earliest start or due tick, and get the right answer beside a dozen unrelated jobs.
  - Pieces that share a set-up are compared with the model too. Thirty chores after a set-up must get the same answer as two.
  - Chores that wait for the same outside events are compared with the model too. Random problems that share no facts must take at most a quarter more states together than apart, and test/separate_memory.stet measures the memory for thousands of pieces.
  - Random rush orders, among 30 to 60 other jobs, must be planned in three states for each action.
  - The rule for an overbooked machine is tried a tick either side of its limit, and compared with the model on problems that just miss its conditions.
  - Anything larger is tested by examples alone.
- No plan finishes before the bound.
  - `find_shortest_plan` is compared with the model on random problems of up to 5 actions, with and without windows, and with many limits and tolerances. The same runs check that it's no worse than `find_plan`, or than with a smaller limit.
  - Such problems must still be settled when their times are stretched almost to 2^60.
  - On problems of up to 16 actions, the bound must not pass a known plan's finish.
  - It must equal the length of a random chain of steps. Otherwise, how good the plan and the bound are is tested by examples, and test/shortest_plans.stet times the largest.
- Outside events that can't matter change no call's answer. That's tried on random problems at several limits, and test/idle_calendars.stet times it with 200,000 events.
- Each step starts as early as its order and the earliest starts allow. That's compared with the same model.
- Three or four jobs that can keep each other going get through 100,000 states in under 10 s, or return a plan of up to 2,000 steps (test/looping_jobs.stet).
- The order of the goal's facts hardly affects how long a call takes (test/goal_orders.stet).
- `max_states` and its default, and the details in an `InvalidProblem` or a `Flaw`, are tested by examples alone.
