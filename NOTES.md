# Notes

## Open questions about the spec
None.

## Rules that must always hold
1. An action has the facts that it needs when it starts and when it ends. A fact that it needs throughout holds for its whole duration, which includes its first and last instants.
2. Events that interfere never share an instant.
3. Every action that's started ends, and replaying the plan reaches the goal by its deadline.
4. No run starts before its action's earliest start, or ends after its due tick, in a plan that's returned or one that replaying accepts.
5. Running late within the free slack, or putting the plan off as `plan.runs(delay)` does, never breaks it.
6. A call only says that there's no plan when there is none.
7. No valid plan finishes before the bound, so a plan that's called the shortest is the shortest. A try that gave up proves nothing about the bound.
8. A call tries no more states than its limit, counting everything that it tries. That's 100,000 unless the caller gives another.
9. `find_shortest_plan` is never worse than `find_plan` with the same limit, and fails just when that does.
10. With the same problem and tolerance, a larger limit never loses the plan, and never gives a later finish or a lower bound.
11. An outside event changes no answer to a valid problem, at any limit, if it's after the deadline, or if no action or goal names any of its facts.

## Other rules that a user would notice
- The same arguments always get the same answer, whatever the clock says.
- Facts and action names match only if they're spelled exactly alike. A fact that's neither initial nor added by anything never holds, and isn't an error.
- Outside events may be listed in any order. Those that contradict each other make the problem invalid, even if they're after the deadline.
- The order of the goal's facts hardly affects how long a call takes.
- The initial facts hold before tick 0, so an action may use them at tick 0. The goal is tested after a tick's events, including tick 0's.
- Two events may make the same change at one tick. But adding a fact interferes with needing it, even if it already holds.
- An action may run again from the tick at which it ends. To bake in two ovens at once, declare an action for each.
- An earliest start and a due tick aren't events, so they interfere with nothing, and a job may just fit. The finish never waits for an action that isn't used.
- If they leave an action too little time, it can't run, and the problem is still valid.
- A due tick on an order's last step is enough. The planner hurries the steps that lead up to it, wherever they're listed.
- The goal has one optional deadline. A part of it that's due sooner is written as a due tick on each action that could make it.
- The goal needn't last until the deadline. Once it's reached, an outside event may undo it.
- A plan may have no steps, if the goal already holds or outside events bring it about.
- Slack keeps the order that was chosen for interfering events, so it doesn't reach into a later window.
- Among plans with the same finish, `find_shortest_plan` may return any. It needn't have the fewest steps or the most slack.
- If a plan has several flaws, replaying may report any one. A run outside its window is reported as `:starts_too_early` or `:ends_after_due`.
- A plainly overbooked machine is `:impossible` at once, however many jobs it has. That's a machine written as in README.md, whose fact nothing else adds. Its jobs count if each is the only way to get a fact that isn't initial, and that the goal or another such job needs. It's overbooked if their durations, with a tick between each and the next, don't fit before the deadline. It's also overbooked if those that have to run between two ticks don't fit there, whether that's because of their windows, the due ticks of jobs that wait for them, or the deadline.
- At any limit, the bound allows for a machine's work, counted in that way. It also allows for a chain of steps that each need a fact that isn't initial from the one before, for their earliest starts, and for a wait for a goal fact that isn't initial and that only outside events add.
- Pieces of work are planned one at a time if they share no changing facts, or only a set-up whose facts no action removes. So they don't make each other harder, and problems that share no facts take about as many states together as apart. Pieces that wait for the same outside events share the wait, in batches of up to 500 actions.
- Pieces are searched together if they can't agree on one way to do the set-up, if a later action needs them both, or if an outside event undoes one's goal before another is done. A set-up and all its pieces are also tried as one if they come to 500 actions or fewer, if one piece has half of the actions, or if the pieces take many states apart.
