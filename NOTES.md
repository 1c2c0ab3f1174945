# Notes

## Open questions about the spec
None.

## Rules that must always hold
1. An action has the facts that it needs when it starts and when it ends. A fact that it needs throughout holds for its whole duration, which includes its first and last instants.
2. Events that interfere never share an instant.
3. Every action that's started ends, and replaying the plan reaches the goal by its deadline.
4. No run starts before its action's earliest start, or ends after its due tick, in a plan that's returned or one that replaying accepts.
5. Running late within the free slack, or putting the plan off as `plan.runs(delay)` does, never breaks it.
6. A call only says that there's no plan when there is none.
7. No valid plan finishes before the bound, so a plan that's called the shortest is the shortest. A try that gave up proves nothing about the bound.
8. A call tries no more states than its limit, counting everything that it tries. That's 100,000 unless the caller gives another.
9. `find_shortest_plan` is never worse than `find_plan` with the same limit.
10. With the same problem and tolerance, a larger limit never loses the plan, and never gives a later finish or a lower bound.
11. An outside event changes no answer to a valid problem, at any limit, if it's after the deadline, or if no action or goal names any of its facts.

## Other rules that a user would notice
- The same arguments always get the same answer, whatever the clock says.
- Facts and action names match only if they're spelled exactly alike. A fact that's neither initial nor added by anything never holds, and isn't an error.
- Outside events may be listed in any order.
- The initial facts hold before tick 0, so an action may use them at tick 0. The goal is tested after a tick's events, including tick 0's.
- Two events may make the same change at one tick. But adding a fact interferes with needing it, even if it already holds.
- An action may run again from the tick at which it ends. To bake in two ovens at once, declare an action for each.
- The goal has one optional deadline. A part of it that's due sooner is written as a due tick on each action that could make it.
- The goal needn't last until the deadline. Once it's reached, an outside event may undo it.
- A plan may have no steps, if the goal already holds or outside events bring it about.
- Slack keeps the order that was chosen for interfering events, so it doesn't reach into a later window.
- Among plans with the same finish, `find_shortest_plan` may return any. It needn't have the fewest steps or the most slack.
- If a plan has several flaws, replaying may report any one.
