# Notes

## Open questions about the spec
None.

## Rules that must always hold
1. An action has the facts that it needs when it starts and when it ends.
2. A fact that's needed throughout an action holds for its whole duration, which includes its first and last instants.
3. Events that interfere never share an instant.
4. Every action that's started ends, and replaying the plan reaches the goal by its deadline.
5. Running late within my free slack, or putting the plan off as `plan.runs(delay)` does, never breaks it.
6. I'm only told that there's no plan when there is none.
7. A call tries no more states than its limit, counting everything that it tries. That's 100,000 unless I give another.
8. No valid plan finishes before the bound, so a plan that's called the shortest is the shortest.
9. `find_shortest_plan` is never worse than `find_plan` with the same limit.
10. With the same problem and tolerance, a larger limit never loses the plan, and never gives a later finish or a lower bound.
11. No step in a returned plan starts before its action's earliest start, or ends after its due tick.
12. Replaying never accepts a run that does.
13. An outside event changes no answer to a valid problem, at any limit, if it's after the deadline, or if no action or goal names any of its facts.

## Other rules that a user would notice
- An action doesn't overlap itself, though it may run again from the tick at which it ends. To bake in two ovens at once, declare an action for each.
- The goal has one optional deadline. A part that's due sooner is written as a due tick on each action that could make it.
- An action's earliest start and due tick apply to every run of it. They aren't events, and don't force it to run.
- If they leave an action too little time, it can't run, and the problem is still valid.
- If a plan has several flaws, replaying may report any one.
- The goal needn't last until the deadline. Once it's reached, an outside event may undo it.
- Total slack is for choosing times in advance, and may need an earlier step to start late.
- Two events may make the same change at one tick. But adding a fact interferes with needing it, even if it already holds.
- The initial facts hold before tick 0, so an action may use them at tick 0. The goal is tested after a tick's events, including tick 0's.
- Outside events may be listed in any order, and may fall after the deadline.
- Facts and action names match only if they're spelled exactly alike. A fact that's neither initial nor added by anything never holds, and isn't an error.
- A plan may have no steps, if the goal already holds or outside events bring it about.
- Steps are listed by their starts, and each is as early as it can be, given the earliest starts and the order that was chosen for interfering events.
- Slack keeps that order, so it doesn't reach into a later window. It also stops short of an outside event that would undo the goal, and never lets a step end after it's due.
- The same arguments always get the same answer, whatever the clock says.
- Among plans with the same finish, `find_shortest_plan` may return any. It needn't have the fewest steps or the most slack.
- A try that gave up proves nothing about the bound.
