# Notes

## Open questions about the spec
- **Does "its whole duration" include an action's first and last instants?** We say yes, which is the safer reading. A valve has to open at least a tick before a pour starts, and close at least a tick after it ends. So a pour of 5 ticks needs a hold of 7, where PDDL 2.1 would accept 5.
- **May an action overlap itself?** We say no, though it may run again from the tick at which it ends. Otherwise even a tiny problem could take too long to refuse. To bake in two ovens at once, declare an action for each.
- **Does the goal have one deadline, or one for each fact?** We say one, which is optional. A part that's due sooner is written as an outside event that removes a fact which that part needs.
- **Does the goal have to last until the deadline?** We say no. It's reached at the first tick when every action has ended and all its facts hold, even if an outside event undoes it later.
- **May total slack ask for an earlier step to have started late?** We say yes, as a pour can only be late if its hold is too. So total slack is for choosing times in advance. The alternative is a smaller slack that can still be used once the earlier steps have begun.
- **Should `max_states` have a default?** We say no, so that a call never gives up unless it's asked to. But then a problem of three to twelve actions, of the kinds under Speed in README.md, can run until memory is gone.

## Rules that must always hold
1. An action has the facts that it needs when it starts and when it ends.
2. A fact that's needed throughout an action holds for its whole duration.
3. Events that interfere never share an instant.
4. Every action that's started ends, and replaying the plan reaches the goal by its deadline.
5. Running late within my free slack, or putting the plan off as `plan.runs(delay)` does, never breaks it.
6. I'm only told that there's no plan when there is none.

## Other rules that a user would notice
- Two events may make the same change at one tick. But adding a fact interferes with needing it, even if it already holds.
- The initial facts hold before tick 0, so an action may use them at tick 0. The goal is tested after a tick's events, including tick 0's.
- Outside events may be listed in any order, and may fall after the deadline.
- Facts and action names match only if they're spelled exactly alike. A fact that's neither initial nor added by anything never holds, and isn't an error.
- A plan may have no steps, if the goal already holds or outside events bring it about.
- Steps are listed by their starts, and each is as early as it can be, given the order that was chosen for interfering events.
- Slack keeps that order, so it doesn't reach into a later window. It also stops short of an outside event that would undo the goal.
- The same problem always gets the same plan.
