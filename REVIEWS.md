# Reviews

## 2027-01-08, at dcd3828
I found one minor bug, and no wrong plan, bound or `:impossible`, and no panic. Limits are the default unless they're given.

### What I tried
All of it went through a built caller, which isn't committed.
- **A model of my own:** both planning calls, on about 60,000 random problems of up to 7 actions, with machines, holds, shifts and windows. Those with a plan were also tried with the tightest deadline, with a tick less, and moved as far as 2^60.
- **Stretched times:** about 79,000 calls, many with a far due tick or earliest start. I checked that each step is as early as its order allows.
- **One change at a time:** about 885,000 small problems, each with and without a far due tick, or a spare action with a far earliest start.
- **The bound with no search** was exact on 3,000 chains with earliest starts.
- **Old programs:** 8,000 calls with no windows gave the same answers as the build before windows, as fast.
- **Known answers:** machines, valves, shifts and a foundry, with windows and up to 1,000 jobs. Also the edges of a window in all three calls, and empty or odd names.

### Bugs
**1. A distant due tick, on an action that isn't needed, loses a plan of two steps.** Nothing is initial, and there's no deadline. Outside events remove "red" at 40, add "red" at 70, and add "bell" at 170. The goal is "red", "x", "y" and "z". The actions are, in this order:

| Action | Takes | Its start adds | Its end needs and removes | Its end adds | Due |
|-|-|-|-|-|-|
| both | 20 | red, green | red, green | | 86,400 |
| a | 10 | red, x | red | w | |
| b | 20 | red, y | red | x | |
| c | 30 | green | green | z | |

- **The right answer** is a plan. "b" and "c" at 0 finish at 70, and `replay` accepts that. `find_plan` returns it in 2 ms with no due tick, or with a deadline of 86,400 in its place. README.md says that small problems must still be solved beside a very late due tick, and warns only that one makes it dearer to rule a goal out.
- **What it did:** both planning calls fail with `:gave_up(100000)` after 3 to 4 s. It's the same with a due tick of 1,440 or 10^9. A limit of 1,000,000 finds the plan.
- It's rare, and the call does say that a plan may exist. Just one of the 885,000 lost its plan.

### Gaps for the owner to decide
README.md names each kind, but they can come sooner, or cost more, than it suggests.
1. **Rush orders at the end of the list get no plan, though they aren't tight.** One machine has 30 jobs with no window, and then 4 orders of two operations each. All take 10. An order's second operation needs the first's fact at its start, and is due at 150. The goal is the facts of the 30 jobs and of the second operations. The orders need only 87 ticks, but both calls give up. If they're listed first, or their first operations are due at 150 too, there's a plan in 2 ms. Of all these, a user is likeliest to meet this one.
2. **Other jobs hide two bookings that clash.** On one machine, one job takes 10 between 1,000 and 1,015, and another takes 2 between 1,006 and 1,009. Alone they're `:impossible` at once. With 15 more jobs of 10 ticks and no window, `find_plan` gives up.
3. **Four actions can take gigabytes within the default limit.** The problem that bench/workloads.stet calls `vigil_with_relief(60_000)` gets a plan of 6,669 steps, after 14 s and 5.2 GB. A smaller computer would run out of memory rather than give up.
4. **A far earliest start can stop three actions from being ruled out.** "idle" and "hold" take 3 each on one machine, whose fact an outside event also adds at 2. "hold" adds "open" at its start and removes it at its end, and the goal is "open". "reset" takes 3, needs nothing, and adds the machine's fact at its end. That's `:impossible` in 1 ms, but if "reset" has an earliest start of 86,400, `find_plan` gives up.

### What's called proved
The claims bear README.md out, except on the limit on states. In a copy where both calls used 7 in place of any number given as `max_states`, all 93 claims were still proved. README.md now says which part is proved.

## 2027-01-08, at 7dad7d8
This is a second review of the same code. I found four bugs: two of speed, a rare lost plan, and a weak bound. I found no wrong plan, no false bound or `:impossible`, and no panic. I didn't retry the bug and gaps above, or go through what's called proved. Limits are the default unless they're given.

### What I tried
All of it went through a built caller that got the package by `stet add`, and isn't committed. README.md's three examples print what it says.
- **Set-ups with windows:** about 155,000 random problems of several pieces, each compared with the same problem tied into one piece. The 49,000 that had a plan were also tried at eight small limits, with and without a tolerance. A larger limit was never worse, and nor was `find_shortest_plan` than `find_plan`.
- **Larger random problems:** about 205,000, of up to 14 actions, many mixing short times with times up to 2^60. Those that were settled in 1,500 states were tried again with their actions shuffled, and with outside events that nothing uses. I checked that steps are as early as their order allows.
- **Everyday work:** 17 kinds, with 5 to 40 jobs or orders, such as changeovers, washing between jobs, a generator, bookings and a shared valve. All 340 got a plan within half a second.
- **Size:** calendars of up to 10,000 outside events, lists in reverse, thousands of separate jobs, and up to 5,000 actions with a choice of machine.

### Bugs
Below, a *calendar* adds "on shift" at 1440 × D + 540 and removes it at 1440 × D + 1020, for each day D. That's 730 outside events a year.

**1. Outside events after the deadline, which nothing uses, turn seconds into minutes.** Take `classic_shop()` from bench/workloads.stet, with a deadline of 1,000. Add a calendar that starts on day 1, so that its first event is at 1,980. No action needs "on shift".

| Outside events | `find_shortest_plan` takes | Its finish | `find_plan` takes, with a deadline of 580 |
|-|-|-|-|
| 0 | 1.7 s | 559 | 0.2 s |
| 730 | 10 s | 559 | 0.4 s |
| 3,650 | 49 s | 589 | 23 s |
| 10,000 | 3 minutes | 589 | not tried |

- **The right answer** is about the same time in each row, since those events can't touch any plan. NOTES.md lets events fall after the deadline, and a user may well pass one calendar with every problem. README.md says that events after the finish cost less than waiting through them, and that it takes 70,000 to reach half a minute.
- **What it did** is in the table. The plans are valid, though the last two are longer. With a deadline of 1,000, `find_plan` takes only 0.5 s in the last row.

**2. The order of the goal's facts makes `replay` 270 times slower.** 1,000 jobs take 10 each on one machine, need "on shift" throughout, and each adds a goal fact of its own. There's a calendar for days 0 to 1,094, and an outside event adds "truck", which is a goal too, at 1,576,800. Replay the plan that `find_plan` returns.
- **The right answer** is 1,576,800, about as soon in any order. With "truck" first in the goal, it takes 0.12 s.
- **What it did:** with "truck" last, it takes 32 s. `find_plan` goes from 5.5 s to over 30 s, or with one year's calendar, from 2 s to 9 s. README.md gives no such warning.

**3. An outside event on the next day, which nothing uses, loses a plan of three steps.** It's like the last review's bug, but needs no far due tick. "z" is initial, and there's no deadline. The goal is "x", "y" and "z". Outside events add "bell" at 4, 6 and 17, "z" at 20, "y" at 24, and "bell" at 1,440. The actions are, in this order:

| Action | Takes | Its start | Its end | Due |
|-|-|-|-|-|
| a | 2 | adds x, v | adds w; removes x, y, z | |
| b | 8 | needs w; adds x | needs v; removes x | |
| c | 9 | needs w; adds w | adds w | |
| d | 3 | removes x | adds y | 6 |
| e | 4 | adds y; removes w | | |
| f | 9 | adds v | removes x | |
| g | 4 | needs x, z; removes x | adds x | |
| h | 6 | | adds y | |

- **The right answer** is a plan. "a" at 0, "g" at 1 and "e" at 3 finish at 20, and `replay` accepts that. Without the last bell, `find_plan` returns it in 6 ms. README.md says that small problems must still be solved beside a very late outside event.
- **What it did:** both planning calls fail with `:gave_up(100000)` after about 2.5 s. It's the same with the last bell at 86,400, where a deadline of 100 or a limit of 1,000,000 gets a plan.
- It's rare, and the call does say that a plan may exist. Unused events lost the plan in 14 of about 112,000 random problems that had one, all of 10 actions or more. I cut this one down from them.

**4. The bound misses a wait for a fact that's removed at tick 0.** There are no actions. "door" is initial, and is the goal. Outside events remove it at 0, and add it at 100. Call `find_shortest_plan` with `max_states: 2`.
- **The right answer** is a bound of 100. README.md says that the bound always allows for a wait for a goal fact that only outside events add. It does if "door" is just left out of the initial facts, with no event at 0.
- **What it did:** the finish is 100 and the bound is 0. With a limit of 6, the bound is 94. That's still a true bound, and I only saw this with tiny limits.

### Gaps for the owner to decide
README.md says that separate pieces of work are planned one at a time, which makes both of these a surprise.
1. **Two easy problems that share no facts get no plan together.** One is `classic_shop()` with every action due at 600, which takes 3 ms. The other is a chore for each day D of a year's calendar, which takes 60, needs "on shift" throughout, has an earliest start of 1440 × D, and adds a goal fact of its own. That takes 0.4 s. Put in one problem, both calls give up after 9 s. A limit of 1,000,000 finds a plan in 11 s.
2. **Jobs that share nothing take gigabytes.** Each takes 10, needs nothing, and adds a goal fact of its own, so the plan is to start them all at 0. `find_plan` takes 0.8 GB for 2,000, 3.2 GB for 4,000, and 7.3 GB and 49 s for 6,000. `replay` checks that last plan in 1.2 s and 10 MB. README.md says that a state takes "more in a large problem", but gives memory that grows with the square only for steps that all affect each other.
