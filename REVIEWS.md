# Reviews

## 2027-01-08, at dcd3828
I found one minor bug, and no wrong plan, bound or `:impossible`, and no panic. Limits are the default unless they're given.

### What I tried
All of it went through a built caller, which isn't committed.
- **A model of my own:** both planning calls, on about 60,000 random problems of up to 7 actions, with machines, holds, shifts and windows. Those with a plan were also tried with the tightest deadline, with a tick less, and moved as far as 2^60.
- **Stretched times:** about 79,000 calls, many with a far due tick or earliest start. I checked that each step is as early as its order allows.
- **One change at a time:** about 885,000 small problems, each with and without a far due tick, or a spare action with a far earliest start.
- **The bound with no search** was exact on 3,000 chains with earliest starts.
- **Old programs:** 8,000 calls with no windows gave the same answers as the build before windows, as fast.
- **Known answers:** machines, valves, shifts and a foundry, with windows and up to 1,000 jobs. Also the edges of a window in all three calls, and empty or odd names.

### Bugs
**1. A distant due tick, on an action that isn't needed, loses a plan of two steps.** Nothing is initial, and there's no deadline. Outside events remove "red" at 40, add "red" at 70, and add "bell" at 170. The goal is "red", "x", "y" and "z". The actions are, in this order:

| Action | Takes | Its start adds | Its end needs and removes | Its end adds | Due |
|-|-|-|-|-|-|
| both | 20 | red, green | red, green | | 86,400 |
| a | 10 | red, x | red | w | |
| b | 20 | red, y | red | x | |
| c | 30 | green | green | z | |

- **The right answer** is a plan. "b" and "c" at 0 finish at 70, and `replay` accepts that. `find_plan` returns it in 2 ms with no due tick, or with a deadline of 86,400 in its place. README.md says that small problems must still be solved beside a very late due tick, and warns only that one makes it dearer to rule a goal out.
- **What it did:** both planning calls fail with `:gave_up(100000)` after 3 to 4 s. It's the same with a due tick of 1,440 or 10^9. A limit of 1,000,000 finds the plan.
- It's rare, and the call does say that a plan may exist. Just one of the 885,000 lost its plan.

### Gaps for the owner to decide
README.md names each kind, but they can come sooner, or cost more, than it suggests.
1. **Rush orders at the end of the list get no plan, though they aren't tight.** One machine has 30 jobs with no window, and then 4 orders of two operations each. All take 10. An order's second operation needs the first's fact at its start, and is due at 150. The goal is the facts of the 30 jobs and of the second operations. The orders need only 87 ticks, but both calls give up. If they're listed first, or their first operations are due at 150 too, there's a plan in 2 ms. Of all these, a user is likeliest to meet this one.
2. **Other jobs hide two bookings that clash.** On one machine, one job takes 10 between 1,000 and 1,015, and another takes 2 between 1,006 and 1,009. Alone they're `:impossible` at once. With 15 more jobs of 10 ticks and no window, `find_plan` gives up.
3. **Four actions can take gigabytes within the default limit.** The problem that bench/workloads.stet calls `vigil_with_relief(60_000)` gets a plan of 6,669 steps, after 14 s and 5.2 GB. A smaller computer would run out of memory rather than give up.
4. **A far earliest start can stop three actions from being ruled out.** "idle" and "hold" take 3 each on one machine, whose fact an outside event also adds at 2. "hold" adds "open" at its start and removes it at its end, and the goal is "open". "reset" takes 3, needs nothing, and adds the machine's fact at its end. That's `:impossible` in 1 ms, but if "reset" has an earliest start of 86,400, `find_plan` gives up.

### What's called proved
The claims bear README.md out, except on the limit on states. In a copy where both calls used 7 in place of any number given as `max_states`, all 93 claims were still proved. README.md now says which part is proved.
