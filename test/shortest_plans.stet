// Checks how near `find_shortest_plan` gets on hard problems, and how long it takes. Only a built
// program has a real clock.

import overlap { BestPlan, Problem, Tick }
import random
import ../bench/measuring { time_of }
import ../bench/shops { classic_shop }
import ../bench/workloads { foundry }

data FellShort { title: Text, finish: Tick, bound: Tick }
data TooSlow { title: Text, took: Duration }

fn check(title: Str, problem: Problem, allowed: Duration, is_good: fn(BestPlan) -> Bool) {
  took = time_of(() => {
    best = overlap.find_shortest_plan(problem)
    if not is_good(best) {
      fail FellShort { title, finish: best.plan.finish, bound: best.bound }
    }
  })

  if took > allowed { fail TooSlow { title, took } }
}

fn main() {
  var rng = random.new(1), shop = classic_shop(), small = foundry(2, 1, 2), large = foundry(8, 2, 3)

  // The answers shouldn't depend on a lucky order of the actions.
  for i in 0..2 {
    check("shop {i}", shop, 10s, best => best.plan.finish <= 589 and 469 <= best.bound <= 549)
    check("small foundry {i}", small, 10s, best => best.is_shortest() and best.bound == 144)
    check(
      "large foundry {i}",
      large,
      20s,
      best => best.plan.finish <= 479 and 71 <= best.bound <= 351,
    )

    rng.shuffle(edit shop.actions)
    rng.shuffle(edit small.actions)
    rng.shuffle(edit large.actions)
  }
}
