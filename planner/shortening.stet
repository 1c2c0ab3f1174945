// Closes in on the shortest plan, by trying deadlines between the best finish and a bound.
//
// We can't tell which deadline will be easy to meet or to rule out, and a hard one could use up all
// the states. So several aims take turns, and each try has an allowance. None of that depends on
// the call's limit, which only cuts the tries short, so a larger limit can't give a worse answer.

import ../problems { Action, Problem, Tick }
import ../replaying { Run }
import ./bounding
import ./planning
import ./search { Budget, NoPlan }
import ./splitting { Split }

// The shortest plan so far, and a tick before which no plan can finish.
pub data Best { runs: List<Run>, finish: Tick, bound: Tick } where bound <= finish

spec fn Best.is_for(self, problem: Problem) -> Bool {
  replaying.solves(problem, @runs, @finish)
    and every i in 1..@runs.size { @runs[i - 1].start <= @runs[i].start }
}

// Which deadline to try. Each aim gets states in proportion to its weight.
table Aim | weight: Int {
  halve   | 3  // Look for a much shorter plan.
  shave   | 1  // Look for a slightly shorter one.
  settle  | 8  // Rule out all that's left at once, however many ticks that is.
  climb   | 1  // Raise the bound as far as is easy.
}

data Pursuit {
  aim: Aim,
  // How many states its next try may take.
  allowance: Size,
  // The cost of its tries so far, in states.
  cost: Size = 0,
  // How far above the bound a climb tries next.
  stride: Int = 0,
}

// An aim's allowance is multiplied by this when it gives up. Each try starts afresh, so faster
// growth repeats less work, but it keeps the other aims waiting longer.
const growth = 4

// Setting up a try takes about as long as this many states.
const try_cost = 10

pub fn shorten(problem: Problem, tolerance: Tick, edit budget: Budget) -> Best fails NoPlan {
  claim if succeeds { result.is_for(problem) }
  claim if succeeds {
    result.finish - result.bound <= tolerance or budget.is_used_up()
  }

  claim budget.follows(old budget)

  runs = planning.find_runs(problem, edit budget).sorted_by(run => run.start)
  finish = finish_of(problem, runs)

  // Every try is for an earlier finish, so nothing after this one matters to them.
  shorter = Problem { ..problem, deadline: finish }.without_idle_events()
  var best = Best { runs, finish, bound: bounding.plain_bound(shorter, finish) }

  // This is enough to play the plan's events, and make as many mistakes.
  allowance = 2 * (2 * runs.size + shorter.outside_events.size) + 1
  var pursuits = Aim.all.map(aim => Pursuit { aim, allowance })
  while best.finish - best.bound > tolerance and not budget.is_used_up() {
    invariant best.is_for(problem) and budget.follows(old budget)

    edit pursuit = pursuits.min_by(each => each.cost / each.aim.weight) else panic("there are aims")
    var share = budget.share(pursuit.allowance)
    is_decided = best.try_deadline(problem, shorter, pursuit.deadline(best, tolerance), edit share)
    pursuit.note_try(is_decided, share.spent - budget.spent, best.finish - best.bound)
    budget.spent = share.spent
  }

  best
}

// If a small group can't meet a deadline, that should show before a large one uses up the try.
fn small_groups_first(problem: Problem) -> List<Action> {
  Split.new(problem).groups.sorted_by(group => group.actions.size).flat_map(group => group.actions)
}

// Plans `shorter`, and replays what it finds against the whole problem. Returns false if the try
// gave up, which says nothing about the bound.
fn Best.try_deadline(
  edit self,
  problem: Problem,
  shorter: Problem,
  deadline: Tick,
  edit budget: Budget,
) -> Bool {
  claim if (old self).is_for(problem) { @is_for(problem) }
  claim budget.follows(old budget)

  hurried = Problem {
    ..shorter,
    actions: small_groups_first(shorter),
    deadline: bounding.last_chance(shorter, deadline),
  }

  runs = planning.find_runs(hurried, edit budget) catch reason {
    if reason is :gave_up(_) { return false }
    @bound = deadline + 1
    return true
  }

  @runs = runs.sorted_by(run => run.start)
  @finish = finish_of(problem, @runs)
  true
}

fn finish_of(problem: Problem, runs: [Run]) -> Tick {
  claim replaying.solves(problem, runs, result)

  replaying.replay(problem, runs) catch _ {
    panic("the planner broke a rule, which is a bug in this package")
  }
}

// No aim asks for more than the tolerance calls for.
fn Pursuit.deadline(self, best: Best, tolerance: Tick) -> Tick {
  room = best.finish - best.bound - tolerance - 1
  match @aim {
    :halve => best.finish - 1 - room / 2
    :shave => best.finish - 1 - room / 8
    :settle => best.bound + room
    :climb => best.bound + min(@stride, room)
  }
}

// A climb that gives up takes shorter strides before it asks for more states.
fn Pursuit.note_try(edit self, is_decided: Bool, states: Size, gap: Tick) {
  @cost += try_cost + states
  if is_decided {
    if @aim == :climb { @stride = min(2 * @stride + 1, gap / 2) }
  } else if @stride > 0 {
    @stride /= 4
  } else {
    @allowance *= growth
  }
}
