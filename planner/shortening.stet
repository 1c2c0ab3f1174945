// Closes in on the shortest plan, by trying deadlines between the best finish and a bound.
//
// We can't tell which deadline will be easy to meet or to rule out, and a hard one could use up all
// the states. So several aims take turns, and each try has an allowance. None of that depends on
// the call's limit, which only cuts the tries short, so a larger limit can't give a worse answer.

import ../plans { finish_of }
import ../problems { Action, Problem, Tick }
import ../replaying { Run }
import ./bounding
import ./budgets { Budget, NoPlan }
import ./planning
import ./splitting { Split }

// The shortest plan so far, and a tick before which no plan can finish.
pub data Best { runs: List<Run>, finish: Tick, bound: Tick } where bound <= finish

fn Best.gap(self) -> Tick { @finish - @bound }

spec fn Best.is_for(self, problem: Problem) -> Bool {
  replaying.solves(problem, @runs, @finish)
    and every i in 1..@runs.size { @runs[i - 1].start <= @runs[i].start }
}

// Which deadline to try. Each aim gets states in proportion to its weight.
table Aim | weight: Int {
  halve   | 3  // Look for a much shorter plan.
  shave   | 1  // Look for a slightly shorter one.
  settle  | 8  // Rule out all that's left at once, however many ticks that is.
  climb   | 1  // Raise the bound as far as is easy.
}

data Pursuit {
  aim: Aim,
  // How many states its next try may take.
  allowance: Size,
  // The cost of its tries so far, in states.
  cost: Size = 0,
  // How far above the bound a climb tries next.
  stride: Int = 0,
}

// What a try showed about its deadline.
type Verdict = met(List<Run>) | ruled_out | undecided

// An aim's allowance is multiplied by this when it gives up. Each try starts afresh, so faster
// growth repeats less work, but it keeps the other aims waiting longer.
const growth = 4

// Setting up a try takes about as long as this many states.
const try_cost = 10

pub fn shorten(problem: Problem, tolerance: Tick, edit budget: Budget) -> Best fails NoPlan {
  claim if succeeds { result.is_for(problem) }
  claim if succeeds {
    result.finish - result.bound <= tolerance or budget.is_used_up()
  }

  claim budget.follows(old budget)

  runs = planning.find_runs(problem, edit budget).sorted_by(run => run.start)
  finish = finish_of(problem, runs)

  // Every try is for an earlier finish, so the outside events after this one are idle for them all.
  relevant = Problem { ..problem, deadline: finish }.without_idle_events()
  var best = Best { runs, finish, bound: bounding.plain_bound(relevant, finish) }

  // This is enough to play the plan's events, and make as many mistakes.
  allowance = 2 * (2 * runs.size + relevant.outside_events.size) + 1
  var pursuits = Aim.all.map(aim => Pursuit { aim, allowance })
  while best.gap() > tolerance and not budget.is_used_up() {
    invariant best.is_for(problem) and budget.follows(old budget)

    edit pursuit = pursuits.min_by(each => each.cost / each.aim.weight) else panic("there are aims")
    deadline = pursuit.deadline(best, tolerance)
    spent_before = budget.spent
    verdict = try_deadline(relevant, deadline, pursuit.allowance, edit budget)
    best.learn(problem, deadline, verdict)
    pursuit.note_try(verdict is not :undecided, budget.spent - spent_before, best.gap())
  }

  best
}

// If a small group can't meet a deadline, that should show before a large one uses up the try.
fn small_groups_first(problem: Problem) -> List<Action> {
  Split.new(problem).groups.sorted_by(group => group.actions.size).flat_map(group => group.actions)
}

// Looks for a plan that meets the deadline, in at most this many states.
fn try_deadline(problem: Problem, deadline: Tick, states: Size, edit budget: Budget) -> Verdict {
  claim budget.follows(old budget)

  hurried = Problem {
    ..problem,
    actions: small_groups_first(problem),
    deadline: bounding.last_chance(problem, deadline),
  }

  found = budget.lend(states, (edit loan) => planning.find_runs(hurried, edit loan)) catch _ {
    return :ruled_out
  }

  :met(found else return :undecided)
}

// A try that gave up says nothing about the bound.
fn Best.learn(edit self, problem: Problem, deadline: Tick, verdict: Verdict) {
  claim if (old self).is_for(problem) { @is_for(problem) }

  match verdict {
    :met(runs) => {
      @runs = runs.sorted_by(run => run.start)
      @finish = finish_of(problem, @runs)
    }
    :ruled_out => @bound = deadline + 1
    :undecided => {}
  }
}

// No aim asks for more than the tolerance calls for.
fn Pursuit.deadline(self, best: Best, tolerance: Tick) -> Tick {
  room = best.gap() - tolerance - 1
  match @aim {
    :halve => best.finish - 1 - room / 2
    :shave => best.finish - 1 - room / 8
    :settle => best.bound + room
    :climb => best.bound + min(@stride, room)
  }
}

// A climb that gives up takes shorter strides before it asks for more states.
fn Pursuit.note_try(edit self, is_decided: Bool, states: Size, gap: Tick) {
  @cost += try_cost + states
  if is_decided {
    if @aim == :climb { @stride = min(2 * @stride + 1, gap / 2) }
  } else if @stride > 0 {
    @stride /= 4
  } else {
    @allowance *= growth
  }
}
