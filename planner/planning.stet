// Chooses how to attack a valid problem: as a whole, in batches of groups, or a piece at a time.
// splitting.stet says what those words mean.

import ../problems { Problem }
import ../replaying { Flaw, Run }
import ./batching { Batch }
import ./bounding
import ./budgets { Budget, NoPlan, patience }
import ./drafting { plan_in_pieces }
import ./machines
import ./numbering { Task }
import ./solving
import ./splitting { Group, Split }

// A search tries every mix of unrelated work before it takes back a mistake, and each of its states
// costs time and memory for all of that work. So separate work is planned separately.
pub fn find_runs(given: Problem, edit budget: Budget) -> List<Run> fails NoPlan {
  claim budget.follows(old budget)

  problem = given.without_idle_events()
  task = Task.new(problem)
  split = Split.new(problem)
  if split.piece_count() > 1 {
    // A hard piece mustn't use up the states before we get to one that plainly can't be done.
    if bounding.is_plainly_impossible(task) { fail :impossible }

    runs = plan_groups(split, edit budget)
    if reach_goal_together(problem, runs) { return runs }
  } else if machines.is_any_overbooked(task) {
    fail :impossible
  }

  solving.solve(task, edit budget)
}

fn plan_groups(split: Split, edit budget: Budget) -> List<Run> fails NoPlan {
  claim budget.follows(old budget)

  batches = batching.batches(split, split.groups.map(group => group.actions))
  var runs = List<Run>()

  // A group by itself either gets a plan or fails, so none is left over.
  _ = batching.try_by_halves(
    batches,
    index => split.groups[index].actions.size,
    batch => {
      runs.append(plan_batch(split, batch, edit budget) else return false)
      true
    },
  )

  runs
}

// Returns none if there are several groups, and they aren't easy together.
fn plan_batch(split: Split, batch: Batch, edit budget: Budget) -> List<Run>? fails NoPlan {
  claim budget.follows(old budget)

  if batch is [index] { return plan_group(split, split.groups[index], edit budget) }
  together = split.problem_for(batch.flat_map(index => split.groups[index].actions))
  solving.try_briefly(Task.new(together), edit budget)
}

// It can take many rounds for pieces to agree on a set-up, so we see whether the whole group is
// easy. That takes too much memory if it's a large group of small pieces, so those get a try first.
fn plan_group(split: Split, group: Group, edit budget: Budget) -> List<Run> fails NoPlan {
  claim budget.follows(old budget)

  if group.pieces.size == 1 { return plan_in_pieces(split, group, edit budget) }

  whole = split.problem_for(group.actions)
  is_scattered = group.actions.size > batching.most_actions
    and group.pieces.all(piece => 2 * piece.count() < group.actions.size)

  if is_scattered {
    states = patience * (2 * whole.actions.size + whole.outside_events.size)
    found = budget.lend(states, (edit loan) => plan_in_pieces(split, group, edit loan))
    if found is some(runs) { return runs }
  }

  solving.try_briefly(Task.new(whole), edit budget) else plan_in_pieces(split, group, edit budget)
}

// An outside event may undo one group's facts in the goal before another group is done.
fn reach_goal_together(problem: Problem, runs: [Run]) -> Bool {
  _ = replaying.replay(problem, runs) catch reason {
    if reason is Flaw(:goal_not_reached) { return false }
    panic("each group's plan keeps the rules, whatever the others do")
  }

  true
}
