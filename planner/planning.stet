// Takes a valid problem through the planner's stages, to the runs of a plan.

import bitset { BitSet }
import ../problems { OutsideEvent, Problem }
import ../replaying { Flaw, Run }
import ./batching
import ./bounding
import ./machines
import ./numbering { EventId, Task }
import ./scheduling { Schedule }
import ./search { Budget, NoPlan }
import ./splitting { Group, Piece, Split }
import ./trimming

// A search tries every mix of unrelated work before it takes back a mistake, and each of its states
// costs time and memory for all of that work. So separate parts are planned separately.
pub fn find_runs(given: Problem, edit budget: Budget) -> List<Run> fails NoPlan {
  claim budget.follows(old budget)

  problem = given.without_idle_events()
  task = Task.new(problem)
  split = Split.new(problem)
  if split.piece_count() > 1 {
    // A hard part mustn't use up the states before we get to one that plainly can't be done.
    if bounding.is_plainly_impossible(task) { fail :impossible }

    var runs = List<Run>()
    for batch in batching.batches(split, split.groups.map(group => group.actions)) {
      runs.append(plan_groups(split, batch.map(index => split.groups[index]), edit budget))
    }

    if reach_goal_together(problem, runs) { return runs }
  } else if machines.is_any_overbooked(task) {
    fail :impossible
  }

  runs_of(task, search.find_sequence(task, edit budget))
}

// If a batch isn't easy, it's halved, which soon leaves its hard groups by themselves.
fn plan_groups(split: Split, groups: [Group], edit budget: Budget) -> List<Run> fails NoPlan {
  claim budget.follows(old budget)

  if groups is [group] { return plan_group(split, group, edit budget) }
  if try_briefly(split.part_for(groups.flat_map(group => group.actions)), edit budget)
      is some(runs) {
    return runs
  }

  half = batching.middle(groups.map(group => group.actions.size))
  first_runs = plan_groups(split, groups[..half], edit budget)
  first_runs + plan_groups(split, groups[half..], edit budget)
}

// It can take many rounds for pieces to agree on a set-up, so we first see whether the whole is
// easy.
fn plan_group(split: Split, group: Group, edit budget: Budget) -> List<Run> fails NoPlan {
  claim budget.follows(old budget)

  if group.pieces.size > 1
      and try_briefly(split.part_for(group.actions), edit budget) is some(runs) {
    return runs
  }

  plan_in_pieces(split, group, edit budget)
}

fn try_briefly(part: Problem, edit budget: Budget) -> List<Run>? fails NoPlan {
  task = Task.new(part)
  runs_of(task, try search.try_briefly(task, edit budget))
}

// The first piece to need a set-up plans it, and the others fit in around it. Those that can't
// become leaders, which are planned first, and together. At worst, that comes to the whole group.
fn plan_in_pieces(split: Split, group: Group, edit budget: Budget) -> List<Run> fails NoPlan {
  claim budget.follows(old budget)

  var leaders = BitSet.new()
  loop {
    var draft = Draft { split, group }
    _ = draft.add(leaders, edit budget)
    misfit =
      group.pieces.first_where(piece => not draft.add(piece, edit budget)) else return draft.runs
    leaders.add_all(misfit)
  }
}

// A plan for some of a group's pieces.
type Draft {
  split: read Split,
  group: read Group,
  planned: BitSet = BitSet.new(),
  runs: List<Run> = [],
}

// Returns false if the piece doesn't seem to fit with the set-up as it's been planned.
fn Draft.add(edit self, piece: Piece, edit budget: Budget) -> Bool fails NoPlan {
  if @planned.has_all(piece) { return true }
  runs = if @planned.has_any(piece) {
    @fit(piece, edit budget) else return false
  } else {
    @plan_afresh(piece, edit budget)
  }

  @runs.append(runs)
  @planned.add_all(piece)
  true
}

fn Draft.plan_afresh(self, piece: Piece, edit budget: Budget) -> List<Run> fails NoPlan {
  task = Task.new(@split.part_for(@group.actions_in(piece)))
  runs_of(task, search.find_sequence(task, edit budget))
}

// To the rest of the piece, the set-up's runs are like outside events.
fn Draft.fit(self, piece: Piece, edit budget: Budget) -> List<Run>? fails NoPlan {
  var rest = piece
  rest.remove_all(@planned)
  task = Task.new(@split.part_for(@group.actions_in(rest), @events_in(piece)))
  if search.try_within(task, patience * task.events.size, edit budget) is some(sequence) {
    return runs_of(task, sequence)
  }

  // Either the piece can't be done at all, or this shows how hard it is.
  spent_before = budget.spent
  _ = @plan_afresh(piece, edit budget)
  runs_of(task, try search.try_within(task, patience * (budget.spent - spent_before), edit budget))
}

// It can take far longer to rule out a fit than to plan another set-up. So we try only this many
// times the states that a fit should take.
const patience = 4

// Returns what the piece's actions add, in the runs so far. They remove nothing that the rest uses.
fn Draft.events_in(self, piece: Piece) -> List<OutsideEvent> {
  actions = Map.of(@group.actions_in(piece), action => (action.name, action))
  var events = List<OutsideEvent>()
  for run in @runs {
    action = actions.get(run.action) else continue
    events.push(OutsideEvent { at: run.start, adds: action.at_start.adds })
    events.push(OutsideEvent { at: run.start + action.duration, adds: action.at_end.adds })
  }

  events
}

fn runs_of(task: Task, take sequence: List<EventId>) -> List<Run> {
  Schedule.new(task, trimming.trim(task, sequence)).earliest_runs(task)
}

// An outside event may undo one part's share of the goal before another part is done.
fn reach_goal_together(problem: Problem, runs: [Run]) -> Bool {
  _ = replaying.replay(problem, runs) catch reason {
    if reason is Flaw(:goal_not_reached) { return false }
    panic("each part's plan keeps the rules, whatever the others do")
  }

  true
}
