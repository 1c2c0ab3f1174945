// Takes a valid problem through the planner's stages, to the runs of a plan.

import bitset { BitSet }
import ../problems { OutsideEvent, Problem }
import ../replaying { Flaw, Run }
import ./batching { Batch }
import ./bounding
import ./budgets { Budget, NoPlan, patience }
import ./machines
import ./numbering { EventId, Task }
import ./scheduling { Schedule }
import ./search
import ./splitting { Group, Piece, Split }
import ./trimming

// A search tries every mix of unrelated work before it takes back a mistake, and each of its states
// costs time and memory for all of that work. So separate parts are planned separately.
pub fn find_runs(given: Problem, edit budget: Budget) -> List<Run> fails NoPlan {
  claim budget.follows(old budget)

  problem = given.without_idle_events()
  task = Task.new(problem)
  split = Split.new(problem)
  if split.piece_count() > 1 {
    // A hard part mustn't use up the states before we get to one that plainly can't be done.
    if bounding.is_plainly_impossible(task) { fail :impossible }

    runs = plan_groups(split, edit budget)
    if reach_goal_together(problem, runs) { return runs }
  } else if machines.is_any_overbooked(task) {
    fail :impossible
  }

  runs_of(task, search.find_sequence(task, edit budget))
}

fn plan_groups(split: Split, edit budget: Budget) -> List<Run> fails NoPlan {
  claim budget.follows(old budget)

  batches = batching.batches(split, split.groups.map(group => group.actions))
  var runs = List<Run>()
  _ = batching.try_by_halves(
    batches,
    index => split.groups[index].actions.size,
    batch => {
      runs.append(plan_batch(split, batch, edit budget) else return false)
      true
    },
  )

  runs
}

// Returns none if there are several groups, and they aren't easy together.
fn plan_batch(split: Split, batch: Batch, edit budget: Budget) -> List<Run>? fails NoPlan {
  claim budget.follows(old budget)

  if batch is [index] { return plan_group(split, split.groups[index], edit budget) }
  try_briefly(split.part_for(batch.flat_map(index => split.groups[index].actions)), edit budget)
}

// It can take many rounds for pieces to agree on a set-up, so we see whether the whole group is
// easy. That takes too much memory if it's a large group of small pieces, so those get a try first.
fn plan_group(split: Split, group: Group, edit budget: Budget) -> List<Run> fails NoPlan {
  claim budget.follows(old budget)

  if group.pieces.size == 1 { return plan_in_pieces(split, group, edit budget) }

  whole = split.part_for(group.actions)
  is_scattered = group.actions.size > batching.most_actions
    and group.pieces.all(piece => 2 * piece.count() < group.actions.size)

  if is_scattered {
    states = patience * (2 * whole.actions.size + whole.outside_events.size)
    found = budget.lend(states, (edit loan) => plan_in_pieces(split, group, edit loan))
    if found is some(runs) { return runs }
  }

  try_briefly(whole, edit budget) else plan_in_pieces(split, group, edit budget)
}

fn try_briefly(part: Problem, edit budget: Budget) -> List<Run>? fails NoPlan {
  task = Task.new(part)
  runs_of(task, try search.try_briefly(task, edit budget))
}

// The first piece to need a set-up plans it, and the others fit in around it. Those that can't
// become leaders, which are planned first, and together. At worst, that comes to the whole group.
fn plan_in_pieces(split: Split, group: Group, edit budget: Budget) -> List<Run> fails NoPlan {
  claim budget.follows(old budget)

  batches = batching.batches(split, group.shares())
  var leaders = BitSet.new()
  loop {
    var draft = Draft { split, group }
    _ = draft.add(leaders, edit budget)
    misfit = batching.try_by_halves(
      batches,
      index => group.pieces[index].count(),
      batch => draft.add_batch(batch, edit budget),
    )

    leaders.add_all(group.pieces[misfit else return draft.runs])
  }
}

// A plan for some of a group's pieces.
type Draft {
  split: read Split,
  group: read Group,
  planned: BitSet = BitSet.new(),
  runs: List<Run> = [],
}

// Returns false if there are several pieces and they aren't easy together, or if just one doesn't
// fit.
fn Draft.add_batch(edit self, batch: Batch, edit budget: Budget) -> Bool fails NoPlan {
  claim budget.follows(old budget)

  if batch is [index] { return @add(@group.pieces[index], edit budget) }

  var pieces = BitSet.new()
  for index in batch { pieces.add_all(@group.pieces[index]) }
  found = try_briefly(@rest_of(pieces), edit budget) catch :impossible { none }
  @runs.append(found else return false)
  @planned.add_all(pieces)
  true
}

// Returns false if the piece doesn't seem to fit with the set-up as it's been planned.
fn Draft.add(edit self, piece: Piece, edit budget: Budget) -> Bool fails NoPlan {
  if @planned.has_all(piece) { return true }
  runs = if @planned.has_any(piece) {
    @fit(piece, edit budget) else return false
  } else {
    @plan_afresh(piece, edit budget)
  }

  @runs.append(runs)
  @planned.add_all(piece)
  true
}

fn Draft.plan_afresh(self, piece: Piece, edit budget: Budget) -> List<Run> fails NoPlan {
  task = Task.new(@split.part_for(@group.actions_in(piece)))
  runs_of(task, search.find_sequence(task, edit budget))
}

// To the rest of the piece, the set-up's runs are like outside events.
fn Draft.rest_of(self, piece: Piece) -> Problem {
  @split.part_for(@group.actions_in(splitting.without(piece, @planned)), @events_in(piece))
}

fn Draft.fit(self, piece: Piece, edit budget: Budget) -> List<Run>? fails NoPlan {
  task = Task.new(@rest_of(piece))
  if try_within(task, patience * task.events.size, edit budget) is some(runs) { return runs }

  // Either the piece can't be done at all, or this shows how hard it is.
  spent_before = budget.spent
  _ = @plan_afresh(piece, edit budget)
  try_within(task, patience * (budget.spent - spent_before), edit budget)
}

// Returns none if there's no plan, or if it takes more than this many states to find.
fn try_within(task: Task, states: Size, edit budget: Budget) -> List<Run>? {
  found = budget.lend(states, (edit loan) => search.find_sequence(task, edit loan)) catch _ { none }
  runs_of(task, try found)
}

// Returns what the piece's actions add, in the runs so far. They remove nothing that the rest uses.
fn Draft.events_in(self, piece: Piece) -> List<OutsideEvent> {
  actions = Map.of(@group.actions_in(piece), action => (action.name, action))
  var events = List<OutsideEvent>()
  for run in @runs {
    action = actions.get(run.action) else continue
    events.push(OutsideEvent { at: run.start, adds: action.at_start.adds })
    events.push(OutsideEvent { at: run.start + action.duration, adds: action.at_end.adds })
  }

  events
}

fn runs_of(task: Task, take sequence: List<EventId>) -> List<Run> {
  Schedule.new(task, trimming.trim(task, sequence)).earliest_runs(task)
}

// An outside event may undo one part's share of the goal before another part is done.
fn reach_goal_together(problem: Problem, runs: [Run]) -> Bool {
  _ = replaying.replay(problem, runs) catch reason {
    if reason is Flaw(:goal_not_reached) { return false }
    panic("each part's plan keeps the rules, whatever the others do")
  }

  true
}
