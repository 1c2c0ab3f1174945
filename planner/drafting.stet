// Plans a group a piece at a time, by fitting each piece around the set-up that's been planned so
// far. splitting.stet says what those words mean.

import bitset { BitSet }
import ../problems { OutsideEvent }
import ../replaying { Run }
import ./batching { Batch }
import ./budgets { Budget, NoPlan, patience }
import ./numbering { Task }
import ./solving
import ./splitting { Group, Piece, Split }

// The first piece to need a set-up plans it, and the others fit in around it. Those that can't
// become leaders, which are planned first, and together. At worst, that comes to the whole group.
pub fn plan_in_pieces(split: Split, group: Group, edit budget: Budget) -> List<Run> fails NoPlan {
  claim budget.follows(old budget)

  batches = batching.batches(split, group.new_actions_by_piece())
  var leaders = BitSet.new()
  loop {
    var draft = Draft { split, group }
    _ = draft.add(leaders, edit budget)
    misfit = batching.try_by_halves(
      batches,
      index => group.pieces[index].count(),
      batch => draft.add_batch(batch, edit budget),
    )

    leaders.add_all(group.pieces[misfit else return draft.runs])
  }
}

// A plan for some of a group's pieces.
type Draft {
  split: read Split,
  group: read Group,
  planned: BitSet = BitSet.new(),
  runs: List<Run> = [],
}

// Returns false if there are several pieces and they aren't easy together, or if just one doesn't
// fit.
fn Draft.add_batch(edit self, batch: Batch, edit budget: Budget) -> Bool fails NoPlan {
  claim budget.follows(old budget)

  if batch is [index] { return @add(@group.pieces[index], edit budget) }

  var pieces = BitSet.new()
  for index in batch { pieces.add_all(@group.pieces[index]) }
  found = solving.try_briefly(@rest_of(pieces), edit budget) catch :impossible { none }
  @runs.append(found else return false)
  @planned.add_all(pieces)
  true
}

// Returns false if the piece doesn't seem to fit with the set-up as it's been planned.
fn Draft.add(edit self, piece: Piece, edit budget: Budget) -> Bool fails NoPlan {
  if @planned.has_all(piece) { return true }
  runs = if @planned.has_any(piece) {
    @fit(piece, edit budget) else return false
  } else {
    @plan_afresh(piece, edit budget)
  }

  @runs.append(runs)
  @planned.add_all(piece)
  true
}

fn Draft.plan_afresh(self, piece: Piece, edit budget: Budget) -> List<Run> fails NoPlan {
  solving.solve(Task.new(@split.problem_for(@group.actions_in(piece))), edit budget)
}

// To the rest of the piece, the set-up's runs are like outside events.
fn Draft.rest_of(self, piece: Piece) -> Task {
  actions = @group.actions_in(splitting.without(piece, @planned))
  Task.new(@split.problem_for(actions, @events_in(piece)))
}

fn Draft.fit(self, piece: Piece, edit budget: Budget) -> List<Run>? fails NoPlan {
  task = @rest_of(piece)
  if solving.try_within(task, patience * task.events.size, edit budget) is some(runs) {
    return runs
  }

  // Either the piece can't be done at all, or this shows how hard it is.
  spent_before = budget.spent
  _ = @plan_afresh(piece, edit budget)
  solving.try_within(task, patience * (budget.spent - spent_before), edit budget)
}

// Returns what the piece's actions add, in the runs so far. They remove nothing that the rest uses.
fn Draft.events_in(self, piece: Piece) -> List<OutsideEvent> {
  actions = Map.of(@group.actions_in(piece), action => (action.name, action))
  var events = List<OutsideEvent>()
  for run in @runs {
    action = actions.get(run.action) else continue
    events.push(OutsideEvent { at: run.start, adds: action.at_start.adds })
    events.push(OutsideEvent { at: run.start + action.duration, adds: action.at_end.adds })
  }

  events
}
