// Takes a valid problem through the planner's stages, to the runs of a plan.

import bitset { BitSet }
import ../problems { OutsideEvent, Problem }
import ../replaying { Flaw, Run }
import ./machines
import ./numbering { EventId, Task }
import ./scheduling { Schedule }
import ./search { Budget, NoPlan }
import ./splitting { Group, Piece, Split }
import ./trimming

// A search tries every mix of unrelated work before it takes back a mistake, so separate parts are
// best planned separately. But each part then has to wait through the outside events by itself, so
// we first see whether the whole is easy.
pub fn find_runs(given: Problem, edit budget: Budget) -> List<Run> fails NoPlan {
  claim budget.follows(old budget)

  problem = given.without_idle_events()
  task = Task.new(problem)
  if machines.is_any_overbooked(task) { fail :impossible }

  split = Split.new(problem)
  if split.piece_count() > 1 {
    if search.try_briefly(task, edit budget) is some(sequence) { return runs_of(task, sequence) }

    var runs = List<Run>()
    for group in split.groups {
      runs.append(plan_in_pieces(problem, split, group, edit budget))
    }

    if reach_goal_together(problem, runs) { return runs }
  }

  runs_of(task, search.find_sequence(task, edit budget))
}

// The first piece to need a set-up plans it, and the others fit in around it. Those that can't
// become leaders, which are planned first, and together. At worst, that comes to the whole group.
fn plan_in_pieces(problem: Problem, split: Split, group: Group, edit budget: Budget) -> List<Run>
    fails NoPlan {
  claim budget.follows(old budget)

  var leaders = BitSet.new()
  loop {
    var draft = Draft { problem, split, group }
    _ = draft.add(leaders, edit budget)
    misfit =
      group.pieces.first_where(piece => not draft.add(piece, edit budget)) else return draft.runs
    leaders.add_all(misfit)
  }
}

// A plan for some of a group's pieces.
type Draft {
  problem: read Problem,
  split: read Split,
  group: read Group,
  planned: BitSet = BitSet.new(),
  runs: List<Run> = [],
}

// Returns false if the piece doesn't seem to fit with the set-up as it's been planned.
fn Draft.add(edit self, piece: Piece, edit budget: Budget) -> Bool fails NoPlan {
  if @planned.has_all(piece) { return true }
  runs = if @planned.has_any(piece) {
    @fit(piece, edit budget) else return false
  } else {
    @plan_afresh(piece, edit budget)
  }

  @runs.append(runs)
  @planned.add_all(piece)
  true
}

fn Draft.plan_afresh(self, piece: Piece, edit budget: Budget) -> List<Run> fails NoPlan {
  task = Task.new(@split.part_for(@problem, @group.actions_in(piece)))
  runs_of(task, search.find_sequence(task, edit budget))
}

// To the rest of the piece, the set-up's runs are like outside events.
fn Draft.fit(self, piece: Piece, edit budget: Budget) -> List<Run>? fails NoPlan {
  var rest = piece, given = copy @problem
  rest.remove_all(@planned)
  given.outside_events.append(@events_in(piece))
  task = Task.new(@split.part_for(given, @group.actions_in(rest)))
  if search.try_within(task, patience * task.events.size, edit budget) is some(sequence) {
    return runs_of(task, sequence)
  }

  // Either the piece can't be done at all, or this shows how hard it is.
  spent_before = budget.spent
  _ = @plan_afresh(piece, edit budget)
  runs_of(task, try search.try_within(task, patience * (budget.spent - spent_before), edit budget))
}

// It can take far longer to rule out a fit than to plan another set-up. So we try only this many
// times the states that a fit should take.
const patience = 4

// Returns what the piece's actions add, in the runs so far. They remove nothing that the rest uses.
fn Draft.events_in(self, piece: Piece) -> List<OutsideEvent> {
  actions = Map.of(@group.actions_in(piece), action => (action.name, action))
  var events = List<OutsideEvent>()
  for run in @runs {
    action = actions.get(run.action) else continue
    events.push(OutsideEvent { at: run.start, adds: action.at_start.adds })
    events.push(OutsideEvent { at: run.start + action.duration, adds: action.at_end.adds })
  }

  events
}

fn runs_of(task: Task, take sequence: List<EventId>) -> List<Run> {
  Schedule.new(task, trimming.trim(task, sequence)).earliest_runs(task)
}

// An outside event may undo one part's share of the goal before another part is done.
fn reach_goal_together(problem: Problem, runs: [Run]) -> Bool {
  _ = replaying.replay(problem, runs) catch reason {
    if reason is Flaw(:goal_not_reached) { return false }
    panic("each part's plan keeps the rules, whatever the others do")
  }

  true
}
