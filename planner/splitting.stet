// Splits a problem's work, so that it can be planned a little at a time. These are the planner's
// words for what comes of that.
//
// - A group is some actions that can't get in any other group's way, so it's planned by itself.
// - A piece is some of a group's actions that the rest of the group can't help. Pieces may overlap.
// - A set-up is the actions that are in more than one piece, such as unlocking a site.
// - A batch is some groups, or some pieces of one group, that are tried in one search because they
//   wait for the same outside events. Those are its members.

import bitset { BitSet }
import graph { Graph, UnionFind }
import ../problems { Action, Fact, OutsideEvent, Problem, Tick }
import ./usefulness { useful_actions }

pub data Split {
  // No action changes a fact that an action in another group needs or changes.
  groups: List<Group>,
  // The goal's facts that every group has to allow for, since no action changes them.
  common_goal: List<Fact>,
  // The rest of the problem, by fact, so that `problem_for` doesn't have to go through all of it.
  initial: Set<Fact>,
  goal: Set<Fact>,
  outside_changes: Map<Fact, List<OutsideEvent>>,
  deadline: Tick?,
}

// Some of a group's actions, by position. A piece has every action that changes a fact which it
// uses, or uses a fact which it removes.
pub type Piece = BitSet

pub data Group { actions: List<Action>, pieces: List<Piece> }

pub fn Group.actions_in(self, piece: Piece) -> List<Action> {
  piece.list().map(index => @actions[index])
}

// Returns each piece's actions, leaving out those that are in an earlier piece.
pub fn Group.new_actions_by_piece(self) -> List<List<Action>> {
  var lists = List<List<Action>>(), covered = BitSet.new()
  for piece in @pieces {
    lists.push(@actions_in(without(piece, covered)))
    covered.add_all(piece)
  }

  lists
}

pub fn without(take piece: Piece, others: Piece) -> Piece {
  piece.remove_all(others)
  piece
}

pub fn Split.new(problem: Problem) -> Split {
  actions = useful_actions(problem)
  var changers = Map<Fact, Size>(), linked = UnionFind.new()
  for index, action in actions {
    for fact in action.changes() { changers[fact] = index }
  }

  for index, action in actions {
    for fact in action.facts() {
      if changers.get(fact) is some(changer) { _ = linked.union(index, changer) }
    }
  }

  var groups = Map<Size, List<Action>>()
  for index, action in actions { groups.get_or_insert(linked.find(index), []).push(action) }

  // Unless outside events can undo the goal, no group has to wait for what they add to it.
  goal = Set.of(problem.goal)
  outside_changes = changes_by_fact(problem.outside_events)
  is_lasting = problem.outside_events.all(event => not event.removes.any(fact => goal.has(fact)))
  Split {
    groups: groups.values().map(group => Group { actions: group, pieces: pieces_of(group) }),
    common_goal: problem.goal.filter(
      fact => not changers.has(fact) and not (is_lasting and outside_changes.has(fact))
    ),
    initial: Set.of(problem.initial),
    goal,
    outside_changes,
    deadline: problem.deadline,
  }
}

// Each of the events that result changes just that fact.
fn changes_by_fact(events: [OutsideEvent]) -> Map<Fact, List<OutsideEvent>> {
  var changes = Map<Fact, List<OutsideEvent>>()
  for event in events {
    for fact in event.adds {
      changes.get_or_insert(fact, []).push(OutsideEvent { at: event.at, adds: [fact] })
    }

    for fact in event.removes {
      changes.get_or_insert(fact, []).push(OutsideEvent { at: event.at, removes: [fact] })
    }
  }

  changes
}

// Returns the smallest pieces that cover the actions, with none inside another.
fn pieces_of(actions: [Action]) -> List<Piece> {
  ties = ties_between(actions)
  var pieces = List<Piece>(), covered = BitSet.new()

  // allow(slow-guard): it takes one pass over the actions.
  order = ties.postorder(List.filled_by(actions.size, index => index))

  // Backward, a node comes before all that it leads to, so no piece is inside a later one.
  for node in order.reversed() {
    if covered.has(node) { continue }
    var piece = BitSet.new()
    for reached in ties.reachable([Int(node)]) {
      covered.add(reached)
      if reached < actions.size { piece.add(reached) }
    }

    pieces.push(piece)
  }

  pieces.reversed()
}

// The nodes are the actions and then their facts. Each leads to what has to be planned with it.
fn ties_between(actions: [Action]) -> Graph {
  var nodes = Map<Fact, Int>(), edges = List<(Int, Int)>()
  for index, action in actions {
    for fact in action.facts() {
      edges.push((index, nodes.get_or_insert(fact, actions.size + nodes.size)))
    }
  }

  removed = Set.of(actions.flat_map(action => action.at_start.removes + action.at_end.removes))
  for index, action in actions {
    for fact in action.changes() + action.facts().filter(fact => removed.has(fact)) {
      edges.push((nodes[fact], index))
    }
  }

  Graph.from_edges(actions.size + nodes.size, edges) else panic("every node has been counted")
}

pub fn Split.piece_count(self) -> Int { @groups.sum(group => group.pieces.size) }

// The facts that matter to these actions, each listed once.
pub fn Split.facts_for(self, actions: [Action]) -> List<Fact> {
  Set.of(actions.flat_map(action => action.facts()) + @common_goal).keys()
}

// Returns the problem as these actions see it, with any events that are `given` on top of its own.
// If they're a piece, or several, and that has no plan with none given, then the whole has none.
pub fn Split.problem_for(self, actions: [Action], given: [OutsideEvent] = []) -> Problem {
  given_changes = changes_by_fact(given)
  begins = first_start(actions)
  var problem = Problem { actions, goal: [], deadline: @deadline }
  for fact in @facts_for(actions) {
    var changes = List<OutsideEvent>(), is_initial = @initial.has(fact)
    if @outside_changes.get(fact) is some(events) { changes.extend(events) }
    if given_changes.get(fact) is some(events) { changes.extend(events) }

    if @goal.has(fact) {
      problem.goal.push(fact)
    } else if changes.filter(event => event.at < begins).max_by(event => event.at) is some(last) {
      // Only the actions use this fact, so they needn't wait through what happens before they
      // begin.
      is_initial = last.removes.is_empty()
      changes.retain(event => event.at >= begins)
    }

    if is_initial { problem.initial.push(fact) }
    problem.outside_events.append(changes)
  }

  problem
}

// None of the actions can start before this tick.
pub fn first_start(actions: [Action]) -> Tick {
  actions.map(action => action.earliest_start).min() else 0
}
