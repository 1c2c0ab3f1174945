// Splits a problem into groups that can't get in each other's way, and each group into pieces that
// share only a set-up.

import bitset { BitSet }
import graph { Graph, UnionFind }
import ../problems { Action, Fact, OutsideEvent, Problem }
import ./numbering

pub data Split {
  // No action changes a fact that an action in another group needs or changes.
  groups: List<Group>,
  // The goal's facts that no action changes.
  common_goal: List<Fact>,
}

// Some of a group's actions, by position. A piece has every action that changes a fact which it
// uses, or uses a fact which it removes, so the rest can't help it. Where two pieces overlap,
// that's their set-up.
pub type Piece = BitSet

pub data Group { actions: List<Action>, pieces: List<Piece> }

pub fn Group.actions_in(self, piece: Piece) -> List<Action> {
  piece.list().map(index => @actions[index])
}

pub fn Split.new(problem: Problem) -> Split {
  actions = numbering.useful_actions(problem)
  var changers = Map<Fact, Size>(), linked = UnionFind.new()
  for index, action in actions {
    for fact in action.changes() { changers[fact] = index }
  }

  for index, action in actions {
    for fact in action.facts() {
      if changers.get(fact) is some(changer) { _ = linked.union(index, changer) }
    }
  }

  var groups = Map<Size, List<Action>>()
  for index, action in actions { groups.get_or_insert(linked.find(index), []).push(action) }
  Split {
    groups: groups.values().map(group => Group { actions: group, pieces: pieces_of(group) }),
    common_goal: problem.goal.filter(fact => not changers.has(fact)),
  }
}

// Returns the smallest pieces that cover the actions, with none inside another.
fn pieces_of(actions: [Action]) -> List<Piece> {
  ties = ties_between(actions)
  var pieces = List<Piece>(), covered = BitSet.new()

  // allow(slow-guard): it takes one pass over the actions.
  order = ties.postorder(List.filled_by(actions.size, index => index))

  // Backward, a node comes before all that it leads to, so no piece is inside a later one.
  for node in order.reversed() {
    if covered.has(node) { continue }
    var piece = BitSet.new()
    for reached in ties.reachable([Int(node)]) {
      covered.add(reached)
      if reached < actions.size { piece.add(reached) }
    }

    pieces.push(piece)
  }

  pieces.reversed()
}

// The nodes are the actions and then their facts. Each leads to what has to be planned with it.
fn ties_between(actions: [Action]) -> Graph {
  var nodes = Map<Fact, Int>(), edges = List<(Int, Int)>()
  for index, action in actions {
    for fact in action.facts() {
      edges.push((index, nodes.get_or_insert(fact, actions.size + nodes.size)))
    }
  }

  removed = Set.of(actions.flat_map(action => action.at_start.removes + action.at_end.removes))
  for index, action in actions {
    for fact in action.changes() + action.facts().filter(fact => removed.has(fact)) {
      edges.push((nodes[fact], index))
    }
  }

  Graph.from_edges(actions.size + nodes.size, edges) else panic("every node has been counted")
}

pub fn Split.piece_count(self) -> Int { @groups.sum(group => group.pieces.size) }

// Returns the problem as these actions see it. If they're a piece, or several, and that has no
// plan, then the whole has none.
pub fn Split.part_for(self, problem: Problem, actions: [Action]) -> Problem {
  facts = Set.of(actions.flat_map(action => action.facts()) + @common_goal)
  outside_events = problem.outside_events.map(event => OutsideEvent {
    at: event.at,
    adds: event.adds.filter(fact => facts.has(fact)),
    removes: event.removes.filter(fact => facts.has(fact)),
  })

  Problem {
    initial: problem.initial.filter(fact => facts.has(fact)),
    actions,
    outside_events: outside_events.filter(event => event.adds.size + event.removes.size > 0),
    goal: problem.goal.filter(fact => facts.has(fact)),
    deadline: problem.deadline,
  }
}
