// Splits a problem into parts that can't get in each other's way.

import graph { UnionFind }
import ../problems { Action, Fact, OutsideEvent, Problem }
import ./numbering

pub data Split {
  // No action changes a fact that an action in another group needs or changes.
  groups: List<List<Action>>,
  // The goal's facts that no action changes.
  common_goal: List<Fact>,
}

pub fn Split.new(problem: Problem) -> Split {
  actions = numbering.useful_actions(problem)
  var changers = Map<Fact, Size>(), linked = UnionFind.new()
  for index, action in actions {
    for fact in changed_by(action) { changers[fact] = index }
  }

  for index, action in actions {
    for fact in used_by(action) {
      if changers.get(fact) is some(changer) { _ = linked.union(index, changer) }
    }
  }

  var groups = Map<Size, List<Action>>()
  for index, action in actions { groups.get_or_insert(linked.find(index), []).push(action) }
  Split {
    groups: groups.values(),
    common_goal: problem.goal.filter(fact => not changers.has(fact)),
  }
}

// Returns the problem as one group sees it. If that has no plan, the whole has none.
pub fn Split.part_for(self, problem: Problem, group: [Action]) -> Problem {
  facts = Set.of(group.flat_map(used_by) + @common_goal)
  outside_events = problem.outside_events.map(event => OutsideEvent {
    at: event.at,
    adds: event.adds.filter(fact => facts.has(fact)),
    removes: event.removes.filter(fact => facts.has(fact)),
  })

  Problem {
    initial: problem.initial.filter(fact => facts.has(fact)),
    actions: group,
    outside_events: outside_events.filter(event => event.adds.size + event.removes.size > 0),
    goal: problem.goal.filter(fact => facts.has(fact)),
    deadline: problem.deadline,
  }
}

fn changed_by(action: Action) -> List<Fact> {
  action.at_start.adds + action.at_start.removes + action.at_end.adds + action.at_end.removes
}

fn used_by(action: Action) -> List<Fact> {
  action.start_needs() + action.end_needs() + changed_by(action)
}
