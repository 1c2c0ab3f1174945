// Chooses the actions that could help to reach the goal.

import bitset { BitSet }
import ../problems { Action, Fact, Problem }

// Nothing needs a fact to be absent, so an action only helps if it adds one that's wanted, and its
// window leaves it time to run.
pub fn useful_actions(problem: Problem) -> List<Action> {
  var providers = Map<Fact, List<Size>>()
  for index, action in problem.actions {
    if action.earliest_start + action.duration > action.latest_end() { continue }
    for fact in action.at_start.adds + action.at_end.adds {
      providers.get_or_insert(fact, []).push(index)
    }
  }

  var wanted = copy problem.goal, useful = BitSet.new()
  while wanted.pop() is some(fact) {
    indexes = providers.swap_remove(fact) else continue
    for index in indexes {
      action = problem.actions[index]
      if useful.add(index) { wanted.append(action.start_needs() + action.end_needs()) }
    }
  }

  useful.list().map(index => problem.actions[index])
}
