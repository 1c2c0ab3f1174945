// Decides which groups, or which pieces of a group, to try together. splitting.stet says what those
// words mean.
//
// A search takes a state for each outside event that it waits through, so a year of chores would be
// costly if each waited through the calendar by itself. Those that wait for nothing in common gain
// nothing from being together.

import graph { UnionFind }
import ../problems { Action, Fact }
import ./splitting { Split, first_start }

// A search's time and memory grow with the square of its actions. This many take about 50 MB.
pub const most_actions = 500

// The positions of its members, among the groups or the pieces.
pub type Batch = List<Size>

// Each member is given as its actions, and is batched with others that begin at about the same
// time. As far as they can, the batches keep the members in order.
pub fn batches(split: Split, members: [List<Action>]) -> List<Batch> {
  var found = List<Batch>()
  for companions in waiting_together(split, members) {
    var batch = Batch(), action_count = 0
    for index in companions.sorted_by(index => first_start(members[index])) {
      action_count += members[index].size
      if not batch.is_empty() and action_count > room_for(split, members[index]) {
        found.push(replace(edit batch, []))
        action_count = members[index].size
      }

      batch.push(index)
    }

    found.push(batch)
  }

  found.map(batch => batch.sorted()).sorted_by(batch => batch[batch.size - 1])
}

// Puts the members together if outside events change a fact that they have in common.
fn waiting_together(split: Split, members: [List<Action>]) -> List<Batch> {
  var first_to_wait = Map<Fact, Size>(), linked = UnionFind.new()
  for index, actions in members {
    for fact in split.facts_for(actions).filter(fact => split.outside_changes.has(fact)) {
      _ = linked.union(index, first_to_wait.get_or_insert(fact, index))
    }
  }

  List.filled_by(members.size, index => Size(index)).group_by(index => linked.find(index)).values()
}

// The most actions for a batch that these are to join. Once it has as many as the outside events
// that they could wait through, waiting is only a small part of its cost.
fn room_for(split: Split, actions: [Action]) -> Int {
  waits = split.facts_for(actions).sum(fact => split.outside_changes.get(fact)?.size else 0)
  min(waits, most_actions)
}

// Tries each batch in turn. If an attempt returns false, the batch's halves are tried in its place,
// which soon leaves the hard members by themselves. Stops at the first member that's refused even
// then, and returns it.
pub fn try_by_halves<E>(
  batches: [Batch],
  size_of: fn(Size) -> Int,
  attempt: fn(Batch) -> Bool fails E,
) -> Size? fails E {
  var pending = batches.reversed()
  while pending.pop() is some(batch) {
    if attempt(batch) { continue }
    if batch is [index] { return index }

    half = middle(batch.map(index => size_of(index)))
    pending.push(copy batch[half..])
    pending.push(copy batch[..half])
  }

  none
}

// Returns where to cut a batch that isn't easy, given its members' sizes. The large ones are the
// likeliest to be hard, so they weigh much more, and are soon by themselves.
fn middle(sizes: [Int]) -> Size {
  require sizes.size >= 2
  claim 1 <= result < sizes.size

  weights = sizes.map(size => size * size)
  var before = 0, after = weights.sum()
  for cut in 1..sizes.size - 1 {
    before += weights[cut - 1]
    after -= weights[cut - 1]
    if before + weights[cut] >= after { return cut }
  }

  sizes.size - 1
}
