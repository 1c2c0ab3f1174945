// Decides which move the search tries next. That affects its speed, and which plan it finds, but
// every move gets its turn in the end.

import ./numbering { EventId, FactId, JobId }
import ./situations { Situation }

// An event that could follow the state with this number.
pub data Move { from: Size, event: EventId }

// The lowest rank is tried first, and the first field counts most.
pub data Rank {
  // The loops on the route to the move, in a search that shuns them, and otherwise 0.
  loops: Size,
  // A state that shows nothing new can wait, or we'd try every mix of moves that don't matter.
  is_familiar: Bool,
  // These two are the estimate for the state that the move is from.
  work: Size,
  finish: Int,
  // A valve shouldn't be closed while a pour still needs it, unless nothing else works.
  ends_too_soon: Bool,
  // Other ends come first, since each running job makes a state costlier. Jobs that don't interfere
  // will still be scheduled side by side.
  opens_more: Bool,
  // Then comes the event that can happen soonest, and of those, the most urgent.
  time: Int,
  needed_by: Int,
  // If it costs nothing to have played an outside event, we'd rather not play it again.
  outside_left: Size,
}

data Entry { rank: Rank, move: Move }

Move is Ordered
Rank is Ordered
Entry is Ordered

// How many extra turns the promising moves get, each time that the search is nearer to the goal
// than ever before. Otherwise the two queues alternate. The number is the Fast Downward planner's.
const reward = 1000

type Feature = holds(FactId) | running(JobId) | awaits(EventId)

pub type Frontier {
  promising: Heap<Entry> = Heap(),
  others: Heap<Entry> = Heap(),
  promising_turns: Size = 0,
  least_work: Int = Int.max_value(),
  least_work_with: Map<Feature, Int> = Map(),
}

pub fn Frontier.new() -> Frontier { Frontier {} }

// Returns whether the situation has a feature that's never been seen this near to the goal.
pub fn Frontier.note_progress(edit self, situation: Situation, work: Size) -> Bool {
  if work < @least_work {
    @least_work = work
    @promising_turns = reward
  }

  features = situation.facts.list().map(fact => Feature.holds(fact))
    + situation.running.map(job => Feature.running(job))
    + [Feature.awaits(situation.next_outside)]

  var is_novel = false
  for feature in features {
    edit least = @least_work_with.get_or_insert(feature, Int.max_value())
    if work < least {
      least = work
      is_novel = true
    }
  }

  is_novel
}

pub fn Frontier.push(edit self, move: Move, rank: Rank, is_promising: Bool) {
  edit queue = if is_promising { @promising } else { @others }
  queue.push(Entry { rank, move }, is_before)
}

pub fn Frontier.pop(edit self) -> Move? {
  if @promising_turns > 0 and @promising.pop(is_before) is some(entry) {
    @promising_turns -= 1
    return entry.move
  }

  @promising_turns = max(@promising_turns, 1)
  entry = try (@others.pop(is_before) else @promising.pop(is_before))
  entry.move
}

fn is_before(a: Entry, b: Entry) -> Bool { a < b }
