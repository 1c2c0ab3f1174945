// Searches over starts, ends and outside events for a sequence that reaches the goal in time.

import ./estimates
import ./frontiers { Frontier, Move, Rank }
import ./gating { Gates }
import ./numbering { EventId, Task }
import ./situations { Situation, SituationKey }
import ./timings { Timing }

pub type NoPlan =
  | impossible
  // The search reached its `max_states`, so there may or may not be a plan.
  | gave_up(Size)

NoPlan is Shown {
  fn text(self) -> Text {
    match self {
      :impossible => "no plan reaches the goal in time"
      :gave_up(limit) => "the search gave up at max_states = {limit}, though a plan may exist"
    }
  }
}

data State { situation: Situation, timing: Timing, arrival: Move? }

type Search {
  task: read Task,
  gates: Gates,
  states: List<State> = [],
  by_situation: Map<SituationKey, List<Size>> = Map(),
  frontier: Frontier = Frontier.new(),
}

pub fn find_sequence(task: Task, max_states: Size?) -> List<EventId> fails NoPlan {
  var search = Search { task, gates: Gates.new(task) }
  var state = State { situation: Situation.new(task), timing: Timing.new(), arrival: none }
  while not state.is_goal(task) {
    if search.states.size == max_states { fail :gave_up(search.states.size) }
    search.expand(state)
    state = search.next_state() else fail :impossible
  }

  search.sequence_to(state)
}

// An outside event that's due by the finish could still undo the goal, so it has to be played
// first.
fn State.is_goal(self, task: Task) -> Bool {
  if not @situation.is_goal(task) { return false }
  pending = task.outside_tick(@situation.next_outside) else return true
  @timing.finish() < pending
}

// Keeps the state and queues its moves, unless it's a dead end.
fn Search.expand(edit self, take state: State) {
  forecast = state.timing.look_ahead(@task, @gates, state.situation) else return
  estimate =
    estimates.estimate(@task, @gates, state.situation, forecast, state.timing.finish()) else return

  from = @states.size
  is_familiar = not @frontier.note_progress(state.situation, estimate.work)
  for id, event in @task.events {
    if not state.situation.allows(@task, id) { continue }
    time = forecast.time_of(@task, id) else continue
    rank = Rank {
      is_familiar,
      work: estimate.work,
      finish: estimate.finish,
      opens_more: event.kind is not :end(_),
      time,
      expiry: @task.expiries[id],
      outside_left: @task.events.size - state.situation.next_outside,
    }

    is_promising = estimate.events.has(id) or event.kind is :outside(_)
    @frontier.push(Move { from, event: id }, rank, is_promising)
  }

  @by_situation.get_or_insert(state.situation.key(), []).push(from)
  @states.push(state)
}

fn Search.next_state(edit self) -> State? {
  loop {
    move = try @frontier.pop()
    if @follow(move) is some(state) and not @has_seen_better(state) { return state }
  }
}

fn Search.follow(self, move: Move) -> State? {
  parent = @states[move.from]
  timing = try parent.timing.after(@task, @gates, move.event, parent.situation.next_outside)
  var situation = parent.situation
  situation.apply(@task, move.event)
  State { situation, timing, arrival: move }
}

// It isn't enough that the facts match, since this route to them may leave more time.
fn Search.has_seen_better(self, state: State) -> Bool {
  rivals = @by_situation.get(state.situation.key()) else return false
  is_outside_over = state.situation.next_outside == @task.events.size
  rivals.any(rival => @states[rival].timing.is_as_loose_as(state.timing, is_outside_over))
}

fn Search.sequence_to(self, state: State) -> List<EventId> {
  var sequence = List<EventId>(), arrival = state.arrival
  while arrival is some(move) {
    sequence.push(move.event)
    arrival = @states[move.from].arrival
  }

  sequence.reversed()
}
