// Searches over starts, ends and outside events for a sequence that reaches the goal in time.

import random { Rng }
import ../problems { Tick }
import ./budgets { Budget, NoPlan }
import ./estimates
import ./frontiers { Frontier, Move, Rank }
import ./gating { Gates }
import ./numbering { EventId, Task }
import ./rivals { Rivals }
import ./situations { Situation, SituationKey }
import ./timings { Timing }

data State {
  situation: Situation,
  timing: Frozen<Timing>,
  arrival: Move?,
  // How many times the route here came back to a situation that it had already been in.
  loops: Size = 0,
  // The last state on that route, counting this one, that hadn't come back.
  last_new: Size = 0,
}

type Search {
  task: read Task,
  gates: read Gates,
  is_open_ended: Bool,
  last_release: Tick,
  // For each event, some ticks that are added to its time when its moves are ranked.
  handicaps: List<Int>,
  // Whether routes with fewer loops are tried first, however far they seem from the goal.
  shuns_loops: Bool,
  // The first state, until it has been visited.
  root: State?,
  states: List<State> = [],
  by_situation: Map<SituationKey, Rivals> = Map(),
  frontier: Frontier = Frontier.new(),
  has_looped: Bool = false,
}

// One search runs to the end, so it finds a sequence if there is one. But under a tight deadline,
// it can take very long to undo an early mistake. So it takes turns with short searches, which
// start afresh and try the moves in another order.
//
// It can also be drawn into a loop of jobs that keep each other going, which lasts until some far
// tick and always seems near the goal. So once it has looped, a search that shuns loops takes turns
// too. That one can't replace it, since it's slow to find a plan that needs them.
pub fn find_sequence(task: Task, edit budget: Budget) -> List<EventId> fails NoPlan {
  claim budget.follows(old budget)

  gates = Gates.new(task)
  var rng = random.new(0)
  no_handicaps = List.filled(task.events.size, 0)
  var thorough = Search.new(task, gates, no_handicaps)
  var direct = Search.new(task, gates, no_handicaps, shuns_loops: true)
  loop {
    if thorough.take_turn(edit budget) is some(sequence) { return sequence }
    if thorough.has_looped and direct.take_turn(edit budget) is some(sequence) { return sequence }

    var probe = Search.new(task, gates, random_handicaps(task, edit rng))
    if probe.take_turn(edit budget) is some(sequence) { return sequence }
  }
}

// Gives the search just its first turn, which is enough for an easy problem.
pub fn try_briefly(task: Task, edit budget: Budget) -> List<EventId>? fails NoPlan {
  gates = Gates.new(task)
  var search = Search.new(task, gates, List.filled(task.events.size, 0))
  search.take_turn(edit budget)
}

// A job's duration gives them a scale that suits the problem.
fn random_handicaps(task: Task, edit rng: Rng) -> List<Int> {
  spread = rng.choice(task.jobs)?.duration else 1
  List.filled_by(task.events.size, _ => rng.below(spread))
}

fn Search.new(
  task: Task,
  gates: Gates,
  take handicaps: List<Int>,
  shuns_loops: Bool = false,
) -> Search {
  root = State { situation: Situation.new(task), timing: Frozen.of(Timing.new()), arrival: none }
  Search {
    task,
    gates,
    is_open_ended: task.is_open_ended(),
    last_release: task.last_release(),
    handicaps,
    shuns_loops,
    root,
  }
}

// Returns none if the turn ends first. It's long enough to play each event and make as many
// mistakes.
fn Search.take_turn(edit self, edit budget: Budget) -> List<EventId>? fails NoPlan {
  claim budget.follows(old budget)

  for _ in 0..=2 * @task.events.size {
    state = (@root.take() else @next_state()) else fail :impossible
    if state.is_goal(@task) { return @sequence_to(state) }
    if budget.is_used_up() { fail :gave_up(budget.spent) }
    budget.spent += 1
    @expand(state)
  }

  none
}

// An outside event that's due by the finish could still undo the goal, so it has to be played
// first.
fn State.is_goal(self, task: Task) -> Bool {
  if not @situation.is_goal(task) { return false }
  pending = task.outside_tick(@situation.next_outside) else return true
  @timing.finish() < pending
}

// Keeps the state and queues its moves, unless it's a dead end.
fn Search.expand(edit self, take state: State) {
  forecast =
    state.timing.edit_value(timing => timing.look_ahead(@task, @gates, state.situation)) else return
  estimate =
    estimates.estimate(@task, @gates, state.situation, forecast, state.timing.finish()) else return

  from = @states.size
  if @has_come_back(state) {
    state.loops += 1
    @has_looped = true
  } else {
    state.last_new = from
  }

  is_familiar = not @frontier.note_progress(state.situation, estimate.work)
  for id, event in @task.events {
    if not state.situation.allows(@task, id) { continue }
    time = forecast.time_of(@task, id) else continue
    rank = Rank {
      loops: if @shuns_loops { state.loops } else { 0 },
      is_familiar,
      work: estimate.work,
      finish: estimate.finish,
      ends_too_soon: event.kind is :end(_) and estimate.is_set_back_by(@task, @gates, id),
      opens_more: event.kind is not :end(_),
      time: time + @handicaps[id],
      needed_by: estimate.needed_by[id],
      outside_left: @task.events.size - state.situation.next_outside,
    }

    is_promising = estimate.events.has(id) or event.kind is :outside(_)
    @frontier.push(Move { from, event: id }, rank, is_promising)
  }

  @by_situation.get_or_insert(state.situation.key(), Rivals.new()).add(state.timing)
  @states.push(state)
}

fn Search.next_state(edit self) -> State? {
  loop {
    move = try @frontier.pop()
    if @follow(move) is some(state) and not @has_seen_better(state) { return state }
  }
}

fn Search.follow(self, move: Move) -> State? {
  parent = @states[move.from]
  timing = try parent.timing.after(@task, @gates, move.event, parent.situation.next_outside)
  var situation = parent.situation
  situation.apply(@task, move.event)
  State {
    situation,
    timing: Frozen.of(timing),
    arrival: move,
    loops: parent.loops,
    last_new: parent.last_new,
  }
}

// It isn't enough that the facts match, since this route to them may leave more time.
fn Search.has_seen_better(self, state: State) -> Bool {
  rivals = @by_situation.get(state.situation.key()) else return false
  pending = @task.outside_tick(state.situation.next_outside)
  is_in_no_hurry = @is_open_ended and pending is none
  rivals.any(timing => {
    (is_in_no_hurry and timing.can_catch_up_with(state.timing))
      or timing.is_as_loose_as(state.timing, pending, @last_release)
  })
}

// Whether the route to this state has been through its situation before. It skips the route's
// loops, which may be very many.
fn Search.has_come_back(self, state: State) -> Bool {
  var arrival = state.arrival
  while arrival is some(move) {
    earlier = @states[@states[move.from].last_new]
    if earlier.situation == state.situation { return true }
    arrival = earlier.arrival
  }

  false
}

fn Search.sequence_to(self, state: State) -> List<EventId> {
  var sequence = List<EventId>(), arrival = state.arrival
  while arrival is some(move) {
    sequence.push(move.event)
    arrival = @states[move.from].arrival
  }

  sequence.reversed()
}
