// Why `Timeline.finish` only has to try tick 0 and the events' ticks.

part of replaying

// If the goal isn't reached at tick 0 or at any event so far, it isn't reached between events.
proof fn only_events_reach_the_goal(timeline: Timeline, goal: [Fact], tick: Int) {
  require tick >= 0, timeline.has_every_end(), not timeline.reaches(goal, 0)
  require every event in timeline.events { event.at > tick or not timeline.reaches(goal, event.at) }
  claim not timeline.reaches(goal, tick)
  decreases tick

  if tick > 0 and not timeline.has_event_at(tick) {
    only_events_reach_the_goal(timeline, goal, tick - 1)
  }
}
