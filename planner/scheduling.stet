// Gives times to a sequence of events. Only those that interfere are kept in their order.

import ../network { Link }
import ../problems { Tick }
import ../replaying { Run }
import ./numbering { Event, EventId, JobId, Task }

// The constraints on each run's start. A run's number is its position in the first two lists.
pub type Schedule { jobs: List<JobId> = [], floors: List<Int> = [], links: List<Link> = [] }

// An event that happens `offset` ticks after a run starts, or with no run, after tick 0.
data Occurrence { event: EventId, run: Size?, offset: Tick }

pub fn Schedule.new(task: Task, sequence: [EventId]) -> Schedule {
  var schedule = Schedule {}, occurrences = List<Occurrence>()
  for id in sequence {
    occurrence = schedule.add(task, id)
    for earlier in occurrences {
      if interfere(task.events[earlier.event], task.events[id]) {
        schedule.keep_in_order(earlier, occurrence)
      }
    }

    occurrences.push(occurrence)
  }

  schedule
}

pub fn Schedule.earliest_runs(self, task: Task) -> List<Run> {
  starts = @earliest_starts()
  List.filled_by(starts.size, run => Run { action: task.jobs[@jobs[run]].name, start: starts[run] })
}

fn Schedule.earliest_starts(self) -> List<Int> {
  network.earliest(@floors, network.in_sweeps(@links))
    else panic("the search only returns sequences that can be timed")
}

fn Schedule.add(edit self, task: Task, event: EventId) -> Occurrence {
  match task.events[event].kind {
    :start(job) => {
      if @jobs.find_last_where(other => other == job) is some(previous) {
        @links.push(Link { from: previous, to: @jobs.size, lag: task.jobs[job].duration })
      }

      @jobs.push(job)
      @floors.push(task.jobs[job].earliest_start)
      Occurrence { event, run: @jobs.size - 1, offset: 0 }
    }
    :end(job) => {
      run = @jobs.find_last_where(other => other == job) else panic("an end follows its start")
      Occurrence { event, run, offset: task.jobs[job].duration }
    }
    :outside(tick) => Occurrence { event, run: none, offset: tick }
  }
}

fn Schedule.keep_in_order(edit self, first: Occurrence, second: Occurrence) {
  lag = first.offset + 1 - second.offset
  match (first.run, second.run) {
    (some(from), some(to)) => if from != to { @links.push(Link { from, to, lag }) }
    (none, some(to)) => @floors[to] = max(@floors[to], lag)
    // The search has made sure that the earliest times don't keep an outside event waiting.
    (_, none) => {}
  }
}

fn interfere(a: Event, b: Event) -> Bool { disturbs(a, b) or disturbs(b, a) }

fn disturbs(event: Event, other: Event) -> Bool {
  event.adds.any(fact => other.needs.has(fact))
    or event.removes.any(fact => other.needs.has(fact) or other.adds.has(fact))
}
