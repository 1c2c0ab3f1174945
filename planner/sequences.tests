// Lets a test write a sequence of events as text.

import ./numbering { EventId, Task }

// "+pour" is a pour's start, "-pour" is its end, and "@5" is the outside event at tick 5.
pub fn parse(task: Task, text: Str) -> List<EventId> {
  names = task.events.map(event => match event.kind {
    :start(job) => "+{task.jobs[job].name}"
    :end(job) => "-{task.jobs[job].name}"
    :outside(tick) => "@{tick}"
  })

  text.words().map(word => names.find_where(name => name == word) else panic("no such event"))
}
