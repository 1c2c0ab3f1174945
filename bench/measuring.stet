// What this process has used so far.

import unix

// Returns the processor time that the work took. Unlike the clock, that hardly depends on what else
// is running.
pub fn time_of<E>(work: fn() fails E) -> Duration fails E {
  began = processor_time()
  work()
  processor_time() - began
}

fn processor_time() -> Duration {
  :ok(user, system, _) = Process.resource_usage() else panic("a process can measure itself")
  Duration.from_ms((user + system) / 1000)
}

pub fn peak_megabytes() -> Int {
  :ok(_, _, bytes) = Process.resource_usage() else panic("a process can measure itself")
  bytes / 1_000_000
}
