// Plans actions that take time and may have to overlap, such as pouring while a valve is held open.

pub module

import ./problems
import ./replaying

pub const max_tick = problems.max_tick

pub type Tick = problems.Tick
pub type Length = problems.Length
pub type Fact = problems.Fact
pub type Endpoint = problems.Endpoint
pub type Action = problems.Action
pub type OutsideEvent = problems.OutsideEvent
pub type Problem = problems.Problem
pub type InvalidProblem = problems.InvalidProblem

pub type Run = replaying.Run
pub type Cause = replaying.Cause
pub type Flaw = replaying.Flaw

// Checks a plan that you wrote or changed, whose runs may be in any order. Returns the first tick
// at which they've all ended and the goal holds.
pub fn replay(problem: Problem, runs: [Run]) -> Tick fails InvalidProblem | Flaw {
  replaying.replay(problem, runs)
}
