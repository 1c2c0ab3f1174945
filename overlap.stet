// Plans actions that take time and may have to overlap, such as pouring while a valve is held open.

pub module

import ./problems

pub const max_tick = problems.max_tick

pub type Tick = problems.Tick
pub type Length = problems.Length
pub type Fact = problems.Fact
pub type Endpoint = problems.Endpoint
pub type Action = problems.Action
pub type OutsideEvent = problems.OutsideEvent
pub type Problem = problems.Problem
pub type InvalidProblem = problems.InvalidProblem
