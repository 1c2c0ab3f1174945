// Counts the states that a call tries, and limits how many each way of planning may take.

pub type NoPlan =
  | impossible
  // The search reached its `max_states`, so there may or may not be a plan.
  | gave_up(Size)

NoPlan is Shown {
  fn text(self) -> Text {
    match self {
      :impossible => "no plan reaches the goal in time"
      :gave_up(limit) => "the search gave up at max_states = {limit}, though a plan may exist"
    }
  }
}

// How many states all the searches for one call may try, and have tried.
pub data Budget { limit: Size?, spent: Size = 0 }

// Whether this budget could come of spending from an earlier one, without going over its limit.
pub spec fn Budget.follows(self, earlier: Budget) -> Bool {
  @limit == earlier.limit
    and earlier.spent <= @spent
    and if @limit is some(limit) and earlier.spent <= limit { @spent <= limit }
}

pub fn Budget.is_used_up(self) -> Bool { @spent == @limit }

// Lets the work spend at most this many of the states that are left. Returns none if it gives up,
// so this only fails with `:impossible`.
pub fn Budget.lend<T: Owned>(edit self, states: Size, work: fn(edit Budget) -> T fails NoPlan) -> T?
    fails NoPlan {
  limit = @spent + states
  var loan = Budget { ..self, limit: min(limit, @limit else limit) }, is_impossible = false
  found = some(work(edit loan)) catch reason {
    is_impossible = reason is :impossible
    none
  }

  @spent = loan.spent
  if is_impossible { fail :impossible }
  found
}

// It can take far longer to rule out one way of planning than to succeed with another. So a way
// that has an alternative is only lent this many times the states that it should take.
pub const patience = 4
