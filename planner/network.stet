// Solves a simple temporal network: some times, and the least gaps between them.

// Time number `to` is at least `lag` ticks after time number `from`. The lag may be negative.
pub data Link { from: Size, to: Size, lag: Int }

pub spec fn respects(times: [Int], links: [Link]) -> Bool {
  every link in links {
    link.from < times.size
      and link.to < times.size
      and times[link.from] + link.lag <= times[link.to]
  }
}

pub spec fn is_no_later(times: [Int], others: [Int]) -> Bool {
  times.size == others.size and every i, time in times { time <= others[i] }
}

// Returns the earliest times that respect the links and are no earlier than their floors, or none
// if the links contradict each other.
pub fn earliest(floors: [Int], links: [Link]) -> List<Int>? {
  claim if result is some(times) { is_no_later(floors, times) and respects(times, links) }
  claim if result is some(times) { is_lower_bound(times, floors, links) }

  // This is the Bellman-Ford algorithm. A chain of links with no cycle takes at most a pass for
  // each.
  var times = copy floors
  for _ in 0..floors.size + 1 {
    var is_settled = true
    for link in links {
      if times[link.to] < times[link.from] + link.lag {
        times[link.to] = times[link.from] + link.lag
        is_settled = false
      }
    }

    if is_settled { return times }
  }

  none
}

pub spec fn is_lower_bound(times: [Int], floors: [Int], links: [Link]) -> Bool {
  every others: List<Int> {
    if is_no_later(floors, others) and respects(others, links) { is_no_later(times, others) }
  }
}

// Returns the latest times that respect the links and are no later than their ceilings, or none if
// the links contradict each other.
pub fn latest(ceilings: [Int], links: [Link]) -> List<Int>? {
  claim if result is some(times) { is_no_later(times, ceilings) and respects(times, links) }

  // With time running backward, the latest are the earliest.
  mirrored = links.reversed().map(link => Link { from: link.to, to: link.from, lag: link.lag })
  backward = try earliest(ceilings.map(time => -time), mirrored)
  backward.map(time => -time)
}

// Returns how much later each time can be, while all the others stay where they are.
pub fn free_slacks(times: [Int], ceilings: [Int], links: [Link]) -> List<Int> {
  claim result.size == times.size and every i, slack in result { times[i] + slack <= ceilings[i] }
  claim every link in links {
    times[link.from] + result[link.from] + link.lag <= times[link.to]
  }

  var slacks = List.filled_by(times.size, i => ceilings[i] - times[i])
  for link in links {
    slacks[link.from] = min(slacks[link.from], times[link.to] - times[link.from] - link.lag)
  }

  slacks
}

// Every time can slip by the same delay, as long as each stops at its latest.
pub proof fn slipping_respects_links(early: [Int], late: [Int], links: [Link], delay: Size) {
  require respects(early, links), respects(late, links)

  claim every link in links {
    min(early[link.from] + delay, late[link.from]) + link.lag
      <= min(early[link.to] + delay, late[link.to])
  }
}
