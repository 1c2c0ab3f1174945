// Solves a simple temporal network: some times, and the least gaps between them.

// Time number `to` is at least `lag` ticks after time number `from`. The lag may be negative.
pub data Link { from: Size, to: Size, lag: Int }

pub spec fn respects(times: [Int], links: [Link]) -> Bool {
  every link in links {
    link.from < times.size
      and link.to < times.size
      and times[link.from] + link.lag <= times[link.to]
  }
}

pub spec fn is_no_later(times: [Int], others: [Int]) -> Bool {
  times.size == others.size and every i, time in times { time <= others[i] }
}

// Returns the earliest times that respect the links and are no earlier than their floors, or none
// if the links contradict each other.
pub fn earliest(floors: [Int], links: [Link]) -> List<Int>? {
  claim if result is some(times) { is_no_later(floors, times) and respects(times, links) }
  claim if result is some(times) { is_lower_bound(times, floors, links) }

  // This is the Bellman-Ford algorithm. A chain of links with no cycle takes at most a pass for
  // each.
  var times = copy floors
  for _ in 0..floors.size + 1 {
    invariant is_no_later(floors, times) and is_lower_bound(times, floors, links)

    var is_settled = true
    for i, link in links {
      invariant is_no_later(floors, times) and is_lower_bound(times, floors, links)
      invariant if is_settled { respects(times, links[..i]) }

      if times[link.to] < times[link.from] + link.lag {
        times[link.to] = times[link.from] + link.lag
        is_settled = false
      }
    }

    if is_settled { return times }
  }

  none
}

pub spec fn is_lower_bound(times: [Int], floors: [Int], links: [Link]) -> Bool {
  every others: List<Int> {
    if is_no_later(floors, others) and respects(others, links) { is_no_later(times, others) }
  }
}
