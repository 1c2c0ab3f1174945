// Solves a simple temporal network: some times, and the least gaps between them.

part proofs/settling

// Time number `to` is at least `lag` ticks after time number `from`. The lag may be negative.
pub data Link { from: Size, to: Size, lag: Int }

// Any list of times, even if they don't fit in an Int.
pub spec data Times { all: List<Int> }

pub spec fn respects(times: [Int], links: [Link]) -> Bool {
  every link in links {
    link.from < times.size
      and link.to < times.size
      and times[link.from] + link.lag <= times[link.to]
  }
}

pub spec fn is_no_later(times: [Int], others: [Int]) -> Bool {
  times.size == others.size and every i, time in times { time <= others[i] }
}

pub spec fn is_contradictory(links: [Link], count: Int) -> Bool {
  every times: Times { not (times.all.size == count and respects(times.all, links)) }
}

// Returns the earliest times that respect the links and are no earlier than their floors, or none
// if the links contradict each other.
pub fn earliest(floors: [Int], links: [Link]) -> List<Int>? {
  claim if result is some(times) { is_no_later(floors, times) and respects(times, links) }
  claim if result is some(times) { is_lower_bound(times, floors, links) }
  claim if result is none { is_contradictory(links, floors.size) }

  // This is the Bellman-Ford algorithm. A chain of links with no cycle takes at most a pass for
  // each.
  var times = copy floors
  for pass in 0..floors.size + 1 {
    invariant times == after_passes(floors, links, pass)
    invariant pass == 0 or not respects(after_passes(floors, links, pass - 1), links)

    spec before = times
    var is_settled = true
    for done, link in links {
      // This ties the loop to the passes that proofs/settling.stet counts.
      invariant times == after_pass(before, links[..done])
      invariant if respects(before, links) { is_settled }
      invariant if is_settled { times == before }

      if times[link.to] < times[link.from] + link.lag {
        times[link.to] = times[link.from] + link.lag
        is_settled = false
      }
    }

    if is_settled { return times }
  }

  prove every others: Times {
    if others.all.size == floors.size and respects(others.all, links) {
      respects(after_passes(floors, links, floors.size), links)
    }
  } by {
    settles_in_time(floors, links, others.all)
  }

  none
}

// Given links in order of time, lists the forward ones and then the backward ones in reverse. One
// of `earliest`'s passes can then carry a delay either way through a whole plan, and not just a
// step.
pub fn in_sweeps(links: [Link]) -> List<Link> {
  claim every link in links { result.has(link) }
  claim every link in result { links.has(link) }

  var swept = links.filter(link => link.from <= link.to)
  swept.append(links.filter(link => link.from > link.to).reversed())
  swept
}

pub spec fn is_lower_bound(times: [Int], floors: [Int], links: [Link]) -> Bool {
  every others: Times {
    if is_no_later(floors, others.all) and respects(others.all, links) {
      is_no_later(times, others.all)
    }
  }
}

pub spec fn is_upper_bound(times: [Int], ceilings: [Int], links: [Link]) -> Bool {
  every others: Times {
    if is_no_later(others.all, ceilings) and respects(others.all, links) {
      is_no_later(others.all, times)
    }
  }
}

// Returns the latest times that respect the links and are no later than their ceilings, or none if
// the links contradict each other.
pub fn latest(ceilings: [Int], links: [Link]) -> List<Int>? {
  claim if result is some(times) { is_no_later(times, ceilings) and respects(times, links) }
  claim if result is some(times) { is_upper_bound(times, ceilings, links) }
  claim if result is none { is_contradictory(links, ceilings.size) }

  // With time running backward, the latest are the earliest.
  mirrored =
    in_sweeps(links).reversed().map(link => Link { from: link.to, to: link.from, lag: link.lag })
  prove every others: Times {
    if respects(others.all, links) { respects(negated(others).all, mirrored) }
  }

  backward = try earliest(ceilings.map(time => -time), mirrored)
  backward.map(time => -time)
}

spec fn negated(times: Times) -> Times { Times { all: times.all.map(time => -time) } }

// Returns how much later each time can be, while all the others stay where they are.
pub fn free_slacks(times: [Int], ceilings: [Int], links: [Link]) -> List<Int> {
  claim result.size == times.size and every i, slack in result { times[i] + slack <= ceilings[i] }
  claim every link in links {
    times[link.from] + result[link.from] + link.lag <= times[link.to]
  }

  // One more tick would be too many.
  claim every i, slack in result {
    times[i] + slack == ceilings[i] or any link in links {
      link.from == i and times[i] + slack + link.lag == times[link.to]
    }
  }

  var slacks = List.filled_by(times.size, i => ceilings[i] - times[i])
  for link in links {
    slacks[link.from] = min(slacks[link.from], times[link.to] - times[link.from] - link.lag)
  }

  slacks
}

// Every time can slip by the same delay, as long as each stops at its latest.
pub proof fn slipping_respects_links(early: [Int], late: [Int], links: [Link], delay: Size) {
  require respects(early, links), respects(late, links)

  claim every link in links {
    min(early[link.from] + delay, late[link.from]) + link.lag
      <= min(early[link.to] + delay, late[link.to])
  }
}
