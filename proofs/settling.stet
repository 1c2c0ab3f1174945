// Proves that `earliest` makes enough passes.
//
// Take any solution, and see how far each time is behind it. As in Dijkstra's algorithm, the open
// time that's least behind can never move again, so each pass closes one more time.

part of network

spec fn after_pass(times: [Int], links: [Link]) -> [Int] {
  claim result.size == times.size

  link = links.last() else return times
  before = after_pass(times, links[..links.size - 1])
  if link.from >= times.size or link.to >= times.size { return before }
  if before[link.to] >= before[link.from] + link.lag { return before }
  before.with_item_at(link.to, before[link.from] + link.lag)
}

spec fn after_passes(times: [Int], links: [Link], count: Int) -> [Int] {
  claim result.size == times.size

  if count <= 0 { times } else { after_pass(after_passes(times, links, count - 1), links) }
}

// No link from a closed time is broken, and no open time is less behind than a closed one.
spec fn may_close(closed: [Bool], times: [Int], links: [Link], solution: [Int]) -> Bool {
  closed.size == times.size == solution.size
    and respects(solution, links)
    and (every link in links {
      if closed[link.from] { times[link.from] + link.lag <= times[link.to] }
    })
    and every i in 0..times.size {
      every j in 0..times.size {
        if closed[i] and not closed[j] { solution[i] - times[i] <= solution[j] - times[j] }
      }
    }
}

// Returns the open time that's least behind, of the first `count`, or -1 if they're all closed.
spec fn next_to_close(closed: [Bool], times: [Int], solution: [Int], count: Int) -> Int {
  require 0 <= count <= closed.size, closed.size == times.size, times.size == solution.size
  claim -1 <= result < count and (result == -1 or not closed[result])
  claim every i in 0..count {
    closed[i] or (result >= 0 and solution[result] - times[result] <= solution[i] - times[i])
  }

  if count == 0 { return -1 }
  last = count - 1
  best = next_to_close(closed, times, solution, last)
  if closed[last] { return best }
  if best >= 0 and solution[best] - times[best] <= solution[last] - times[last] {
    best
  } else {
    last
  }
}

proof fn one_pass(closed: [Bool], times: [Int], links: [Link], solution: [Int], next: Int) {
  require may_close(closed, times, links, solution), 0 <= next < times.size, not closed[next]
  require every i in 0..times.size {
    closed[i] or solution[next] - times[next] <= solution[i] - times[i]
  }

  claim every i, time in after_pass(times, links) {
    time >= times[i]
      and if closed[i] {
        time == times[i]
      } else {
        solution[next] - times[next] <= solution[i] - time
      }
  }

  claim every link in links {
    if link.from == next { times[next] + link.lag <= after_pass(times, links)[link.to] }
  }

  if links.size > 0 {
    one_pass(closed, times, links[..links.size - 1], solution, next)
  }
}

proof fn closes_the_rest(
  closed: [Bool],
  floors: [Int],
  links: [Link],
  solution: [Int],
  passes: Int,
) {
  require 0 <= passes <= floors.size,
    closed.count(is_closed => not is_closed) <= floors.size - passes
  require may_close(closed, after_passes(floors, links, passes), links, solution)
  claim respects(after_passes(floors, links, floors.size), links)
  decreases floors.size - passes

  times = after_passes(floors, links, passes)
  next = next_to_close(closed, times, solution, closed.size)
  if next >= 0 {
    one_pass(closed, times, links, solution, next)
    closes_the_rest(closed.with_item_at(next, true), floors, links, solution, passes + 1)
  } else if passes < floors.size {
    stays_settled(times, links)
    closes_the_rest(closed, floors, links, solution, passes + 1)
  }
}

proof fn stays_settled(times: [Int], links: [Link]) {
  require respects(times, links)
  claim after_pass(times, links) == times
}

proof fn settles_in_time(floors: [Int], links: [Link], solution: [Int]) {
  require solution.size == floors.size, respects(solution, links)
  claim respects(after_passes(floors, links, floors.size), links)

  closes_the_rest(floors.map(_ => false), floors, links, solution, 0)
}
