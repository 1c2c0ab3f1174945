// Lists the ticks at which each fact changes, so that testing one doesn't go through every event.

part of replaying

data History { initial: Set<Fact>, added: Ticks = Ticks {}, removed: Ticks = Ticks {} }

// Some ticks for each fact, in any order.
data Ticks { by_fact: Map<Fact, List<Int>> = Map() }

spec fn History.is_of(self, timeline: Timeline) -> Bool {
  (every fact: Fact { @initial.has(fact) == timeline.initial.has(fact) })
    and @lists(timeline.events)
}

spec fn History.lists(self, events: [Event]) -> Bool {
  (every event in events {
    (every fact in event.adds { @added.has(fact, event.at) })
      and every fact in event.removes { @removed.has(fact, event.at) }
  })
    and every fact: Fact {
      every tick: Int {
        (if @added.has(fact, tick) {
          any event in events { event.at == tick and event.adds.has(fact) }
        })
          and if @removed.has(fact, tick) {
            any event in events { event.at == tick and event.removes.has(fact) }
          }
      }
    }
}

spec fn Ticks.has(self, fact: Fact, tick: Int) -> Bool {
  @by_fact.get(fact) is some(ticks) and ticks.has(tick)
}

fn Timeline.history(self) -> History {
  claim result.is_of(self)

  var history = History { initial: Set.of(@initial) }
  for done, event in @events {
    invariant history.lists(@events[..done])

    history.added.note(event.adds, event.at)
    history.removed.note(event.removes, event.at)
  }

  history
}

fn Ticks.note(edit self, facts: [Fact], at: Int) {
  claim every fact: Fact {
    every tick: Int {
      @has(fact, tick) == ((old self).has(fact, tick) or (tick == at and facts.has(fact)))
    }
  }

  for fact in facts { @by_fact.get_or_insert(fact, []).push(at) }
}

// Whether the fact holds once the events at this tick have happened.
fn History.holds_after(self, fact: Fact, tick: Int) -> Bool {
  claim every timeline: Timeline {
    if @is_of(timeline) { result == timeline.is_true_after(fact, tick) }
  }

  last_removal = @removed.last_by(fact, tick)
  (last_removal < 0 and @initial.has(fact)) or @added.last_by(fact, tick) > last_removal
}

// Returns the fact's last tick that's no later than this one, or -1 if it has none.
fn Ticks.last_by(self, fact: Fact, tick: Int) -> Int {
  claim result == -1 or (0 <= result <= tick and @has(fact, result))
  claim every at: Int {
    if @has(fact, at) and at <= tick { at <= result }
  }

  var last = -1
  ticks = @by_fact.get(fact) else return last
  for done, at in ticks {
    invariant every seen in ticks[..done] { seen > tick or seen <= last }

    if last < at <= tick { last = at }
  }

  last
}
