import bitset { BitSet }

type Call = push(Rank, Bool) | pop | note_progress(Size)

// The search takes an empty frontier to mean that there's no plan.
test "every move gets one turn" (calls: List<Call>) {
  situation = Situation { facts: BitSet.new(), running: [], next_outside: 0 }
  var frontier = Frontier.new(), waiting = Set<Size>()
  for from, call in calls + List.filled(calls.size, Call.pop) {
    match call {
      :push(rank, is_promising) => {
        frontier.push(Move { from, event: 0 }, rank, is_promising)
        waiting.add(from)
      }
      :pop => if frontier.pop() is some(move) {
        expect waiting.has(move.from)
        waiting.swap_remove(move.from)
      } else {
        expect waiting.is_empty()
      }
      :note_progress(work) => _ = frontier.note_progress(situation, work)
    }
  }
}
