import ../bench/actions { holder, job }

// The goal is every job whose name begins with "do".
fn pieces(take actions: List<Action>) -> List<Text> {
  goal = actions.filter(each => each.name.starts_with("do")).map(each => "{each.name} done")
  Split.new(Problem { actions, goal }).groups.flat_map(
    group => group.pieces.map(piece => group.actions_in(piece).map(each => each.name).join(", "))
  )
}

test "each piece has the steps that lead up to it" {
  actions: List<Action> = [
    job("unlock", 1),
    job("do a", 1, ["heat done"]),
    job("heat", 1, ["unlock done"]),
    job("do b", 1, ["unlock done"]),
    job("do c", 1, ["do b done"]),
  ]

  expect pieces(actions) == ["unlock, do a, heat", "unlock, do b, do c"]
}

test "a fact that an action removes keeps its users in one piece" {
  actions = [holder("hold", 9, "open"), job("do a", 1, ["open"]), job("do b", 1, ["open"])]
  expect pieces(actions) == ["hold, do a, do b"]
}
