test "a batch that's refused is halved in place, until a member is refused by itself" {
  var tried = List<Batch>()
  refused = try_by_halves(
    [[0, 1], [2, 3, 4, 5], [6]],
    _ => 1,
    batch => {
      tried.push(batch)
      not batch.has(4)
    },
  )

  expect refused == 4
  expect tried == [[0, 1], [2, 3, 4, 5], [2, 3], [4, 5], [4]]
}

test "a large member is soon by itself" {
  var tried = List<Batch>()
  refused = try_by_halves(
    [[0, 1, 2, 3]],
    index => if index == 0 { 10 } else { 1 },
    batch => {
      tried.push(batch)
      batch.size < 4
    },
  )

  expect refused is none
  expect tried == [[0, 1, 2, 3], [0], [1, 2, 3]]
}
