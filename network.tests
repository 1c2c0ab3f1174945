test "a delay passes along the links, even if they're listed backward" {
  links = [Link { from: 1, to: 2, lag: -1 }, Link { from: 0, to: 1, lag: 5 }]
  expect earliest([3, 0, 0], links) == [3, 8, 7]
}

test "a cycle is only a contradiction if its lags add up to more than 0" {
  there = Link { from: 0, to: 1, lag: 2 }
  expect earliest([0, 0], [there, Link { from: 1, to: 0, lag: -2 }]) == [0, 2]
  expect earliest([0, 0], [there, Link { from: 1, to: 0, lag: -1 }]) is none
}

test "a ceiling holds back the times before it, and free slack stops at the next time" {
  links = [Link { from: 0, to: 1, lag: 5 }, Link { from: 1, to: 2, lag: -1 }]
  expect latest([20, 20, 10], links) == [6, 11, 10]
  expect free_slacks([0, 7, 6], [20, 20, 10], links) == [2, 0, 4]
  expect latest([20, 20, 10], links + [Link { from: 2, to: 0, lag: -3 }]) is none
}
