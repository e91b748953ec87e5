import ./fixtures { join }

test "each fragment is led by the earliest one that its joins reach" {
  expect find_leaders([join(4, 6), join(2, 5), join(1, 6)], 7) == [0, 1, 2, 3, 1, 2, 1]
  expect find_leaders([], 3) == [0, 1, 2]
}

test "a pair is the same either way round, and needs two fragments" {
  expect Pair.between(7, 3) == Pair { first: 3, second: 7 }
  expect Pair.between(3, 7) == Pair { first: 3, second: 7 }
  expect Pair.between(3, 3) is none
}
