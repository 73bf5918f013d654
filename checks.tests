test "a parent has to be later and darker, and the last region has to be its own" {
  expect nests([2, 2, 2], [9, 5, 4]) and nests([0], [7])
  expect not nests([2, 2, 2], [9, 4, 4])
  expect not nests([2, 0, 2], [5, 9, 4])
  expect not nests([3, 2, 2], [9, 5, 4])
  expect not nests([2, 2, 1], [9, 5, 4])
  expect not nests([], [])
}

test "the check of a tile refuses a pixel without a region" {
  expect all_below([0, 2, 1], 3) and not all_below([0, 3, 1], 3)
}
