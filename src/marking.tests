test "the mean is rounded to two places, halves up, and is 0 with no sheets" {
  expect mean([5.5, 3.5, 2]) == 3.67
  expect mean([1, 0, 0]) == 0.33
  expect mean([0.01, 0]) == 0.01
  expect mean([0.05, 0]) == 0.03
  expect mean([]) == 0
}

test "another version has to beat a sheet's own, and give more than half" {
  expect better_version([1, 3], 1, 4) == 2
  expect better_version([1, 3], 1, 5) == 2
  expect better_version([1, 3], 1, 6) is none
  expect better_version([3, 3], each(1, 2), 4) is none
  expect better_version([4], 1, 4) is none
  expect better_version([0, 0], 2, 0) is none
}

test "the version that gives the most is named, and the lowest on a tie" {
  expect better_version([3, 0, 4, 4], 2, 4) == 3
  expect better_version([4, 0, 4], 2, 4) == 1
}
