test "the mean is rounded to two places, halves up, and is 0 with no sheets" {
  expect mean([5.5, 3.5, 2]) == 3.67
  expect mean([1, 0, 0]) == 0.33
  expect mean([0.01, 0]) == 0.01
  expect mean([0.05, 0]) == 0.03
  expect mean([]) == 0
}
