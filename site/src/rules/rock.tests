test "a blend's grade is weighted by tonnage" {
  blend = Rock.at_grade(900, 100).plus(Rock.at_grade(100, 500))

  // The plain average of 1.00 and 5.00 would be 3.00.
  expect blend.grade() == 140
}

test "a grade is rounded to the nearest hundredth, and a half goes up" {
  expect Rock { tonnes: 3, gold: 100 }.grade() == 33
  expect Rock { tonnes: 3, gold: 200 }.grade() == 67
  expect Rock { tonnes: 2, gold: 101 }.grade() == 51
}

test "no rock has no grade" { expect Rock {}.grade() is none }

test "shares that don't come out even still add up" {
  expect share_out(100, [1, 1, 1]) == [33, 34, 33]
  expect share_out(675, [0, 20, 5]) == [0, 540, 135]
  expect share_out(0, [3, 4]) == [0, 0]
}

test "rounding favours neither the first share nor the last" {
  expect share_out(10, [29, 71]) == [3, 7] and share_out(10, [71, 29]) == [7, 3]
}
