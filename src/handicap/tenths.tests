test "a quotient goes to the nearest whole number" {
  expect rounded(24, 10) == 2
  expect rounded(26, 10) == 3
  expect rounded(-24, 10) == -2
  expect rounded(-26, 10) == -3
}

test "a half goes to the higher number, on both sides of 0" {
  expect rounded(25, 10) == 3
  expect rounded(-25, 10) == -2
  expect rounded(-5, 10) == 0
  expect scaled(0.5, 1, 2) == 0.3
  expect scaled(-0.5, 1, 2) == -0.2
}
