test "three monkeys hide exactly one double" {
  expect assignments(3).map(assignment => assignment.doubles) == [0b001, 0b010, 0b100]
}

test "a tie isn't a majority" {
  expect not Assignment { doubles: 0b0011 }.is_allowed(4)
  expect Assignment { doubles: 0b00011 }.is_allowed(5)
  expect most_doubles(4) == 1 and most_doubles(5) == 2 and most_doubles(15) == 7
}

test "a double has to be in the troop" { expect not Assignment { doubles: 0b1000 }.is_allowed(3) }

test "the numbers of assignments are sums of binomials" {
  expect assignments(5).size == 5 + 10
  expect assignments(6).size == 6 + 15
  expect assignments(15).size == 16_383
}
