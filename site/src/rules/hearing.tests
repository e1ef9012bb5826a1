fn replies_that_fit(doubles: u16) -> List<Reply> {
  pair = Pair { first: 0, second: 1 }
  Reply.all.filter(reply => Hearing { pair, reply }.fits(Assignment { doubles }))
}

test "two real monkeys can only vouch for each other" {
  expect replies_that_fit(0b100) == [:both_vouch]
}

test "a real monkey always accuses a double, who may answer either way" {
  expect replies_that_fit(0b010) == [:both_accuse, :first_accuses]
  expect replies_that_fit(0b001) == [:both_accuse, :second_accuses]
}

test "two doubles may say anything" { expect replies_that_fit(0b011) == Reply.all }
