import ./helpers { after, heard, pair, quarrel, vouch }

fn proved(evidence: Evidence, kind: Kind) -> List<Monkey> {
  troop.monkeys(evidence.size).filter(monkey => evidence.proves(monkey, kind))
}

test "nothing is known before the first hearing" (size: TroopSize) {
  evidence = Evidence(size)
  expect proved(evidence, :real) == [] and proved(evidence, :double) == []
}

test "a quarrel among three clears the monkey who stayed out of it" {
  evidence = after(3, [quarrel(0, 1)])
  expect evidence.remaining.size == 2
  expect proved(evidence, :real) == [2] and proved(evidence, :double) == []
}

test "two who vouch for each other may both be doubles, until they're too many" {
  expect proved(after(5, [vouch(0, 1)]), :real) == []
  expect proved(after(5, [vouch(0, 1), vouch(1, 2)]), :real) == [0, 1, 2]
}

test "a monkey who vouches for its accuser is a double" {
  expect proved(after(5, [heard(3, 1, :first_accuses)]), :double) == [1]
  expect proved(after(5, [heard(3, 1, :second_accuses)]), :double) == [3]
}

test "the doubles can't lie their way past the majority" {
  evidence = after(5, [quarrel(0, 1), quarrel(2, 3)])
  expect evidence.possible_replies(pair(4, 0)) == [:both_vouch, :both_accuse, :first_accuses]
  expect after(3, [vouch(0, 1)]).possible_replies(pair(0, 2)) == [:both_accuse, :first_accuses]
}

test "an earlier hearing is found in either order" {
  evidence = after(5, [quarrel(0, 1), vouch(1, 2)])
  expect evidence.hearing_of(pair(2, 1)) == vouch(1, 2)
  expect evidence.hearing_of(pair(0, 2)) is none
}
