import ./helpers { heard, pair, played, quarrel, vouch }

test "nobody is marked trustworthy until a witness is named, and then all who are proved" {
  var game = played(5, [vouch(0, 1), vouch(1, 2)])
  expect game.marked(:trustworthy) == []
  expect game.name_witness(1) == :accepted
  expect game.marked(:trustworthy) == [0, 1, 2] and game.marked(:unknown) == [3, 4]
}

test "a double is exposed without a witness" {
  expect played(5, [heard(0, 4, :first_accuses)]).marked(:exposed) == [4]
}

test "a witness who might be a double is refused, and the King shows how" {
  var game = played(5, [vouch(0, 1)])
  expect game.name_witness(0) == :refused(Assignment { doubles: 0b00011 })
  expect game.witness is none and game.blunders == 1
}

test "the troop is sorted once the last monkey is marked" {
  var game = played(3, [quarrel(0, 1)])
  expect game.name_witness(2) == :accepted and not game.is_sorted()
  expect game.hear(vouch(2, 0)) and game.is_sorted()
  expect game.marked(:trustworthy) == [0, 2] and game.marked(:exposed) == [1]
  expect not game.may_call(pair(2, 1))
}

test "a single assignment still needs a witness to be named" {
  game = played(3, [vouch(0, 1)])
  expect game.evidence.remaining.size == 1 and not game.is_sorted()
}

test "a repeat, a stranger and an impossible reply are all refused" {
  var game = played(5, [vouch(0, 1), vouch(1, 2)])
  expect not game.hear(vouch(1, 0))
  expect not game.hear(vouch(0, 5))
  expect not game.hear(quarrel(0, 2))
  expect game.evidence.hearings.size == 2
}

fn needed(size: TroopSize, hearings: [Hearing], witness: Monkey) -> Int {
  var game = played(size, hearings)
  expect game.name_witness(witness) == :accepted
  game.doubles_needed(witness)
}

test "the doubles that a witness would need are counted past the limit, up to the whole troop" {
  expect needed(3, [quarrel(0, 1)], 2) == 2
  expect needed(3, [vouch(0, 1), heard(0, 2, :first_accuses)], 0) == 3

  // That's its band of four, and one of the quarrel.
  expect needed(7, [vouch(0, 1), vouch(1, 2), vouch(2, 3), quarrel(4, 5)], 3) == 5

  // If the band were doubles, the one who quarreled with it needn't be.
  expect needed(7, [vouch(0, 1), vouch(1, 2), vouch(2, 3), quarrel(3, 4)], 0) == 4
}
