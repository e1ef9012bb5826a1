import ./rules/helpers { pair, played, quarrel, vouch }

test "a refusal names the one double, or all of them" {
  game = played(5, [quarrel(0, 1)])
  expect report(:refused(1, Assignment { doubles: 0b00010 }), game)
    .ends_with("with Bamboo as the double.")
  expect report(:refused(4, Assignment { doubles: 0b10001 }), game)
    .ends_with("with Almond and Elm as the doubles.")
}

test "the Old Gibbon admits it when the bands that he matches aren't equal" {
  game = played(9, [vouch(0, 1), vouch(1, 2), vouch(3, 4)])
  expect report(:advised(:match_bands(pair(0, 3))), game)
    == "“Call Almond and Date. Their bands aren’t equal, but they’re the best match that’s left.”"
}
