import ./rules/helpers { pair, played, quarrel, vouch }

test "a refusal names the one double, or all of them" {
  game = played(5, [quarrel(0, 1)])
  expect report(:refused(1, Assignment { doubles: 0b00010 }), :trial(:judge, :orchard), game)
    .ends_with("with Bamboo as the double.")
  expect report(:refused(4, Assignment { doubles: 0b10001 }), :trial(:judge, :orchard), game)
    .ends_with("with Almond and Elm as the doubles.")
}

test "the Old Gibbon admits it when the bands that he matches aren't equal" {
  game = played(9, [vouch(0, 1), vouch(1, 2), vouch(3, 4)])
  expect report(:advised(:match_bands(pair(0, 3))), :trial(:judge, :palace), game)
    == "“Call Almond and Date. Their bands aren’t equal, but they’re the best match that’s left.”"
}

// What a lesson's words say of an assignment. A new wording needs its meaning here.
fn is_true(words: Str, hearing: Hearing, truth: Assignment) -> Bool {
  (first, second) = (hearing.pair.first, hearing.pair.second)
  doubles = [first, second].count(monkey => truth.kind_of(monkey) == :double)
  if words == "they’re both real or both doubles" { return doubles != 1 }
  if words == "at least one of them is a double" { return doubles >= 1 }
  for monkey in [first, second] {
    if words == "{name(monkey)} is a double either way" { return truth.kind_of(monkey) == :double }
    if words == "{name(monkey)} is a double" { return truth.kind_of(monkey) == :double }
    if words == "{name(monkey)} is real" { return truth.kind_of(monkey) == :real }
  }

  panic("the test doesn't know what “{words}” means")
}

test "the lesson of a hearing is true of just the assignments that fit it" (hearing: Hearing) {
  (first, second) = (u16(1) << hearing.pair.first, u16(1) << hearing.pair.second)
  for doubles in [0, first, second, first | second] {
    truth = Assignment { doubles }
    expect is_true(lesson(hearing, []), hearing, truth) == hearing.fits(truth)
  }
}

test "a hearing with a trusted monkey says truly what the other one is" (hearing: Hearing) {
  (first, second) = (hearing.pair.first, hearing.pair.second)
  for (trusted, other) in [(first, second), (second, first)] {
    words = lesson(hearing, [trusted])
    for doubles in [0, u16(1) << other] {
      truth = Assignment { doubles }
      if hearing.fits(truth) {
        expect words.starts_with("{name(other)} is ") and is_true(words, hearing, truth)
      }
    }
  }
}
