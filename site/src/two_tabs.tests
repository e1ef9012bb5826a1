// Two tabs that are both awake. A tab that has missed the other's moves is in asleep.tests.
import test_tabs { css, wait }
import ./playing {
  called, follow_advice, hear, open_riddle, open_trial, peaches_on_tabs, propose, record, report,
  type_keys, ways,
}

with test_tabs

test "two tabs carry on the same game, and neither loses the other's moves" {
  (one, other) = (open_trial(9), open_trial(9))
  one.click("Almond")
  one.click("Bamboo")
  other.click("Cassia")
  other.click("Date")
  wait(3s)
  hear(one, "Elm", "Fig")
  expect record(one).size == 3 and record(other) == record(one)
  other.reload()
  expect record(other) == record(one)
}

test "a game in another tab doesn't disturb this one" {
  (one, other) = (open_trial(9), open_trial(15))
  one.click("Almond")
  one.click("Bamboo")
  for name in ["Cassia", "Date", "Elm"] { other.click(name) }

  expect one.count(css(".speech")) == 2
  wait(3s)
  expect called(other) == ["Elm"] and report(one).starts_with("Almond and Bamboo accuse")
  one.click("15 monkeys")
  expect record(one) == ["Cassia and Date accuse each other"]
}

test "two tabs carry on the same riddle, while a third plays a trial" {
  (one, other) = (open_riddle(:two_bands_and_a_quarrel), open_riddle(:two_bands_and_a_quarrel))
  third = open_trial(9)
  type_keys(one, "gh")
  type_keys(third, "ab")
  type_keys(other, "ai")
  wait(3s)
  expect ways(one) == "21" and record(other) == record(one) and record(third).size == 1
  propose(one, "Bamboo")
  expect other.is_visible("Solved in 2 hearings") and other.count(css("[role=tab] .won")) == 3
}

test "two tabs fill the same basket" {
  (one, other) = (open_trial(3), open_trial(5))
  follow_advice(one)
  follow_advice(other)
  expect peaches_on_tabs(one) == [2, 2, 0, 0, 0, 0, 0]
}
