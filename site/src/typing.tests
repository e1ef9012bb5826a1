// Calling the next monkey without waiting for a hearing to end.
import test_tabs { css }
import ./playing { called, expect_score, open_trial, play_out, record, ways }

with test_tabs

test "a typed initial calls its monkey, even one who's still speaking" {
  tab = open_trial(9)
  play_out(tab, "abacde")
  expect record(tab).reversed() == [
    "Almond and Bamboo accuse each other",
    "Almond and Cassia accuse each other",
    "Date and Elm accuse each other",
  ]
  expect_score(tab, "62", "8 of 11")
  expect called(tab) == []
}

test "a click on a speaker only ends the hearing" {
  tab = open_trial(9)
  for name in ["Almond", "Bamboo", each("Almond", "Bamboo")] { tab.click(name) }

  expect ways(tab) == "157" and called(tab) == [] and tab.count(css(".speech")) == 0
}
