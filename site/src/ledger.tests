import test_tabs { css }
import ./playing { hear, open_trial, pair_everyone, record, ways }

with test_tabs

test "the ledger starts with every assignment and every stick" {
  tab = open_trial(15)
  expect tab.is_visible("Havoc in Heaven") and tab.is_visible("Trial 7 · The King is cunning")
  expect ways(tab) == "16,383" and tab.is_visible("20 of 20 incense sticks left")
  expect tab.count(css(".stick")) == 20 and record(tab) == []
}

test "each hearing burns a stick, rules out assignments and is written down" {
  tab = open_trial(9)
  expect ways(tab) == "255"
  pair_everyone(tab)

  // Each of three quarrels has one double, in 8 ways. The fourth double may be Iris, in 8 more, or
  // make both of one quarreling pair doubles, in 3 × 4 more.
  expect ways(tab) == "28"
  expect tab.is_visible("7 of 11 incense sticks left") and tab.count(css(".burned")) == 4
  expect record(tab) == [
    "Ginger and Hazel accuse each other",
    "Elm and Fig vouch for each other",
    "Cassia and Date accuse each other",
    "Almond and Bamboo accuse each other",
  ]

  expect tab.count(css(".record .both_accuse")) == 3
  expect tab.count(css(".record li:nth-child(2) .both_vouch")) == 1
}

test "a repeated pair burns no incense" {
  tab = open_trial(9)
  hear(tab, "Almond", "Bamboo")
  hear(tab, "Bamboo", "Almond")
  expect tab.is_visible("10 of 11 incense sticks left")
}

test "hearings are still counted after the incense is gone" {
  expect narration.incense_left(2, 2) == "0 of 2 incense sticks left"
  expect narration.incense_left(2, 3) == "1 hearing past the last stick"
}
