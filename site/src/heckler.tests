import test_tabs
import ./playing { king_says, open_trial, pair_everyone, propose }

with test_tabs

test "the King gloats over a blunder, and sulks over a witness" {
  tab = open_trial(9)
  expect king_says(tab) == "No more games. You’ll hear whatever tells you least."
  pair_everyone(tab)
  propose(tab, "Iris")
  expect king_says(tab) == "Ha! And what if the purple ones were mine?"
  propose(tab, "Elm")
  expect king_says(tab) == "Bah! Even I can’t make a double of Elm."
}
