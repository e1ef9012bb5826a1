import test_tabs { css }
import ./playing { open_trial, pair_everyone, propose }

with test_tabs

test "the King gloats over a blunder, and sulks over a witness" {
  tab = open_trial(9)
  expect tab.texts(css(".heckler q")) == ["No more games. You’ll hear whatever tells you least."]
  pair_everyone(tab)
  propose(tab, "Iris")
  expect tab.texts(css(".heckler q")) == ["Ha! And what if the purple ones were mine?"]
  propose(tab, "Elm")
  expect tab.texts(css(".heckler q")) == ["Bah! Even I can’t make a double of Elm."]
}
