import test_tabs
import ./playing { king_says, open_riddle, open_trial, pair_everyone, play_out, propose, type_keys }

with test_tabs

test "the King gloats over a blunder, and sulks over a witness" {
  tab = open_trial(9)
  expect king_says(tab) == "No more games. You’ll hear whatever tells you least."
  pair_everyone(tab)
  propose(tab, "Iris")
  expect king_says(tab) == "Ha! And what if the purple ones were mine?"
  propose(tab, "Elm")
  expect king_says(tab) == "Bah! Even I can’t make a double of Elm."
}

test "the King remarks on a quarrel, a repeated pair, advice and taking back" {
  tab = open_trial(9)
  play_out(tab, "ab")
  expect king_says(tab) == "I do love a good quarrel."
  type_keys(tab, "ba")
  expect king_says(tab) == "Again? They’ll only say the same."
  tab.click("Ask the Old Gibbon")
  expect king_says(tab) == "Who asked that old fossil?"
  type_keys(tab, "u")
  expect king_says(tab) == "Second thoughts? I have those too."
}

test "the King poses a riddle, taunts as in a trial, and admits that it's solved" {
  tab = open_riddle(:let_them_quarrel)
  expect king_says(tab) == "Riddle me this, and choose with care!"
  play_out(tab, "ad")
  expect king_says(tab) == "Such good friends! My hairs get along well, too."
  type_keys(tab, "aw")
  expect king_says(tab) == "Bah! I was sure that this one would stump you."
}
