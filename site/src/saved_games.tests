// What comes back after a reload, and what happens when a save is old, damaged or can't be made.
import test_tabs { css, open_blank_tab, open_tab }
import ./playing {
  best, called, expect_score, flawless_game, hear, king_says, marked, open_as_king, open_riddle,
  open_trial, pair_everyone, play_out, propose, record, report, title, type_keys, ways,
}

with test_tabs

test "a trial outlasts a reload, with its witness and its lost peach" {
  tab = open_trial(9)
  pair_everyone(tab)
  propose(tab, "Iris")
  propose(tab, "Fig")
  tab.reload()
  expect record(tab).size == 4 and not tab.is_visible("costs a peach")
  expect marked(tab, "trustworthy") == ["Elm", "Fig"] and called(tab) == ["Fig"]
}

test "a reload forgets neither advice nor a fresh start" {
  tab = open_trial(9)
  tab.click("Ask the Old Gibbon")
  tab.reload()
  expect tab.is_visible("The Dragon’s Palace") and not tab.is_visible("costs a peach")
  tab.click("Start over")
  tab.reload()
  expect tab.is_visible("The Dragon’s Palace") and tab.is_visible("costs a peach")
}

test "trials still wait for the player when nothing can be saved" {
  tab = open_trial(9)
  tab.set_storage_full(true)
  hear(tab, "Almond", "Bamboo")
  tab.click("15 monkeys")
  hear(tab, "Cassia", "Date")
  tab.click("9 monkeys")
  expect record(tab) == ["Almond and Bamboo accuse each other"]
  expect tab.is_visible("Your changes couldn't be saved on this device.")
}

test "a saved witness who isn't proved gets no halo, and costs no other game" {
  tab = open_trial(15)
  hear(tab, "Cassia", "Date")
  tab.click("9 monkeys")
  pair_everyone(tab)
  propose(tab, "Fig")
  text = tab.stored(:local, "trials") else ""
  tab.store(:local, "trials", text.replace(`"witness":5`, `"witness":8`))
  tab.reload()
  expect marked(tab, "unknown").size == 9 and record(tab) == []
  tab.click("15 monkeys")
  expect record(tab).size == 1
}

test "a witness is refused as usual when the saved count of blunders is the largest there can be" {
  tab = open_trial(15)
  hear(tab, "Almond", "Bamboo")
  propose(tab, "Almond")
  text = tab.stored(:local, "trials") else ""
  expect text.contains(`"blunders":1,`)
  tab.store(:local, "trials", text.replace(`"blunders":1,`, `"blunders":72057594037927936,`))
  tab.reload()
  propose(tab, "Almond")
  expect report(tab).starts_with("You can’t trust Almond yet.")

  // What's saved after that can still be read, and the peach is still lost.
  hear(tab, "Cassia", "Date")
  tab.reload()
  expect record(tab).size == 2 and not tab.is_visible("costs a peach")
}

test "a saved riddle whose given hearings were changed begins again" {
  tab = open_riddle(:two_bands_and_a_quarrel)
  hear(tab, "Ginger", "Hazel")
  text = tab.stored(:local, "trials") else ""
  tab.store(:local, "trials", text.replace("both_vouch", "both_accuse"))
  tab.reload()
  expect title(tab) == "Two Bands and a Quarrel" and ways(tab) == "63"
}

test "saved games that can't be read are all ignored, but the scores stay" {
  tab = open_trial(9)
  play_out(tab, flawless_game)
  tab.click("15 monkeys")
  play_out(tab, "ab")
  tab.store(:local, "trials", "not a save")
  tab.reload()
  expect title(tab) == "Three at the Waterfall"
  tab.click("9 monkeys")
  expect ways(tab) == "255" and best(tab) == ["Your best: 3 peaches, 11 hearings"]
  tab.click("15 monkeys")
  expect ways(tab) == "16,383"
}

const saved_riddle: List<Text> = [
  `{"games":[],"riddles":[["let_them_quarrel",{"hearings":[`,
  `{"pair":{"first":1,"second":2},"reply":"both_accuse"},`,
  `{"pair":{"first":4,"second":5},"reply":"both_accuse"},`,
  `{"pair":{"first":0,"second":3},"reply":"both_vouch"}`,
  `],"blunders":0,"was_advised":false}]],"unfinished_riddle":"let_them_quarrel"}`,
]

test "a riddle and its score are saved as just this text, which another browser can take up" {
  first = open_riddle(:let_them_quarrel, browser: "first")
  play_out(first, "ad")
  expect first.stored(:local, "trials") == saved_riddle.join("")

  tab = open_blank_tab()
  tab.store(:local, "trials", saved_riddle.join(""))
  tab.visit("/")
  expect title(tab) == "Let Them Quarrel"
  expect_score(tab, "12", "0 of 1")
  type_keys(tab, "aw")
  expect king_says(tab) == "Bah! I was sure that this one would stump you."
  expect tab.stored(:local, "peaches")
    == `{"trials":{"let_them_quarrel":{"peaches":3,"hearings":1}}}`
}

const saved_trial: List<Text> = [
  `{"games":[[["king","palace"],{"hearings":[`,
  `{"pair":{"first":0,"second":1},"reply":"both_vouch"}`,
  `],"blunders":0,"was_advised":false}]],"riddles":[],"unfinished":["king","palace"]}`,
]

test "a trial is saved as just this text" {
  expect open_as_king(9, replies: ["Both vouch"]).stored(:local, "trials") == saved_trial.join("")
}

// The page saved these before it had riddles.
const earlier_peaches = `{"trials":{"palace":{"peaches":3,"hearings":11}}}`

const earlier_trials: List<Text> = [
  `{"games":[[["judge","palace"],{"hearings":[`,
  `{"pair":{"first":0,"second":1},"reply":"both_accuse"},`,
  `{"pair":{"first":2,"second":3},"reply":"both_accuse"},`,
  `{"pair":{"first":4,"second":5},"reply":"both_vouch"},`,
  `{"pair":{"first":6,"second":7},"reply":"both_accuse"},`,
  `{"pair":{"first":4,"second":0},"reply":"both_accuse"},`,
  `{"pair":{"first":4,"second":1},"reply":"both_vouch"},`,
  `{"pair":{"first":4,"second":2},"reply":"both_accuse"},`,
  `{"pair":{"first":4,"second":3},"reply":"both_vouch"},`,
  `{"pair":{"first":4,"second":6},"reply":"both_accuse"},`,
  `{"pair":{"first":4,"second":7},"reply":"both_vouch"},`,
  `{"pair":{"first":4,"second":8},"reply":"both_vouch"}`,
  `],"witness":4,"blunders":0,"was_advised":false}],[["judge","heaven"],{"hearings":[`,
  `{"pair":{"first":0,"second":1},"reply":"both_accuse"}`,
  `],"blunders":0,"was_advised":false}]],"unfinished":["judge","heaven"]}`,
]

test "peaches and games from before the riddles are kept, and a riddle alters neither" {
  tab = open_tab("/")
  tab.store(:local, "muted", "true")
  tab.store(:local, "peaches", earlier_peaches)
  tab.store(:local, "trials", earlier_trials.join(""))
  tab.reload()
  expect title(tab) == "Havoc in Heaven" and record(tab) == ["Almond and Bamboo accuse each other"]

  tab.click("Riddles")
  propose(tab, "Cassia")
  expect tab.is_visible("Solved from the record alone")
  tab.reload()
  tab.click("15 monkeys")
  expect record(tab) == ["Almond and Bamboo accuse each other"]
  tab.click("9 monkeys")
  expect tab.is_visible("Sorted in 11 hearings") and tab.count(css("[role=tab] .won")) == 3
  expect tab.is_visible("Your best: 3 peaches, 11 hearings")

  tab.click("Start over")
  type_keys(tab, "abcdefghew")
  expect report(tab).starts_with("If Elm were a double, the verdicts would need at least 5 doubles")
  play_out(tab, "a")
  expect report(tab).starts_with("Elm and Almond accuse each other, so Almond is a double.")
  play_out(tab, "b")
  expect report(tab).starts_with("Elm and Bamboo vouch for each other, so Bamboo is real.")
}
