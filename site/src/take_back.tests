// Taking back the latest hearing, by the button or by U.
import test_tabs { BrowserTab, css, open_tab, wait }
import ./playing {
  called, expect_score, flawless_game, hear, instruction, marked, open_as_king, open_riddle,
  open_trial, peaches_on_card, play_out, propose, record, report, say, type_keys, ways,
}

with test_tabs

fn shows_price(tab: BrowserTab) -> Bool { tab.has_text(css(".take-back"), "costs a peach") }

test "each press takes back one hearing, and the peach stays lost after a reload" {
  tab = open_trial(9)
  play_out(tab, "abcd")
  expect_score(tab, "89", "9 of 11")
  expect shows_price(tab)
  tab.click("Take back")
  expect report(tab) == "The hearing of Cassia and Date is taken back."
  expect_score(tab, "157", "10 of 11")
  expect tab.count(css(".thread")) == 1 and record(tab) == ["Almond and Bamboo accuse each other"]
  expect tab.is_enabled("Take back") and not tab.is_visible("costs a peach")
  type_keys(tab, "u")
  expect_score(tab, "255", "11 of 11")
  expect tab.is_disabled("Take back")

  tab.reload()
  play_out(tab, flawless_game)
  expect tab.is_visible("Sorted in 11 hearings") and peaches_on_card(tab) == 2
  (screen, saved) = (tab.screen(), tab.stored(:local, "trials"))
  type_keys(tab, "u")
  expect tab.screen() == screen and tab.stored(:local, "trials") == saved
  expect tab.is_disabled("Take back")
}

test "a double click on Take back takes back two hearings, and a reload brings back neither" {
  tab = open_trial(9)
  play_out(tab, "abcdef")
  tab.double_click("Take back")
  expect report(tab) == "The hearing of Cassia and Date is taken back."
  for _ in 0..2 {
    expect_score(tab, "157", "10 of 11")
    expect record(tab) == ["Almond and Bamboo accuse each other"]
    expect not tab.is_visible("costs a peach")
    tab.reload()
  }
}

test "Take back costs nothing before the first hearing, or during the one that sorts the troop" {
  tab = open_trial(9)
  expect tab.is_disabled("Take back") and not shows_price(tab)
  type_keys(tab, "u{flawless_game}")
  expect tab.count(css(".speech")) == 2
  type_keys(tab, "u")
  expect tab.is_visible("Sorted in 11 hearings") and peaches_on_card(tab) == 3
  expect tab.count(css("[role=tab] .won")) == 3
}

test "taking back restores the marks, and the witness steps forward to carry on" {
  tab = open_trial(9)
  play_out(tab, "abcdefghewab")
  expect ways(tab) == "12" and marked(tab, "exposed") == ["Almond"]
  expect marked(tab, "trustworthy") == ["Bamboo", "Elm", "Fig"]
  type_keys(tab, "u")
  expect ways(tab) == "16" and marked(tab, "trustworthy") == ["Elm", "Fig"]
  type_keys(tab, "u")
  expect_score(tab, "28", "7 of 11")
  expect marked(tab, "exposed") == [] and called(tab) == ["Elm"]
  expect tab.is_visible("Elm is your witness")
  expect report(tab) == "The hearing of Elm and Almond is taken back."
  play_out(tab, "a")
  expect report(tab).starts_with("Elm and Almond accuse each other")
  expect_score(tab, "16", "6 of 11")
}

test "a witness who's no longer proved has to be named again, and the game outlasts a reload" {
  tab = open_trial(9)
  type_keys(tab, "abcdefghewu")
  expect report(tab)
    == "The hearing of Ginger and Hazel is taken back. Without it, Elm is no longer the witness."
  for _ in 0..2 {
    expect marked(tab, "trustworthy") == [] and called(tab) == [] and ways(tab) == "49"
    tab.reload()
  }

  type_keys(tab, "ew")
  expect report(tab).starts_with("You can’t trust Elm yet.")
  type_keys(tab, "ghew")
  expect marked(tab, "witness") == ["Elm"]
}

test "a hearing on stage is the one that's taken back, and a monkey who was waiting steps back" {
  tab = open_trial(9)
  type_keys(tab, "abcdef")
  expect tab.count(css(".speech")) == 2
  type_keys(tab, "u")
  for _ in 0..2 {
    expect_score(tab, "89", "9 of 11")
    expect marked(tab, "banded") == [] and marked(tab, "speaking") == []
    wait(3s)
  }

  type_keys(tab, "gu")
  expect called(tab) == []
  expect_score(tab, "157", "10 of 11")
}

test "Take back offers the first hearing, at its price, as soon as that's on stage" {
  tab = open_trial(9)
  type_keys(tab, "au")
  expect called(tab) == ["Almond"]
  type_keys(tab, "b")
  expect tab.is_enabled("Take back") and shows_price(tab)
  tab.click("Take back")
  expect_score(tab, "255", "11 of 11")
}

test "a riddle keeps its given hearings, and its card forgets the one that was taken back" {
  tab = open_riddle(:two_tangles)
  expect tab.is_disabled("Take back")
  hear(tab, "Bamboo", "Iris")
  expect_score(tab, "10", "0 of 1")
  type_keys(tab, "uu")
  expect_score(tab, "21", "1 of 1")
  expect record(tab).size == 7 and tab.count(css(".given li")) == 7
  hear(tab, "Cassia", "Iris")
  expect record(tab)[0] == "Cassia and Iris vouch for each other"
  propose(tab, "Date")
  type_keys(tab, "u")
  expect tab.is_visible("Solved in 1 hearing") and peaches_on_card(tab) == 2
  expect not tab.has_text(css("body"), "slipped")
}

test "taking back is free for the King, and the Old Gibbon calls that pair again" {
  tab = open_as_king(9, replies: ["Both accuse", "Both accuse"])
  expect ways(tab) == "89" and not shows_price(tab)
  tab.click("Take back")
  for _ in 0..2 {
    expect ways(tab) == "157" and instruction(tab) == "What do Cassia and Date say?"
    tab.reload()
  }

  say(tab, "Both vouch")
  expect_score(tab, "81", "9 of 11")
}

test "the Old Gibbon loses his witness when the hearing that proved it is taken back" {
  tab = open_as_king(5, replies: ["Both accuse", "Both accuse"])
  expect marked(tab, "witness") == ["Elm"]
  type_keys(tab, "u")
  expect marked(tab, "trustworthy") == [] and instruction(tab) == "What do Cassia and Date say?"
}

test "a King who varies chooses his reply anew once a hearing is taken back" {
  tab = open_trial(7)
  var said = Set<Text>()
  for _ in 0..20 {
    play_out(tab, "ab")
    said.add(record(tab).join(""))
    type_keys(tab, "u")
  }

  expect said.size == 2
}

test "taking back waits for Start over's question, and reaches another tab" {
  tab = open_trial(15)
  play_out(tab, "abcdef")
  other = open_tab("/")
  tab.click("Start over")
  type_keys(tab, "u")
  tab.click("Keep playing")
  expect ways(tab) == "3,894" and ways(other) == "3,894"
  type_keys(tab, "u")
  expect_score(tab, "6,576", "18 of 20")
  expect_score(other, "6,576", "18 of 20")
  tab.reload()
  expect_score(tab, "6,576", "18 of 20")
  tab.click("Start over")
  expect not tab.is_visible("Keep playing") and record(tab) == []
}

test "taking back still costs the peach when nothing can be saved" {
  tab = open_trial(9)
  play_out(tab, "ac")
  tab.set_storage_full(true)
  play_out(tab, "u{flawless_game}")
  expect tab.is_visible("Sorted in 11 hearings") and peaches_on_card(tab) == 2
}
