// When Start over asks first, and what comes of each answer.
import test_tabs { BrowserTab, css, wait }
import ./playing {
  ask_witness, called, flawless_game, hear, open_as_king, open_trial, play_out, record, sticks,
  type_keys, ways,
}

with test_tabs

fn is_asking(tab: BrowserTab) -> Bool { tab.is_visible("Start this trial over?") }

fn after_three_hearings() -> BrowserTab {
  tab = open_trial(15)
  hear(tab, "Almond", "Bamboo")
  hear(tab, "Cassia", "Date")
  hear(tab, "Elm", "Fig")
  tab
}

test "a game of three hearings outlasts keys, Escape and a reload, until it's discarded" {
  tab = after_three_hearings()
  tab.click("Start over")
  expect is_asking(tab) and tab.is_visible("3 hearings would be lost.")
  expect tab.is_focused("Keep playing")
  type_keys(tab, "gh")
  tab.press("escape")
  expect not is_asking(tab) and called(tab) == [] and tab.count(css(".speaking")) == 0
  expect record(tab).size == 3 and sticks(tab) == "17 of 20 incense sticks left"

  tab.click("Start over")
  tab.reload()
  expect not is_asking(tab) and record(tab).size == 3

  tab.click("Start over")
  tab.click("Discard the game")
  for _ in 0..2 {
    expect record(tab) == [] and sticks(tab) == "20 of 20 incense sticks left"
    expect not is_asking(tab) and ways(tab) == "16,383"
    tab.reload()
  }
}

test "Start over discards two hearings at once, but a third counts while it's still on stage" {
  tab = open_trial(15)
  play_out(tab, "abcd")
  tab.click("Start over")
  expect not is_asking(tab) and record(tab) == []

  type_keys(tab, "abcdef")
  expect record(tab).size == 2
  tab.click("Start over")
  expect tab.is_visible("3 hearings would be lost.")
  tab.click("Keep playing")
  expect not is_asking(tab) and record(tab).size == 3
}

test "Start over asks the King before it discards three hearings" {
  tab = open_as_king(15, replies: ["Both vouch", "Both vouch", "Both vouch"])
  tab.click("Start over")
  expect is_asking(tab) and tab.is_visible("3 hearings would be lost.")
  tab.click("Discard the game")
  expect record(tab) == [] and tab.is_visible("Trial 7 · You are the King")
}

test "Start over doesn't ask if the hearing on stage sorts the troop" {
  tab = open_trial(9)
  type_keys(tab, flawless_game)
  expect tab.count(css(".speech")) == 2
  tab.click("Start over")
  expect not is_asking(tab) and record(tab) == []
  expect tab.count(css("[role=tab][aria-selected=true] .won")) == 3
}

test "a double click on Start over leaves the question open, and the troop out of reach" {
  set_time_limit(120s)
  tab = after_three_hearings()
  (width, height) = each((1280, 800), (360, 640), (660, 200))
  tab.resize(width, height)
  _ = tab.bounding_box("Start over")
  tab.double_click("Start over")
  expect is_asking(tab) and tab.is_focused("Keep playing")
  type_keys(tab, "gh")
  tab.press("enter")
  expect not is_asking(tab) and tab.count(css(".speaking")) == 0 and record(tab).size == 3
}

test "a click beside the question neither answers it nor lets a key through" {
  tab = after_three_hearings()
  tab.click("Start over")
  tab.point_at(css("dialog"), -20.0, -20.0)
  tab.pointer_down()
  tab.pointer_up()
  type_keys(tab, "gh")
  expect is_asking(tab)
  tab.press("escape")
  expect tab.count(css(".speaking")) == 0 and record(tab).size == 3
}

test "the question is withdrawn when another tab carries the game on" {
  (one, other) = (after_three_hearings(), open_trial(15))
  one.click("Start over")
  other.click("9 monkeys")
  hear(other, "Almond", "Bamboo")
  expect is_asking(one)

  other.click("15 monkeys")
  hear(other, "Ginger", "Hazel")
  expect not is_asking(one) and record(one).size == 4
  one.click("Start over")
  expect one.is_visible("4 hearings would be lost.")
}

test "Start over asks about a game that couldn't be saved" {
  tab = open_trial(15)
  hear(tab, "Almond", "Bamboo")
  tab.set_storage_full(true)
  type_keys(tab, "cdefgh")
  tab.click("Start over")
  expect tab.is_visible("4 hearings would be lost.")
  tab.click("Keep playing")
  expect record(tab).size == 4
}

test "Start over asks from the third hearing until the troop is sorted, and Play again never does" {
  set_time_limit(120s)
  tab = open_trial(9)
  type_keys(tab, "abcd")
  for done, keys in ["ef", "gh", "ewa", "b", "c", "d", "g", "h"] {
    type_keys(tab, keys)
    tab.click("Start over")
    expect tab.is_visible("{done + 3} hearings would be lost.")
    tab.click("Keep playing")
  }

  ask_witness(tab, "Iris")
  wait(2s)
  tab.click(each("Start over", "Play again"))
  expect not is_asking(tab) and record(tab) == []
}
