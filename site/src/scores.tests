// The peaches are won and saved, whatever interrupts the last hearing.
import test_tabs { css, open_tab, wait }
import ./playing {
  begin_last_hearing, flawless_game, marked, open_trial, pair_everyone, peaches_on_tabs, title,
  type_keys,
}

with test_tabs

test "starting over after the last verdicts are spoken keeps the peaches" {
  tab = open_trial(9)
  pair_everyone(tab)
  begin_last_hearing(tab)
  wait(2s)
  tab.click("Start over")
  expect peaches_on_tabs(tab)[3] == 3 and marked(tab, "unknown").size == 9
}

test "whatever is pressed during the last hearing, the peaches are won" {
  control = each(
    "Start over",
    "How to play",
    "Be the judge",
    "Be the King",
    "3 monkeys",
    "9 monkeys",
    "Ask the Old Gibbon",
    "Fig is your witness",
    "Almond",
    "Elm",
    "Fig",
    "Iris",
  )

  tab = open_trial(9)
  pair_everyone(tab)
  begin_last_hearing(tab)
  expect peaches_on_tabs(tab)[3] == 0
  tab.press_in(control, "enter")
  wait(3s)
  expect tab.count(css("[role=tab] .won")) == 3
}

test "a reload during the last hearing keeps the peaches" {
  tab = open_trial(9)
  pair_everyone(tab)
  begin_last_hearing(tab)
  tab.reload()
  expect peaches_on_tabs(tab)[3] == 3
}

test "a trial that was left during its last hearing has its peaches, wherever the page opens" {
  (one, other) = (open_trial(9), open_trial(15))
  type_keys(one, flawless_game)
  one.close()
  type_keys(other, "ab")
  other.reload()
  expect title(other) == "Havoc in Heaven" and other.count(css("[role=tab] .won")) == 3
}

test "a damaged save of the scores is ignored" {
  tab = open_tab("/")
  tab.store(:local, "peaches", `{"trials":{"waterfall":{"peaches":9,"hearings":-1}}}`)
  tab.reload()
  expect tab.is_visible("Three at the Waterfall") and peaches_on_tabs(tab)[0] == 0
}
