import test_tabs { BrowserTab, css, open_tab, wait }
import ./playing {
  begin_last_hearing, follow_advice, hear, marked, open_trial, pair_everyone, propose,
  sort_the_rest,
}

with test_tabs

fn missed(tab: BrowserTab) -> List<Text> { tab.texts(css(".outcome .missed")) }

fn peaches_on_tabs(tab: BrowserTab) -> List<Int> {
  List.filled_by(7, i => tab.count(css("[role=tab]:nth-child({i + 1}) .won")))
}

test "a flawless trial wins three peaches, which outlast a reload" {
  tab = open_trial(9)
  pair_everyone(tab)
  sort_the_rest(tab)
  expect tab.is_visible("Sorted in 11 hearings")

  // Either verdict on Iris leaves one assignment, and in a tie the King has the pair vouch.
  expect marked(tab, "exposed") == ["Almond", "Cassia", "Ginger"]
  expect marked(tab, "trustworthy") == ["Bamboo", "Date", "Elm", "Fig", "Hazel", "Iris"]
  expect tab.count(css(".outcome .won")) == 3 and missed(tab) == []

  tab.reload()
  expect peaches_on_tabs(tab) == [0, 0, 0, 3, 0, 0, 0]
  tab.click("9 monkeys")
  expect tab.texts(css(".best")) == ["Your best: 3 peaches, 11 hearings"]
  tab.click("Be the King")
  expect tab.texts(css(".best")) == []
}

test "a wasted hearing and a blunder each cost a peach, until the trial is played again" {
  tab = open_trial(9)
  pair_everyone(tab)
  propose(tab, "Iris")
  hear(tab, "Almond", "Cassia")
  sort_the_rest(tab)
  expect tab.is_visible("1 hearing past the last stick")
  expect missed(tab) == ["Missed: Made the incense last", "Missed: Had no blunder or advice"]
  expect peaches_on_tabs(tab)[3] == 1

  tab.click("Play again")
  expect tab.count(css(".outcome")) == 0 and marked(tab, "unknown").size == 9
  pair_everyone(tab)
  sort_the_rest(tab)
  expect peaches_on_tabs(tab)[3] == 3
}

test "starting over after the last verdicts are spoken keeps the peaches" {
  tab = open_trial(9)
  pair_everyone(tab)
  begin_last_hearing(tab)
  wait(2s)
  tab.click("Start over")
  expect peaches_on_tabs(tab)[3] == 3 and marked(tab, "unknown").size == 9
}

test "whatever is pressed during the last hearing, the peaches are won" {
  control = each(
    "Start over",
    "How to play",
    "Be the judge",
    "Be the King",
    "3 monkeys",
    "9 monkeys",
    "Ask the Old Gibbon",
    "Fig is your witness",
    "Almond",
    "Elm",
    "Fig",
    "Iris",
  )

  tab = open_trial(9)
  pair_everyone(tab)
  begin_last_hearing(tab)
  expect peaches_on_tabs(tab)[3] == 0
  tab.press_in(control, "enter")
  wait(3s)
  expect tab.count(css("[role=tab] .won")) == 3
}

test "a reload during the last hearing keeps the peaches" {
  tab = open_trial(9)
  pair_everyone(tab)
  begin_last_hearing(tab)
  tab.reload()
  expect peaches_on_tabs(tab)[3] == 3
}

test "the next trial is a press away, and the page reopens at the first that's unsolved" {
  tab = open_tab("/")
  follow_advice(tab)
  expect missed(tab) == ["Missed: Had no blunder or advice"] and tab.is_focused("Next trial")
  tab.click("Next trial")
  expect tab.is_visible("Mischief in the Orchard")
  tab.reload()
  expect tab.is_visible("Mischief in the Orchard") and peaches_on_tabs(tab)[0] == 2
}

test "two tabs fill the same basket" {
  (one, other) = (open_trial(3), open_trial(5))
  follow_advice(one)
  follow_advice(other)
  expect peaches_on_tabs(one) == [2, 2, 0, 0, 0, 0, 0]
}

test "a damaged save is ignored" {
  tab = open_tab("/")
  tab.store(:local, "peaches", `{"trials":{"waterfall":{"peaches":9,"hearings":-1}}}`)
  tab.reload()
  expect tab.is_visible("Three at the Waterfall") and peaches_on_tabs(tab)[0] == 0
}

test "the arrow keys pass a solved trial without losing their place" {
  tab = open_tab("/")
  follow_advice(tab)
  tab.click("5 monkeys")
  tab.press_in("5 monkeys", "left")
  expect tab.is_visible("Next trial") and tab.is_focused("3 monkeys")
}
