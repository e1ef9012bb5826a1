// Opening a riddle, playing it up to its card, and coming back to it.
import test_tabs { BrowserTab, css, open_tab }
import ./playing {
  called, chosen_part, follow_advice, hear, instruction, marked, open_as_king, open_riddle,
  open_trial, play_out, propose, record, report, sticks, tab_of, title, type_keys, ways,
}
import ./rules/riddles { Riddle }

with test_tabs

fn given(tab: BrowserTab) -> List<Text> { tab.texts(css(".record .given li")) }

test "the riddles are a third choice, and each choice comes back to where it was left" {
  tab = open_as_king(9)
  tab.click("Riddles")
  expect chosen_part(tab) == "Riddles" and title(tab) == "The Odd One Out"
  expect tab.count(css("[role=tab]")) == 14 and tab.is_visible("Ask the Old Gibbon")
  tab.click("8 Two Tangles")
  expect tab.is_visible("Riddle 8 · The King punishes mistakes")
  tab.click("Be the judge")
  expect chosen_part(tab) == "Be the judge" and title(tab) == "The Dragon’s Palace"
  tab.click("Riddles")
  expect title(tab) == "Two Tangles"
}

test "a riddle opens with its given hearings, and repeats one for free" {
  tab = open_riddle(:nothing_left_to_ask)
  expect report(tab)
    == "Nothing Left to Ask: prove one monkey real. Among these 9, there are from 1 to 4 doubles."
  expect instruction(tab) == "Pick a monkey who must be real."
  expect marked(tab, "exposed") == ["Hazel"] and marked(tab, "trustworthy") == []
  expect marked(tab, "banded") == ["Bamboo", "Cassia"] and tab.count(css(".thread")) == 5
  expect given(tab) == [
    "Ginger accuses Hazel, who vouches for Ginger",
    "Elm and Fig accuse each other",
    "Cassia and Date accuse each other",
    "Bamboo and Cassia vouch for each other",
    "Almond and Bamboo accuse each other",
  ]

  hear(tab, "Almond", "Bamboo")
  expect report(tab) == "You’ve heard those two already: Almond and Bamboo accuse each other."
  expect ways(tab) == "4" and record(tab) == given(tab)
  expect sticks(tab) == "The record is enough" and not tab.has_text(css("body"), "0 of 0")
}

test "a riddle ends when its witness is accepted, and nobody is heard after that" {
  tab = open_riddle(:nothing_left_to_ask)
  propose(tab, "Iris")
  expect report(tab).starts_with(
    "If Iris were a double, the verdicts would need at least 5 doubles, "
      + "and 9 monkeys can hide only 4."
  )

  expect marked(tab, "trustworthy") == ["Ginger", "Iris"]
  expect instruction(tab) == "The riddle is solved." and tab.is_disabled("Almond")
  type_keys(tab, "ae")
  expect called(tab) == [] and tab.count(css(".speaking")) == 0 and record(tab).size == 5
}

test "the judge's own hearings burn the sticks, and are kept apart in the record" {
  tab = open_riddle(:two_tangles)
  expect ways(tab) == "21" and sticks(tab) == "1 of 1 incense sticks left"
  hear(tab, "Cassia", "Iris")
  expect ways(tab) == "15" and sticks(tab) == "0 of 1 incense sticks left"
  expect marked(tab, "exposed") == ["Almond"] and marked(tab, "trustworthy") == []
  expect record(tab) == ["Cassia and Iris vouch for each other"] + given(tab)
  expect given(tab).size == 7 and tab.count(css(".burned")) == 1
  propose(tab, "Date")
  expect report(tab).contains("at least 7 doubles, and 11 monkeys can hide only 5.")
}

test "the Old Gibbon suggests a pair that keeps the win, until it's too late" {
  tab = open_riddle(:two_bands_and_a_quarrel)
  tab.click("Ask the Old Gibbon")
  expect marked(tab, "advised") == ["Ginger", "Hazel"]
  expect report(tab).starts_with("“Call Ginger and Hazel. Whatever they say, you can find")

  hear(tab, "Almond", "Ginger")
  expect ways(tab) == "34"
  expect report(tab)
    == "Almond and Ginger vouch for each other, so they’re both real or both doubles."
  tab.click("Ask the Old Gibbon")
  expect report(tab).starts_with("“It’s too late for the incense. Call Hazel and Iris. If they")
  expect marked(tab, "advised") == ["Hazel", "Iris"]
}

test "following him from the start wins two peaches at every riddle" {
  set_time_limit(120s)
  tab = open_riddle(:odd_one_out)
  for riddle in Riddle.all {
    tab.click(tab_of(riddle))
    expect title(tab) == riddle.title and tab.count(css(".member")) == riddle.size
    follow_advice(tab)
    expect tab.texts(css(".outcome .missed")) == ["Missed: Had no blunder or advice"]
    expect tab.count(css("[role=tab] .won")) == 2 * (Int(riddle) + 1)
  }
}

test "Start over goes back to the given hearings, and asks only from the judge's own third" {
  tab = open_riddle(:two_bands_and_a_quarrel)
  hear(tab, "Almond", "Ginger")
  hear(tab, "Hazel", "Iris")
  expect ways(tab) == "18"
  tab.click("Start over")
  expect not tab.is_visible("Keep playing") and record(tab) == given(tab) and given(tab).size == 3
  expect ways(tab) == "63" and sticks(tab) == "2 of 2 incense sticks left"

  type_keys(tab, "aghiac")
  tab.reload()
  expect title(tab) == "Two Bands and a Quarrel" and record(tab).size == 6 and ways(tab) == "11"
  tab.click("Start over")
  expect tab.is_visible("Start this riddle over?") and tab.is_visible("3 hearings would be lost.")
  tab.click("Keep playing")
  expect record(tab).size == 6
}

test "a solved riddle outlasts a reload, and the riddles then open at the first that's unsolved" {
  tab = open_riddle(:odd_one_out)
  type_keys(tab, "adcw")
  tab.reload()
  expect title(tab) == "Three at the Waterfall"
  tab.click("Riddles")
  expect title(tab) == "No Room for Two"
  tab.click("1 The Odd One Out")
  expect marked(tab, "witness") == ["Cassia"] and called(tab) == []
  expect tab.is_visible("The win slipped away at Almond with Date.")
}

test "the page reopens at the latest move, whether that was in a riddle or a trial" {
  tab = open_trial(9)
  hear(tab, "Almond", "Bamboo")
  tab.click("Riddles")
  propose(tab, "Almond")
  tab.reload()
  expect title(tab) == "The Odd One Out" and not tab.is_visible("costs a peach")
  tab.click("Be the judge")
  tab.click("9 monkeys")
  hear(tab, "Cassia", "Date")
  tab.reload()
  expect title(tab) == "The Dragon’s Palace" and record(tab).size == 2
}

test "a saved riddle whose given hearings were changed begins again" {
  tab = open_riddle(:two_bands_and_a_quarrel)
  hear(tab, "Ginger", "Hazel")
  text = tab.stored(:local, "trials") else ""
  tab.store(:local, "trials", text.replace("both_vouch", "both_accuse"))
  tab.reload()
  expect title(tab) == "Two Bands and a Quarrel" and ways(tab) == "63"
}

// The page saved these before it had riddles.
const earlier_peaches = `{"trials":{"palace":{"peaches":3,"hearings":11}}}`

const earlier_trials: List<Text> = [
  `{"games":[[["judge","palace"],{"hearings":[`,
  `{"pair":{"first":0,"second":1},"reply":"both_accuse"},`,
  `{"pair":{"first":2,"second":3},"reply":"both_accuse"},`,
  `{"pair":{"first":4,"second":5},"reply":"both_vouch"},`,
  `{"pair":{"first":6,"second":7},"reply":"both_accuse"},`,
  `{"pair":{"first":4,"second":0},"reply":"both_accuse"},`,
  `{"pair":{"first":4,"second":1},"reply":"both_vouch"},`,
  `{"pair":{"first":4,"second":2},"reply":"both_accuse"},`,
  `{"pair":{"first":4,"second":3},"reply":"both_vouch"},`,
  `{"pair":{"first":4,"second":6},"reply":"both_accuse"},`,
  `{"pair":{"first":4,"second":7},"reply":"both_vouch"},`,
  `{"pair":{"first":4,"second":8},"reply":"both_vouch"}`,
  `],"witness":4,"blunders":0,"was_advised":false}],[["judge","heaven"],{"hearings":[`,
  `{"pair":{"first":0,"second":1},"reply":"both_accuse"}`,
  `],"blunders":0,"was_advised":false}]],"unfinished":["judge","heaven"]}`,
]

test "peaches and games from before the riddles are kept, and a riddle alters neither" {
  tab = open_tab("/")
  tab.store(:local, "muted", "true")
  tab.store(:local, "peaches", earlier_peaches)
  tab.store(:local, "trials", earlier_trials.join(""))
  tab.reload()
  expect title(tab) == "Havoc in Heaven" and record(tab) == ["Almond and Bamboo accuse each other"]

  tab.click("Riddles")
  propose(tab, "Cassia")
  expect tab.is_visible("Solved from the record alone")
  tab.reload()
  tab.click("15 monkeys")
  expect record(tab) == ["Almond and Bamboo accuse each other"]
  tab.click("9 monkeys")
  expect tab.is_visible("Sorted in 11 hearings") and tab.count(css("[role=tab] .won")) == 3
  expect tab.is_visible("Your best: 3 peaches, 11 hearings")

  tab.click("Start over")
  type_keys(tab, "abcdefghew")
  expect report(tab).starts_with("If Elm were a double, the verdicts would need at least 5 doubles")
  play_out(tab, "a")
  expect report(tab).starts_with("Elm and Almond accuse each other, so Almond is a double.")
  play_out(tab, "b")
  expect report(tab).starts_with("Elm and Bamboo vouch for each other, so Bamboo is real.")
}
