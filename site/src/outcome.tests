import test_tabs { BrowserTab, css, open_tab }
import ./playing {
  best, card, choose_on_card, follow_advice, hear, marked, open_riddle, open_trial, pair_everyone,
  peaches_on_card, peaches_on_tabs, play_out, propose, sort_the_rest, sticks, ways,
}

with test_tabs

fn missed(tab: BrowserTab) -> List<Text> { tab.texts(css(".outcome .missed")) }

test "a flawless trial wins three peaches, which outlast a reload" {
  tab = open_trial(9)
  pair_everyone(tab)
  sort_the_rest(tab)
  expect tab.is_visible("Sorted in 11 hearings")

  // Either verdict on Iris leaves one assignment, and in a tie the King has the pair vouch.
  expect marked(tab, "exposed") == ["Almond", "Cassia", "Ginger"]
  expect marked(tab, "trustworthy") == ["Bamboo", "Date", "Elm", "Fig", "Hazel", "Iris"]
  expect peaches_on_card(tab) == 3 and missed(tab) == []

  tab.reload()
  expect peaches_on_tabs(tab) == [0, 0, 0, 3, 0, 0, 0]
  tab.click("9 monkeys")
  expect best(tab) == ["Your best: 3 peaches, 11 hearings"]
  tab.click("Be the King")
  expect best(tab) == []
}

test "a wasted hearing and a blunder each cost a peach, until the trial is played again" {
  tab = open_trial(9)
  pair_everyone(tab)
  propose(tab, "Iris")
  hear(tab, "Almond", "Cassia")
  sort_the_rest(tab)
  expect tab.is_visible("1 hearing past the last stick")
  expect missed(tab) == ["Missed: Made the incense last", "Missed: Had no blunder or advice"]
  expect peaches_on_tabs(tab)[3] == 1

  choose_on_card(tab, "Play again")
  expect tab.count(css(".outcome")) == 0 and marked(tab, "unknown").size == 9
  pair_everyone(tab)
  sort_the_rest(tab)
  expect peaches_on_tabs(tab)[3] == 3
}

test "the next trial is a press away" {
  tab = open_tab("/")
  follow_advice(tab)
  expect missed(tab) == ["Missed: Had no blunder or advice"] and tab.is_focused("Next trial")
  choose_on_card(tab, "Next trial")
  expect tab.is_visible("Mischief in the Orchard")
}

test "the arrow keys pass a solved trial without losing their place" {
  tab = open_tab("/")
  follow_advice(tab)
  tab.click("5 monkeys")
  tab.press_in("5 monkeys", "left")
  expect tab.is_visible("Next trial") and tab.is_focused("3 monkeys")
}

test "a riddle that's solved from the record wins three peaches, and a blunder later takes none" {
  tab = open_riddle(:nothing_left_to_ask)
  propose(tab, "Iris")
  expect card(tab) == ["Solved from the record alone"] and tab.is_focused("Next riddle")
  expect tab.texts(css(".outcome li"))
    == ["Won: Found a witness", "Won: Made the incense last", "Won: Had no blunder or advice"]

  choose_on_card(tab, "Play again")
  propose(tab, "Elm")
  expect card(tab) == [] and marked(tab, "suspect").has("Elm")
  propose(tab, "Ginger")
  expect missed(tab) == ["Missed: Had no blunder or advice"]
  expect best(tab) == ["Your best: 3 peaches, 0 hearings"]
  choose_on_card(tab, "Next riddle")
  expect tab.is_visible("Let Them Quarrel") and best(tab) == []
}

test "a riddle's card counts only the judge's own hearings" {
  tab = open_riddle(:two_tangles)
  hear(tab, "Cassia", "Iris")
  propose(tab, "Date")
  expect card(tab) == ["Solved in 1 hearing"] and peaches_on_card(tab) == 3
}

test "the King punishes a wrong first pair, and the card names it" {
  tab = open_riddle(:two_tangles)
  hear(tab, "Bamboo", "Iris")
  expect ways(tab) == "10" and tab.is_visible("Bamboo and Iris accuse each other")
  hear(tab, "Cassia", "Kumquat")
  expect ways(tab) == "6" and sticks(tab) == "1 hearing past the last stick"
  expect not tab.has_text(css("body"), "slipped")
  propose(tab, "Kumquat")
  expect card(tab) == ["Solved in 2 hearings", "The win slipped away at Bamboo with Iris."]
  expect missed(tab) == ["Missed: Made the incense last"]
}

// Hears each pair of initials, and returns how many ways it left.
fn ways_after(tab: BrowserTab, pairs: [Str]) -> List<Text> {
  pairs.map(initials => {
    play_out(tab, initials)
    ways(tab)
  })
}

test "the win may slip away after a good first pair, and the best is kept" {
  tab = open_riddle(:two_bands_and_a_quarrel)
  expect ways(tab) == "63" and ways_after(tab, ["gh", "ai"]) == ["37", "21"]
  propose(tab, "Bamboo")
  expect tab.has_text(css(".report"), "at least 5 doubles, and 10 monkeys can hide only 4.")
  expect card(tab) == ["Solved in 2 hearings"] and missed(tab) == []

  choose_on_card(tab, "Play again")
  expect ways_after(tab, ["gh", "ij", "ac"]) == ["37", "21", "13"]
  propose(tab, "Almond")
  expect card(tab) == ["Solved in 3 hearings", "The win slipped away at Iris with Jujube."]
  expect best(tab) == ["Your best: 3 peaches, 2 hearings"]
}

test "a needless hearing past the last stick loses a win that was in hand" {
  tab = open_riddle(:two_tangles)
  hear(tab, "Cassia", "Iris")
  hear(tab, "Kumquat", "Elm")
  propose(tab, "Date")
  expect card(tab) == ["Solved in 2 hearings", "The win slipped away at Kumquat with Elm."]
}

test "the judge's card for the last trial leads to the riddles, and the last riddle's nowhere" {
  set_time_limit(120s)
  tab = open_trial(15)
  follow_advice(tab)
  expect tab.is_focused("Try a riddle")
  choose_on_card(tab, "Try a riddle")
  expect tab.is_visible("The Odd One Out")
  tab.click("14 The King’s Last Hair")
  follow_advice(tab)
  expect tab.texts(css(".outcome button")) == ["Play again"]
}
