// Choosing a riddle, and playing it up to its card.
import test_tabs { BrowserTab, css }
import ./playing {
  called, chosen_part, follow_advice, hear, instruction, marked, open_as_king, open_riddle, propose,
  record, report, sticks, tab_of, title, type_keys, ways,
}
import ./rules/riddles { Riddle }

with test_tabs

fn given(tab: BrowserTab) -> List<Text> { tab.texts(css(".record .given li")) }

test "the riddles are a third choice, and each choice comes back to where it was left" {
  tab = open_as_king(9)
  tab.click("Riddles")
  expect chosen_part(tab) == "Riddles" and title(tab) == "The Odd One Out"
  expect tab.count(css("[role=tab]")) == 14 and tab.is_visible("Ask the Old Gibbon")
  tab.click("8 Two Tangles")
  expect tab.is_visible("Riddle 8 · The King punishes mistakes")
  tab.click("Be the judge")
  expect chosen_part(tab) == "Be the judge" and title(tab) == "The Dragon’s Palace"
  tab.click("Riddles")
  expect title(tab) == "Two Tangles"
}

test "a riddle opens with its given hearings, and repeats one for free" {
  tab = open_riddle(:nothing_left_to_ask)
  expect report(tab)
    == "Nothing Left to Ask: prove one monkey real. Among these 9, there are from 1 to 4 doubles."
  expect instruction(tab) == "Pick a monkey who must be real."
  expect marked(tab, "exposed") == ["Hazel"] and marked(tab, "trustworthy") == []
  expect marked(tab, "banded") == ["Bamboo", "Cassia"] and tab.count(css(".thread")) == 5
  expect given(tab) == [
    "Ginger accuses Hazel, who vouches for Ginger",
    "Elm and Fig accuse each other",
    "Cassia and Date accuse each other",
    "Bamboo and Cassia vouch for each other",
    "Almond and Bamboo accuse each other",
  ]

  hear(tab, "Almond", "Bamboo")
  expect report(tab) == "You’ve heard those two already: Almond and Bamboo accuse each other."
  expect ways(tab) == "4" and record(tab) == given(tab)
  expect sticks(tab) == "The record is enough" and not tab.has_text(css("body"), "0 of 0")
}

test "a riddle ends when its witness is accepted, and nobody is heard after that" {
  tab = open_riddle(:nothing_left_to_ask)
  propose(tab, "Iris")
  expect report(tab).starts_with(
    "If Iris were a double, the verdicts would need at least 5 doubles, "
      + "and 9 monkeys can hide only 4."
  )

  expect marked(tab, "trustworthy") == ["Ginger", "Iris"]
  expect instruction(tab) == "The riddle is solved." and tab.is_disabled("Almond")
  type_keys(tab, "ae")
  expect called(tab) == [] and tab.count(css(".speaking")) == 0 and record(tab).size == 5
}

test "the judge's own hearings burn the sticks, and are kept apart in the record" {
  tab = open_riddle(:two_tangles)
  expect ways(tab) == "21" and sticks(tab) == "1 of 1 incense sticks left"
  hear(tab, "Cassia", "Iris")
  expect ways(tab) == "15" and sticks(tab) == "0 of 1 incense sticks left"
  expect marked(tab, "exposed") == ["Almond"] and marked(tab, "trustworthy") == []
  expect record(tab) == ["Cassia and Iris vouch for each other"] + given(tab)
  expect given(tab).size == 7 and tab.count(css(".burned")) == 1
  propose(tab, "Date")
  expect report(tab).contains("at least 7 doubles, and 11 monkeys can hide only 5.")
}

test "the Old Gibbon suggests a pair that keeps the win, until it's too late" {
  tab = open_riddle(:two_bands_and_a_quarrel)
  tab.click("Ask the Old Gibbon")
  expect marked(tab, "advised") == ["Ginger", "Hazel"]
  expect report(tab).starts_with("“Call Ginger and Hazel. Whatever they say, you can find")

  hear(tab, "Almond", "Ginger")
  expect ways(tab) == "34"
  expect report(tab)
    == "Almond and Ginger vouch for each other, so they’re both real or both doubles."
  tab.click("Ask the Old Gibbon")
  expect report(tab).starts_with("“It’s too late for the incense. Call Hazel and Iris. If they")
  expect marked(tab, "advised") == ["Hazel", "Iris"]
}

test "following the Old Gibbon from the start wins two peaches at every riddle" {
  set_time_limit(120s)
  tab = open_riddle(:odd_one_out)
  for riddle in Riddle.all {
    tab.click(tab_of(riddle))
    expect title(tab) == riddle.title and tab.count(css(".member")) == riddle.size
    follow_advice(tab)
    expect tab.texts(css(".outcome .missed")) == ["Missed: Had no blunder or advice"]
    expect tab.count(css("[role=tab] .won")) == 2 * (Int(riddle) + 1)
  }
}

test "Start over goes back to the given hearings, and asks only from the judge's own third" {
  tab = open_riddle(:two_bands_and_a_quarrel)
  hear(tab, "Almond", "Ginger")
  hear(tab, "Hazel", "Iris")
  expect ways(tab) == "18"
  tab.click("Start over")
  expect not tab.is_visible("Keep playing") and record(tab) == given(tab) and given(tab).size == 3
  expect ways(tab) == "63" and sticks(tab) == "2 of 2 incense sticks left"

  type_keys(tab, "aghiac")
  tab.reload()
  expect title(tab) == "Two Bands and a Quarrel" and record(tab).size == 6 and ways(tab) == "11"
  tab.click("Start over")
  expect tab.is_visible("Start this riddle over?") and tab.is_visible("3 hearings would be lost.")
  tab.click("Keep playing")
  expect record(tab).size == 6
}
