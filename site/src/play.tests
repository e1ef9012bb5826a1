import test_tabs { BrowserTab, css, wait }
import ./playing {
  ask_witness, called, card, expect_score, hear, instruction, marked, open_trial, pair_everyone,
  peaches_on_card, play_out, propose, record, report, type_keys, ways,
}

with test_tabs

// Each step has the keys to type, what the page then says, and the ways that are left.
const example_game: List<(Text, Text, Text)> = [
  ("ab", "Almond and Bamboo accuse each other, so at least one of them is a double.", "157"),
  ("cd", "Cassia and Date accuse each other, so at least one of them is a double.", "89"),
  ("ef", "Elm and Fig vouch for each other, so they’re both real or both doubles.", "49"),
  ("gh", "Ginger and Hazel accuse each other, so at least one of them is a double.", "28"),
  (
    "ew",
    "If Elm were a double, the verdicts would need at least 5 doubles, and 9 monkeys can hide "
      + "only 4. So Elm is real. You have a witness! That clears Fig.",
    "28",
  ),
  ("a", "Elm and Almond accuse each other, so Almond is a double. That exposes Almond.", "16"),
  ("b", "Elm and Bamboo vouch for each other, so Bamboo is real. That clears Bamboo.", "12"),
  ("cdghi", "Elm and Iris vouch for each other, so Iris is real. That clears Iris.", "1"),
]

test "the example game in README.md goes as shown" {
  tab = open_trial(9)
  expect_score(tab, "255", "11 of 11")
  for (keys, words, ways_left) in example_game {
    play_out(tab, keys)
    expect report(tab) == words and ways(tab) == ways_left
  }

  expect marked(tab, "exposed") == ["Almond", "Cassia", "Ginger"]
  expect card(tab) == ["Sorted in 11 hearings"] and peaches_on_card(tab) == 3
}

test "two monkeys come forward, give their verdicts and go back" {
  tab = open_trial(9)
  expect report(tab).ends_with("Among these 9, there are from 1 to 4 doubles.")
  tab.click("Cassia")
  expect called(tab) == ["Cassia"] and instruction(tab) == "Now call a partner for Cassia."
  tab.click("Fig")
  expect tab.texts(css(".speech")) == ["Fig is a double!", "Cassia is a double!"]
  wait(3s)
  expect tab.count(css(".speech")) == 0 and called(tab) == []
  expect report(tab) == "Cassia and Fig accuse each other, so at least one of them is a double."
}

test "a second press sends a monkey back" {
  tab = open_trial(9)
  tab.double_click("Cassia")
  expect called(tab) == [] and tab.count(css(".speech")) == 0
}

test "calling the next monkey cuts a hearing short, and the next one gets its full time" {
  tab = open_trial(9)
  tab.click("Almond")
  tab.click("Bamboo")
  wait(2s)
  tab.click("Cassia")
  expect report(tab).starts_with("Almond and Bamboo accuse") and called(tab) == ["Cassia"]
  tab.click("Date")
  wait(2s)
  expect tab.count(css(".speech")) == 2
}

test "a pair isn't heard twice" {
  tab = open_trial(9)
  hear(tab, "Almond", "Bamboo")
  hear(tab, "Bamboo", "Almond")
  expect report(tab) == "You’ve heard those two already: Almond and Bamboo accuse each other."
}

test "a hearing stays with its own trial when the player leaves in the middle" {
  tab = open_trial(9)
  tab.click("Almond")
  tab.click("Iris")
  tab.click("3 monkeys")
  wait(3s)
  expect report(tab).ends_with("Among these 3, there is one double.")
  tab.click("9 monkeys")
  hear(tab, "Almond", "Iris")
  expect report(tab).starts_with("You’ve heard those two already")
}

test "starting over drops the hearing that's on stage" {
  tab = open_trial(9)
  tab.click("Almond")
  tab.click("Iris")
  tab.click("Start over")
  wait(3s)
  hear(tab, "Almond", "Iris")
  expect report(tab).starts_with("Almond and Iris accuse")
}

test "a witness who isn't proved is refused, and the King shows his doubles" {
  tab = open_trial(9)
  pair_everyone(tab)
  propose(tab, "Iris")
  expect report(tab)
    == "You can’t trust Iris yet. Every verdict so far would fit with "
      + "Almond, Cassia, Ginger and Iris as the doubles."
  expect marked(tab, "suspect") == ["Almond", "Cassia", "Ginger", "Iris"]
  expect marked(tab, "trustworthy") == [] and called(tab) == []

  hear(tab, "Iris", "Elm")
  expect marked(tab, "suspect") == []
}

test "a proved witness is marked with its band, and steps forward to judge the rest" {
  tab = open_trial(9)
  pair_everyone(tab)
  expect marked(tab, "trustworthy") == []
  propose(tab, "Fig")
  expect report(tab).ends_with("Fig is real. You have a witness! That clears Elm.")
  expect marked(tab, "trustworthy") == ["Elm", "Fig"] and marked(tab, "witness") == ["Fig"]
  expect instruction(tab) == "Call a monkey for Fig to judge."
  expect not tab.is_visible("Name Fig as witness")

  ask_witness(tab, "Almond")
  expect report(tab).ends_with("That exposes Almond.") and marked(tab, "exposed") == ["Almond"]
  expect called(tab) == ["Fig"] and tab.is_disabled("Almond")
}

test "an accepted witness comes with the reason that it's real" {
  tab = open_trial(9)
  type_keys(tab, "abcdefghew")
  expect report(tab)
    == "If Elm were a double, the verdicts would need at least 5 doubles, and 9 monkeys can hide "
      + "only 4. So Elm is real. You have a witness! That clears Fig."
}

test "a hearing with a trusted monkey says what the other one is, but not before it's marked" {
  tab = open_trial(9)
  pair_everyone(tab)
  hear(tab, "Elm", "Cassia")
  expect report(tab).starts_with("Elm and Cassia accuse each other, so at least one of them is")

  propose(tab, "Elm")
  ask_witness(tab, "Almond")
  expect report(tab).starts_with("Elm and Almond accuse each other, so Almond is a double.")
  ask_witness(tab, "Bamboo")
  expect report(tab).starts_with("Elm and Bamboo vouch for each other, so Bamboo is real.")

  // The trusted one needn't be the witness, or be called first.
  tab.click("Elm")
  hear(tab, "Date", "Fig")
  expect report(tab).starts_with("Date and Fig vouch for each other, so Date is real.")
}

test "no hearing is wasted on two trusted monkeys, or by a double click" {
  tab = open_trial(9)
  pair_everyone(tab)
  propose(tab, "Fig")
  tab.click("Elm")
  expect called(tab) == ["Elm"] and tab.count(css(".thread")) == 4
  tab.double_click("Almond")
  wait(3s)
  expect called(tab) == ["Fig"] and tab.count(css(".thread")) == 5
}

test "a trial is taken up with its witness and its lost peach, but not after starting over" {
  tab = open_trial(9)
  pair_everyone(tab)
  propose(tab, "Iris")
  propose(tab, "Fig")
  tab.click("Elm")
  tab.click("5 monkeys")
  expect marked(tab, "unknown").size == 5 and called(tab) == [] and tab.is_visible("costs a peach")

  tab.click("9 monkeys")
  expect marked(tab, "trustworthy") == ["Elm", "Fig"] and called(tab) == ["Fig"]
  expect record(tab).size == 4 and not tab.is_visible("costs a peach")

  tab.click("Start over")
  tab.click("Discard the game")
  tab.click("5 monkeys")
  tab.click("9 monkeys")
  expect marked(tab, "unknown").size == 9 and record(tab) == []
}

// Everything that Almond and Bamboo say about each other, over many fresh starts.
fn first_verdicts(tab: BrowserTab) -> List<Text> {
  var seen = List<Text>()
  for _ in 0..30 {
    tab.click("Start over")
    tab.click("Almond")
    tab.click("Bamboo")
    said = tab.texts(css(".speech")).join(" ")
    if not seen.has(said) { seen.push(said) }
  }

  seen.sorted()
}

test "each trial's King replies as his temper says, and only a cunning one is the same every time" {
  set_time_limit(120s)
  (quarrel, friendship) =
    ("Bamboo is a double! Almond is a double!", "Bamboo is real! Almond is real!")
  slips = ["Bamboo is a double! Almond is real!", "Bamboo is real! Almond is a double!"]
  size = each(3, 5, 7, 9, 11, 13, 15)
  (temper, expected): (Text, List<Text>) = match size {
    5 | 11 => ("careless", [quarrel, slips[0], slips[1], friendship])
    9 | 15 => ("cunning", [quarrel])
    else => ("playful", [quarrel, friendship])
  }

  tab = open_trial(size)
  expect tab.has_text(css(".ledger"), "The King is {temper}")
  expect first_verdicts(tab) == expected
}
