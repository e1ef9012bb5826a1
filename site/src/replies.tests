import test_tabs { css, wait }
import ./playing {
  called, card, choose_on_card, hear, instruction, king_says, marked, open_as_king, open_trial,
  record, report, say, ways,
}

with test_tabs

test "each reply says how many ways it leaves, and one that leaves none is refused" {
  tab = open_as_king(5)
  expect instruction(tab) == "What do Almond and Bamboo say?"
  expect marked(tab, "speaking") == ["Almond", "Bamboo"]
  expect tab.texts(css(".replies small"))
    == ["leaves 7 ways", "leaves 9 ways", "leaves 5 ways", "leaves 5 ways"]

  say(tab, "Both accuse")
  say(tab, "Both accuse")
  expect report(tab).ends_with("The Old Gibbon names Elm as his witness.")
  expect instruction(tab) == "What do Elm and Almond say?"
  expect tab.texts(css(".replies small"))
    == ["leaves 2 ways", "leaves 2 ways", "leaves 2 ways", "can’t be true"]
  expect tab.is_disabled("Only Almond accuses") and not tab.is_disabled("Only Elm accuses")
  tab.press_in("Only Almond accuses", "enter")
  expect tab.count(css(".speech")) == 0
}

test "a one-sided reply is spoken, drawn and judged the right way round" {
  (accuser, accused) = each(("Almond", "Bamboo"), ("Bamboo", "Almond"))
  tab = open_as_king(5)
  tab.click("Only {accuser} accuses")
  expect tab.texts(css("[aria-label={accuser}] .speech")) == ["{accused} is a double!"]
  expect tab.texts(css("[aria-label={accused}] .speech")) == ["{accuser} is real!"]
  wait(2s)
  expect report(tab)
    == "{accuser} accuses {accused}, who vouches for {accuser}, "
      + "so {accused} is a double either way. That exposes {accused}."
  expect marked(tab, "exposed") == [accused]

  // Bamboo sits to the right of Almond.
  turn = tab.attribute(css(".thread .knot path"), "transform") else ""
  degrees = turn["rotate(".size..turn.size - 1].to_float() else panic("the arrow isn't turned")
  expect (-90.0 < degrees < 90.0) == (accused == "Bamboo")
}

test "the best lies burn every stick, and win no peaches" {
  tab = open_as_king(3)
  say(tab, "Both accuse")
  say(tab, "Both vouch")
  expect tab.is_visible("You made him burn every stick. No King could do better.")
  expect tab.count(css(".peach.won")) == 0 and tab.has_text(css(".heckler"), "Magnificent!")

  choose_on_card(tab, "Play again")
  say(tab, "Both vouch")
  expect tab.has_text(css(".havoc"), "He had 1 stick to spare.")
  expect tab.has_text(css(".heckler"), "Call that lying?")
  choose_on_card(tab, "Next trial")
  expect tab.is_visible("Trial 2 · You are the King")
}

test "the King can't call a monkey, or answer twice at once" {
  tab = open_as_king(5)
  tab.press("e")
  expect called(tab) == []
  tab.click("Both vouch")
  expect tab.is_disabled("Both accuse")
  tab.press_in("Both accuse", "enter")
  wait(2s)
  expect record(tab) == ["Almond and Bamboo vouch for each other"]
}

test "the judge and the King each have their own game of a trial" {
  tab = open_trial(9)
  hear(tab, "Hazel", "Iris")
  tab.click("Be the King")
  expect record(tab) == []
  tab.click("Both vouch")
  tab.click("Be the judge")
  expect record(tab) == ["Hazel and Iris accuse each other"]
  tab.click("Be the King")
  expect record(tab) == ["Almond and Bamboo vouch for each other"]
}

test "the judge never takes over a trial that only the King has begun" {
  tab = open_as_king(3)
  tab.click("9 monkeys")
  say(tab, "Only Almond accuses")
  expect marked(tab, "exposed") == ["Bamboo"]

  tab.click("Be the judge")
  expect tab.is_visible("Trial 4 · The King is cunning")
  expect record(tab) == [] and marked(tab, "unknown").size == 9

  tab.click("Be the King")
  expect marked(tab, "exposed") == ["Bamboo"]
}

test "a double who has just told the truth isn't called a liar" {
  tab = open_as_king(3)
  say(tab, "Both accuse")
  say(tab, "Only Cassia accuses")
  expect marked(tab, "witness") == ["Cassia"]
  expect report(tab)
    .starts_with("Cassia accuses Almond, who vouches for Cassia, so Almond is a double either way.")
}

test "the King is never told that the witness is his own" {
  tab = open_as_king(5, replies: ["Both accuse", "Both accuse"])
  expect tab.attribute(css(".witness"), "aria-description") == "the Old Gibbon’s witness"
  expect tab.count(css("[aria-description*=your]")) == 0
  expect not tab.screen().contains("your witness")
}

test "a King who only vouches in the last trial is coached, and leaves seven sticks unburned" {
  set_time_limit(120s)
  tab = open_as_king(15)
  expect king_says(tab) == "You do the lying. Make him burn all 20 sticks!"
  expect report(tab)
    == "The Old Gibbon calls the pairs, and you choose any reply that could still be true."
  tab.click("Both vouch")
  expect instruction(tab) == "The Old Gibbon listens."
  wait(2s)
  for _ in 2..=11 { say(tab, "Both vouch") }

  expect ways(tab) == "7" and marked(tab, "witness") == ["Almond"]
  expect king_says(tab) == "He has a witness. Keep him guessing about the rest."
  for _ in 12..=13 { say(tab, "Both vouch") }

  expect marked(tab, "exposed") == ["Olive"]
  expect card(tab) == [
    "Sorted in 13 hearings",
    "He had 7 sticks to spare. Other lies would have cost him them all.",
  ]

  expect tab.texts(css(".outcome button")) == ["Play again"]
}
