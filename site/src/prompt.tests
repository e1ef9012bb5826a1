import test_tabs { css }
import ./playing {
  called, follow_advice, hear, instruction, marked, open_trial, pair_everyone, report, type_keys,
  ways,
}

with test_tabs

test "during a hearing, the prompt says who's speaking, and that the judge needn't wait" {
  tab = open_trial(9)
  type_keys(tab, "ab")
  expect report(tab) == "Almond and Bamboo look each other over…"
  expect instruction(tab) == "You needn’t wait to call the next monkey."
}

test "the Old Gibbon points out a pair, and sends back a monkey who was waiting" {
  tab = open_trial(9)
  hear(tab, "Almond", "Bamboo")
  tab.click("Iris")
  tab.click("Ask the Old Gibbon")
  expect report(tab).starts_with("“Call Cassia and Date. If they vouch, they’re a band.")
  expect marked(tab, "advised") == ["Cassia", "Date"] and called(tab) == []
}

test "the Old Gibbon's advice takes in the hearing that's on stage" {
  tab = open_trial(9)
  tab.click("Almond")
  tab.click("Bamboo")
  tab.click("Ask the Old Gibbon")
  expect marked(tab, "advised") == ["Cassia", "Date"]
}

test "the Old Gibbon calls a witness forward, and then says whom to ask about" {
  tab = open_trial(9)
  pair_everyone(tab)
  tab.click("Ask the Old Gibbon")
  expect report(tab).starts_with("“Name Elm.")
  tab.click("Name Elm as witness")
  tab.click("Ask the Old Gibbon")
  expect report(tab).starts_with("“Ask Elm about ") and marked(tab, "advised").size == 1
}

test "the Old Gibbon's advice sorts every troop before the incense is gone" {
  set_time_limit(120s)
  size = each(3, 5, 7, 9, 11, 13, 15)
  tab = open_trial(size)
  follow_advice(tab)
  (real, doubles) = (marked(tab, "trustworthy").size, marked(tab, "exposed").size)
  expect real + doubles == size and real > doubles and doubles > 0
  expect instruction(tab) == "The whole troop is sorted."
  expect ways(tab) == "1" and tab.count(css(".late")) == 0
}

test "advice shows its price until that peach is gone" {
  tab = open_trial(9)
  expect tab.is_visible("costs a peach")
  tab.click("Ask the Old Gibbon")
  expect not tab.is_visible("costs a peach")
}

test "a witness can be named only after a hearing, and only once for a double click" {
  tab = open_trial(9)
  tab.click("Iris")
  expect tab.is_disabled("Name a witness")
  tab.click("Iris")
  pair_everyone(tab)
  tab.click("Elm")
  advice_button = tab.bounding_box("Ask the Old Gibbon")
  tab.double_click("Name Elm as witness")
  expect tab.is_disabled("Elm is your witness") and tab.is_visible("costs a peach")
  expect tab.bounding_box("Ask the Old Gibbon") == advice_button
}

test "the Old Gibbon matches two bands, and says how large they are" {
  tab = open_trial(15)
  type_keys(tab, "abcdefghijklmn")
  tab.click("Ask the Old Gibbon")
  expect tab.texts(css(".band")) == ["2", "2", "2", "2"]
  expect report(tab).starts_with("“Call Iris and Mango. Each speaks for a band of 2.")
}
