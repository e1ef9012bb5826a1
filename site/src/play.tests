import test_tabs { css, wait }
import ./playing { called, hear, instruction, open_trial, report }

with test_tabs

test "two monkeys come forward, give their verdicts and go back" {
  tab = open_trial(9)
  expect report(tab).ends_with("Among these 9, there are from 1 to 4 doubles.")
  tab.click("Cassia")
  expect called(tab) == ["Cassia"] and instruction(tab) == "Now call a partner for Cassia."
  tab.click("Fig")
  expect tab.texts(css(".speech")) == ["Fig is a double!", "Cassia is a double!"]
  wait(3s)
  expect tab.count(css(".speech")) == 0 and called(tab) == []
  expect report(tab) == "Cassia and Fig accuse each other, so at least one of them is a double."
}

test "a second press sends a monkey back" {
  tab = open_trial(9)
  tab.double_click("Cassia")
  expect called(tab) == [] and tab.count(css(".speech")) == 0
}

test "calling the next monkey cuts a hearing short, and the next one gets its full time" {
  tab = open_trial(9)
  tab.click("Almond")
  tab.click("Bamboo")
  wait(2s)
  tab.click("Cassia")
  expect report(tab).starts_with("Almond and Bamboo accuse") and called(tab) == ["Cassia"]
  tab.click("Date")
  wait(2s)
  expect tab.count(css(".speech")) == 2
}

test "a pair isn't heard twice" {
  tab = open_trial(9)
  hear(tab, "Almond", "Bamboo")
  hear(tab, "Bamboo", "Almond")
  expect report(tab) == "You’ve heard those two already: Almond and Bamboo accuse each other."
}

test "a hearing stays with its own trial when the player leaves in the middle" {
  tab = open_trial(9)
  tab.click("Almond")
  tab.click("Iris")
  tab.click("3 monkeys")
  wait(3s)
  expect report(tab).ends_with("Among these 3, there is one double.")
  tab.click("9 monkeys")
  hear(tab, "Almond", "Iris")
  expect report(tab).starts_with("You’ve heard those two already")
}

test "starting over drops the hearing that's on stage" {
  tab = open_trial(9)
  tab.click("Almond")
  tab.click("Iris")
  tab.click("Start over")
  wait(3s)
  hear(tab, "Almond", "Iris")
  expect report(tab).starts_with("Almond and Iris accuse")
}
