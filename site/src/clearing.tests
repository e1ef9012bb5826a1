import test_tabs { BrowserTab, css }
import ./playing { ask_witness, hear, open_trial, pair_everyone, propose, report }

with test_tabs

fn band_of(tab: BrowserTab, name: Str) -> List<Text> {
  tab.texts(css(".member[aria-label={name}] .band"))
}

test "each hearing leaves a thread of its kind between the two seats" {
  tab = open_trial(9)
  hear(tab, "Almond", "Date")
  expect tab.count(css(".thread")) == 1
  cord = tab.attribute(css(".thread.both_accuse .cord"), "d") else ""
  seats = Shape.wide.seats(9)
  expect cord.starts_with("M{seats[0].x} {seats[0].y}Q")
  expect cord.ends_with(" {seats[3].x} {seats[3].y}")
}

test "monkeys who vouch for each other wear the size of their band" {
  tab = open_trial(9)
  hear(tab, "Almond", "Bamboo")
  hear(tab, "Cassia", "Date")
  hear(tab, "Elm", "Fig")
  expect tab.count(css(".thread.both_accuse")) == 2 and tab.count(css(".thread.both_vouch")) == 1
  expect band_of(tab, "Elm") == ["2"] and band_of(tab, "Fig") == ["2"]
  expect tab.count(css(".band")) == 2
  expect report(tab) == "Elm and Fig vouch for each other, so they’re both real or both doubles."
}

test "a thread fades once it has nothing more to tell" {
  tab = open_trial(9)
  pair_everyone(tab)
  expect tab.count(css(".settled")) == 0
  propose(tab, "Fig")
  expect tab.count(css(".settled")) == 1 and tab.count(css(".settled.both_vouch")) == 1
  ask_witness(tab, "Almond")
  expect tab.count(css(".settled.both_accuse")) == 2
}
