// Playing by the keyboard, and calling the next monkey without waiting for a hearing to end.
import random
import test_tabs { BrowserTab, css, wait }
import ./playing {
  called, expect_score, marked, open_riddle, open_trial, play_out, record, type_keys, ways,
}

with test_tabs

test "a monkey's initial calls it, and W names it" {
  tab = open_trial(9)
  tab.press("o")
  expect called(tab) == []
  tab.press("i")
  tab.press("w")
  expect called(tab) == ["Iris"]
  tab.press("i")

  type_keys(tab, "abcdefghew")
  expect marked(tab, "witness") == ["Elm"]
}

test "a key that's held a little too long doesn't skip the verdicts, or call its monkey again" {
  tab = open_trial(9)
  tab.press("a")
  tab.key_down("b")
  for _ in 0..2 { tab.key_repeat("b") }

  expect tab.count(css(".speech")) == 2 and called(tab) == []
}

// Types a whole trial in two browsers, plainly in one, and compares them after each key.
fn expect_same_as_plain_keys(strike: fn(BrowserTab, Str)) {
  (plain, other) = (open_trial(9), open_trial(9, browser: "other"))
  for letter in "abcdefghiwfwabubcdghi".chars {
    plain.press("{letter}")
    strike(other, "{letter}")
    expect other.screen() == plain.screen()
  }

  expect other.is_visible("Iris is real!")
}

test "every key does the same, however long it's held" {
  repeats = each(1, 2)
  expect_same_as_plain_keys((tab, key) => {
    tab.key_down(key)
    for _ in 0..repeats { tab.key_repeat(key) }

    tab.key_up(key)
  })
}

test "every key does the same as a capital" {
  expect_same_as_plain_keys((tab, key) => tab.press("shift+{key}"))
}

test "a typed initial calls its monkey, even one who's still speaking" {
  tab = open_trial(9)
  play_out(tab, "abacde")
  expect record(tab).reversed() == [
    "Almond and Bamboo accuse each other",
    "Almond and Cassia accuse each other",
    "Date and Elm accuse each other",
  ]
  expect_score(tab, "62", "8 of 11")
  expect called(tab) == []
}

test "a click on a speaker only ends the hearing" {
  tab = open_trial(9)
  for name in ["Almond", "Bamboo", each("Almond", "Bamboo")] { tab.click(name) }

  expect ways(tab) == "157" and called(tab) == [] and tab.count(css(".speech")) == 0
}

// Mostly the first few initials, so that a speaker's is often typed next.
const likely_keys = "aaabbbcccdddeeefghiwwu"

// The King never varies in these games, so two browsers can be compared.
test "the same keys do the same, however quickly they're typed" {
  set_time_limit(120s)
  var dice = random.new(each(0..3))
  (opening, is_riddle) = each(("", false), ("abcdefghew", false), ("", true))
  (patient, hasty) = (open_game(is_riddle, "patient"), open_game(is_riddle, "hasty"))
  for tab in [patient, hasty] { play_out(tab, opening) }

  for _ in 0..6 {
    burst =
      List.filled_by(1 + dice.below(8), _ => "{Char(likely_keys[dice.below(likely_keys.size)])}")
    for key in burst { play_out(patient, key) }

    for key in burst {
      hasty.press(key)
      wait(100ms * dice.below(4))
    }

    wait(4s)
    expect hasty.screen() == patient.screen()
  }
}

fn open_game(is_riddle: Bool, browser: Str) -> BrowserTab {
  if is_riddle {
    open_riddle(:two_bands_and_a_quarrel, browser: browser)
  } else {
    open_trial(9, browser: browser)
  }
}
