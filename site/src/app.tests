import test_tabs { BrowserTab, css, open_tab }
import ./playing { called, hear, marked, open_trial, type_keys }

with test_tabs

test "each trial has its own troop" {
  tab = open_tab("/")
  expect tab.texts(css(".member")) == ["Almond", "Bamboo", "Cassia"]
  tab.click("15 monkeys")
  expect tab.count(css(".member")) == 15 and tab.is_visible("Olive")
}

test "a monkey's initial calls it, and W names it" {
  tab = open_trial(9)
  tab.press("o")
  expect called(tab) == []
  tab.press("i")
  tab.press("w")
  expect called(tab) == ["Iris"]
  tab.press("i")

  type_keys(tab, "abcdefghew")
  expect marked(tab, "witness") == ["Elm"]
}

test "a key that's held a little too long doesn't skip the verdicts, or call its monkey again" {
  tab = open_trial(9)
  tab.press("a")
  tab.key_down("b")
  for _ in 0..2 { tab.key_repeat("b") }

  expect tab.count(css(".speech")) == 2 and called(tab) == []
}

// Types a whole trial in two browsers, plainly in one, and compares them after each key.
fn expect_same_as_plain_keys(strike: fn(BrowserTab, Str)) {
  (plain, other) = (open_trial(9), open_trial(9, browser: "other"))
  for letter in "abcdefghiwfwabubcdghi".chars {
    plain.press("{letter}")
    strike(other, "{letter}")
    expect other.screen() == plain.screen()
  }

  expect other.is_visible("Iris is real!")
}

test "every key does the same, however long it's held" {
  repeats = each(1, 2)
  expect_same_as_plain_keys((tab, key) => {
    tab.key_down(key)
    for _ in 0..repeats { tab.key_repeat(key) }

    tab.key_up(key)
  })
}

test "every key does the same as a capital" {
  expect_same_as_plain_keys((tab, key) => tab.press("shift+{key}"))
}

test "the rules open and close, and no key reaches the troop meanwhile" {
  tab = open_tab("/")
  tab.click("How to play")
  expect tab.is_visible("Both vouch.") and tab.is_visible("Or solve a riddle.")
  expect tab.has_text(css("dialog"), "Take back undoes the latest hearing")
  tab.press("a")
  tab.click("Back to the troop")
  expect not tab.is_visible("Both vouch.") and called(tab) == []
  tab.press("?")
  expect tab.is_visible("Both vouch.")
}

test "the largest troop fits a phone, with the incense in view" {
  tab = open_trial(15)
  tab.resize(360, 740)
  hear(tab, "Almond", "Olive")
  expect tab.texts(css(".sticks")) == ["19 of 20 incense sticks left"]
  expect tab.count(css(".clearing.square")) == 1 and not tab.overflows_horizontally(css("html"))
}

test "no sequence of presses breaks the page" {
  set_time_limit(120s)
  open_tab("/").run_random_steps(100)
}

test "the sound stays off after a reload" {
  tab = open_tab("/")
  tab.click("Turn sound off")
  tab.reload()
  expect tab.is_visible("Turn sound on")
}
