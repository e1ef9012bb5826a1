import test_tabs { css, open_tab }
import ./playing { called }

with test_tabs

test "each trial has its own troop" {
  tab = open_tab("/")
  expect tab.texts(css(".member")) == ["Almond", "Bamboo", "Cassia"]
  tab.click("15 monkeys")
  expect tab.count(css(".member")) == 15 and tab.is_visible("Olive")
}

test "the rules open and close, and no key reaches the troop meanwhile" {
  tab = open_tab("/")
  tab.click("How to play")
  expect tab.is_visible("Both vouch.") and tab.is_visible("Or solve a riddle.")
  expect tab.has_text(css("dialog"), "Take back undoes the latest hearing")
  tab.press("a")
  tab.click("Back to the troop")
  expect not tab.is_visible("Both vouch.") and called(tab) == []
  tab.press("?")
  expect tab.is_visible("Both vouch.")
}

test "no sequence of presses breaks the page" {
  set_time_limit(120s)
  open_tab("/").run_random_steps(100)
}
