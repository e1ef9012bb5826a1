import test_tabs { css, open_tab }

with test_tabs

test "each trial has its own troop" {
  tab = open_tab("/")
  expect tab.texts(css(".member")) == ["Almond", "Bamboo", "Cassia"]
  tab.click("15 monkeys")
  expect tab.count(css(".member")) == 15 and tab.is_visible("Olive")
}
