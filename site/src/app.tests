import test_tabs { css, open_tab }

with test_tabs

test "the troop sits in the clearing" {
  tab = open_tab("/")
  expect tab.texts(css(".member"))[..3] == ["Almond", "Bamboo", "Cassia"]
}
