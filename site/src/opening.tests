// Which game the page opens at.
import test_tabs { BrowserTab, css, open_tab, wait }
import ./playing { expect_score, open_trial, type_keys }

with test_tabs

fn title(tab: BrowserTab) -> Text { tab.texts(css(".ledger h2")).join("") }

test "after leaving during a last hearing, the page opens at the first trial that's unsolved" {
  left = open_trial(9)
  type_keys(left, "abcdefghewabcdghi")
  expect left.count(css(".speech")) == 2
  left.close()
  open_tab("/").close()

  tab = open_tab("/")
  expect title(tab) == "Three at the Waterfall"
    and tab.count(css("[role=tab]:nth-child(4) .won")) == 3
  tab.click("9 monkeys")
  expect tab.is_visible("Sorted in 11 hearings")
}

test "a game that ends in one tab doesn't make the page forget a later move in another" {
  (one, other) = (open_trial(9), open_trial(15))
  type_keys(one, "abcdefghewabcdghi")
  type_keys(other, "ab")
  wait(3s)
  other.reload()
  expect title(other) == "Havoc in Heaven"
  expect_score(other, "10,572", "19 of 20")
}
