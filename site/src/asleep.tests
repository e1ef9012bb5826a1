// A tab that has missed another tab's moves.
import test_tabs { BrowserTab, css }
import ./playing {
  expect_score, instruction, miss_moves, open_trial, play_out, record, report, say, sleep_through,
  type_keys,
}

with test_tabs

test "advice is for the game as it stands, and loses none of it" {
  tab = open_trial(9)
  play_out(tab, "ab")
  sleep_through(tab, "abcdefgh")
  tab.click("Ask the Old Gibbon")
  expect report(tab).starts_with("“Name Elm.")
  for _ in 0..2 {
    expect_score(tab, "28", "7 of 11")
    tab.reload()
  }

  play_out(tab, "ewabcdghi")
  expect tab.is_visible("Sorted in 11 hearings") and tab.count(css(".outcome .won")) == 2
}

fn king_after(replies: [Str], browser: Str) -> BrowserTab {
  tab = open_trial(9, browser: browser)
  tab.click("Be the King")
  for reply in replies { say(tab, reply) }

  tab
}

test "a King's reply that was meant for the older game does nothing" {
  replies = ["Both accuse", "Both accuse", "Both vouch", "Both accuse", "Both accuse"]
  tab = king_after(replies[..1], "tab")
  miss_moves(tab, king_after(replies, "awake"))
  expect instruction(tab) == "What do Cassia and Date say?"
  tab.click("Both accuse")
  for _ in 0..2 {
    expect_score(tab, "16", "6 of 11")
    expect tab.count(css(".speech")) == 0 and instruction(tab) == "What do Elm and Bamboo say?"
    tab.reload()
  }
}

test "nor does a yes" {
  tab = open_trial(9)
  play_out(tab, "abcdef")
  tab.click("Start over")
  expect tab.is_visible("3 hearings would be lost.")
  sleep_through(tab, "abcdefghewab")
  tab.click("Discard the game")
  for _ in 0..2 {
    expect_score(tab, "12", "5 of 11")
    expect tab.is_visible("Elm is your witness") and not tab.is_visible("Keep playing")
    tab.reload()
  }
}
