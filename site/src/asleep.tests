// A tab that has missed another tab's moves.
import json
import test_tabs { BrowserTab, css, wait }
import ./playing {
  expect_score, instruction, miss_moves, open_trial, play_out, record, report, say, sleep_through,
  type_keys,
}
import ./rules/paused { Paused }
import ./rules/puzzle { Puzzle }

with test_tabs

test "advice is for the game as it stands, and loses none of it" {
  tab = open_trial(9)
  play_out(tab, "ab")
  sleep_through(tab, "abcdefgh")
  tab.click("Ask the Old Gibbon")
  expect report(tab).starts_with("“Name Elm.")
  for _ in 0..2 {
    expect_score(tab, "28", "7 of 11")
    tab.reload()
  }

  play_out(tab, "ewabcdghi")
  expect tab.is_visible("Sorted in 11 hearings") and tab.count(css(".outcome .won")) == 2
}

fn king_after(replies: [Str], browser: Str) -> BrowserTab {
  tab = open_trial(9, browser: browser)
  tab.click("Be the King")
  for reply in replies { say(tab, reply) }

  tab
}

test "a King's reply that was meant for the older game does nothing" {
  replies = ["Both accuse", "Both accuse", "Both vouch", "Both accuse", "Both accuse"]
  tab = king_after(replies[..1], "tab")
  miss_moves(tab, king_after(replies, "awake"))
  expect instruction(tab) == "What do Cassia and Date say?"
  tab.click("Both accuse")
  for _ in 0..2 {
    expect_score(tab, "16", "6 of 11")
    expect tab.count(css(".speech")) == 0 and instruction(tab) == "What do Elm and Bamboo say?"
    tab.reload()
  }
}

test "nor does a yes" {
  tab = open_trial(9)
  play_out(tab, "abcdef")
  tab.click("Start over")
  expect tab.is_visible("3 hearings would be lost.")
  sleep_through(tab, "abcdefghewab")
  tab.click("Discard the game")
  for _ in 0..2 {
    expect_score(tab, "12", "5 of 11")
    expect tab.is_visible("Elm is your witness") and not tab.is_visible("Keep playing")
    tab.reload()
  }
}

// What the sleeping tab shows, and what it has missed.
type Nap = early | on_stage | short_game | since_solved | last_hearing | on_card | asking | as_king

fn wake_from(nap: Nap, browser: Str) -> BrowserTab {
  if nap == :as_king {
    tab = king_after(["Both accuse"], browser)
    miss_moves(tab, king_after(["Both accuse", "Both vouch", "Both accuse"], "{browser}, awake"))
    return tab
  }

  whole = "abcdefghewabcdghi"
  (shown, newer): (Str, Str) = match nap {
    :early | :on_stage | :as_king => ("ab", "abcdefgh")
    :short_game => ("ab", "abcd")
    :since_solved => ("ab", whole)
    :last_hearing | :on_card => (whole, "acbd")
    :asking => ("abcdef", "abcdefghewab")
  }

  (tab, awake) = (open_trial(9, browser: browser), open_trial(9, browser: "{browser}, awake"))
  type_keys(tab, shown)
  if nap != :on_stage and nap != :last_hearing { wait(5s) }
  if nap == :asking { tab.click("Start over") }
  type_keys(awake, newer)
  miss_moves(tab, awake)
  awake.close()
  tab
}

// The name of every control that can be pressed, which the screen writes as `[Name, on: words]`.
fn controls(tab: BrowserTab) -> List<Text> {
  if tab.count(css("dialog")) > 0 { return tab.texts(css("dialog button")) }
  screen = tab.screen()
  written = screen.split('[').list()[1..].map(rest => Text(rest.cut(']').0))
  written.map(it => Text(it.cut(':').0.cut(',').0)).filter(name => tab.is_enabled(name))
}

fn saved_games(tab: BrowserTab) -> Paused {
  json.decode<Paused>(tab.stored(:local, "trials") else "")
}

test "whatever is pressed in a tab that was asleep, only Take back removes a hearing, and just one" {
  set_time_limit(120s)
  nap = each(Nap.all)
  puzzle = Puzzle.trial(if nap == :as_king { :king } else { :judge }, :palace)
  var harmful = List<Text>()
  for control in controls(wake_from(nap, "first")) {
    tab = wake_from(nap, control)
    newer = saved_games(tab).left_at(puzzle) else panic("the other tab saved this game")
    tab.click(control)
    wait(3s)
    kept = newer.hearings[..newer.hearings.size - Int(control == "Take back")]
    now = saved_games(tab).left_at(puzzle) else panic("a saved game is never removed")
    if not now.hearings.starts_with(kept) { harmful.push(control) }
    tab.close()
  }

  expect harmful == []
}
